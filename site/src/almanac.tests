import random
import test_tabs { css, open_blank_tab, open_tab }
import ./helpers { days_with, kept_messages, letters, open_month, open_with, pick_day, stamps_in, type_keys, words_of }
import ./samples { dear_heart, dear_spoon, heat_heart }
import ./save_helpers { crash_and_recover, kept_entry, store_best, store_kept, store_open_month, store_sheets, stored_kept }

with test_tabs

test "each month has its own sheet and its own Mondays, and a reload keeps them" {
  tab = open_tab("/")
  open_month(tab, "april")
  type_keys(tab, "she met me at")
  expect tab.texts(css(".monday .date")) == ["1", "8", "15", "22", "29"]
  tab.reload()
  expect tab.is_visible("April 1895") and words_of(tab, "writer") == "SHE MET ME AT"
  expect days_with(tab, ".pen") == [11]
  open_month(tab, "january")
  expect letters(tab) == "HELLOFRIEND"
}

test "Undo is saved too, and doesn't reach into another month" {
  tab = open_tab("/")
  type_keys(tab, "so")
  tab.click("Undo")
  open_month(tab, "may")
  expect tab.is_disabled("Undo")
  open_month(tab, "january")
  expect letters(tab) == "HELLOFRIENDS"
}

test "picking the month that's already open keeps its Undo" {
  tab = open_tab("/")
  type_keys(tab, "s")
  open_month(tab, "january")
  expect tab.is_enabled("Undo")
}

test "Redo is saved too" {
  tab = open_tab("/")
  type_keys(tab, "so")
  tab.press("ctrl+z")
  tab.press("ctrl+z")
  tab.press("ctrl+shift+z")
  tab.reload()
  expect letters(tab) == "HELLOFRIENDS"
}

test "a space that was typed before a reload still divides the words" {
  tab = open_tab("/")
  type_keys(tab, " me ")
  tab.reload()
  type_keys(tab, "at")
  expect words_of(tab, "writer") == "HELLO FRIEND ME AT"
}

test "a cleared January stays clear" {
  tab = open_tab("/")
  tab.click("Clear")
  tab.reload()
  expect letters(tab) == ""
}

test "two tabs take turns on one month, and a third's month is left alone" {
  (first, second, third) = (open_tab("/"), open_tab("/"), open_tab("/"))
  open_month(third, "june")
  type_keys(first, "i")
  type_keys(third, "su")
  type_keys(second, "a")
  type_keys(first, "m")
  type_keys(third, "n")
  expect letters(first) == "HELLOFRIENDIAM" and letters(second) == "HELLOFRIENDIAM"
  expect second.is_disabled("Undo")
  open_month(first, "june")
  expect letters(first) == "SUN" and third.is_enabled("Undo")
}

test "a damaged save gives a blank sheet" {
  tab = open_tab("/")
  store_sheets(tab, [("january", "not letters!")])
  tab.store(:unsent, "bests", "[")
  store_kept(tab, "january", ["not letters!", "QQ"])
  tab.reload()
  type_keys(tab, "hi")
  expect letters(tab) == "HI" and tab.is_visible("0 of 36 stamps")
}

test "a save that's too long for its month leaves that month open, and blank" {
  tab = open_tab("/")
  store_sheets(tab, [("june", "A".repeat(31))])
  open_month(tab, "june")
  expect tab.is_visible("June 1895") and letters(tab) == ""
}

test "the game goes on when nothing can be saved" {
  tab = open_tab("/")
  tab.set_storage_full(true)
  type_keys(tab, "so")
  expect letters(tab) == "HELLOFRIENDSO"
}

test "whatever a player does, nothing is saved where a crash could lose it" {
  tab = open_with("may", "a".repeat(31))
  controls = ["See it her way", "Clear", css(".kept-message"), "Undo", "Ideas", "How to play"]
  for control in controls { tab.click(control) }

  expect tab.stored_keys(:local) == [] and tab.stored_keys(:device) == []
}

test "a month that was just delivered outlasts a crash" {
  tab = open_with("february", dear_heart)
  crash_and_recover(tab)
  open_month(tab, "february")
  expect words_of(tab, "writer") == dear_heart
  expect tab.is_visible("3 of 36 stamps")
}

test "all that the first release saved is still there, before and after the next save" {
  tab = open_blank_tab()
  store_open_month(tab, "june", area: :local)
  store_sheets(tab, [("june", "SUN"), ("july", "TEA")], area: :local)
  store_best(tab, "february", dear_heart, area: :local)
  tab.visit("/")
  expect tab.is_visible("June 1895") and letters(tab) == "SUN" and tab.is_visible("3 of 36 stamps")

  tab.click("Clear")
  tab.paste("Calendar", "a".repeat(30))
  crash_and_recover(tab)
  open_month(tab, "july")
  expect letters(tab) == "TEA" and tab.is_visible("4 of 36 stamps")
}

test "a best from the last release is the kept message for its set, and stays so" {
  tab = open_tab("/")
  store_open_month(tab, "february")
  store_sheets(tab, [("february", "")])
  store_best(tab, "february", dear_spoon)
  tab.reload()
  expect kept_messages(tab) == [dear_spoon]
    and letters(tab) == ""
    and tab.is_visible("2 of 36 stamps")
  expect stamps_in(tab, "[data-month=february]") == [:delivered, :secret_word]

  tab.paste("Calendar", "bend the bread my heart dear spoon")
  crash_and_recover(tab)
  expect kept_messages(tab) == [dear_spoon]
}

test "a delivered sheet that the last release left beside a better one is kept too" {
  both: List<Text> = [dear_spoon, dear_heart]
  tab = open_tab("/")
  store_sheets(tab, [("february", dear_spoon)])
  store_best(tab, "february", dear_heart)
  tab.reload()
  open_month(tab, "february")
  expect kept_messages(tab) == both and stored_kept(tab) is none

  // One of these leaves it delivered, with the same stamps.
  pick_day(tab, 1)
  tab.press(each("b", "delete"))
  tab.reload()
  expect kept_messages(tab) == both
}

test "saved sheets that today's words give no place are hidden, and stay saved" {
  tab = open_tab("/")
  (rival, nonsense) = ("BEND THE BREAD MY HEART DEAR SPOON", "Q".repeat(28))
  store_kept(tab, "february", [dear_spoon, rival, nonsense])
  open_month(tab, "february")
  expect kept_messages(tab) == [dear_spoon]

  tab.paste("Calendar", "a".repeat(28))
  saved = stored_kept(tab) else panic("nothing was saved")
  expect saved.contains(kept_entry("february", [dear_spoon, "A".repeat(28), rival, nonsense]))
}

test "a tab that missed what another kept doesn't replace it or drop it" {
  tab = open_tab("/")
  open_month(tab, "february")
  store_kept(tab, "february", [dear_spoon], is_heard: false)
  tab.paste("Calendar", each("bend the bread my heart dear spoon", "aaaaaaaaaaaaaaaaaaaaaaaaaaaa"))
  tab.reload()
  expect kept_messages(tab).has(dear_spoon)
}

test "messages are kept until a reload when nothing can be saved" {
  tab = open_tab("/")
  open_month(tab, "february")
  tab.set_storage_full(true)
  for text in [dear_spoon, heat_heart] {
    tab.paste("Calendar", text)
    tab.click("Clear")
  }

  expect kept_messages(tab).size == 2 and tab.is_visible("3 of 36 stamps")
}

test "a Clear can still be undone after a look at another month" {
  tab = open_tab("/")
  tab.click("Clear")
  open_month(tab, "may")
  open_month(tab, "january")
  tab.press("ctrl+z")
  expect letters(tab) == "HELLOFRIEND"
}

// These are all of a month's versions, oldest first, and which of them is showing.
data Versions { all: List<Text> = [""], at: Int = 0 }

test "each month steps through its own versions, however the player moves between months" {
  var rng = random.new(1895)
  months: List<Text> = ["march", "april", "may"]
  var model = months.map(_ => Versions {})
  tab = open_tab("/")
  for _ in 0..60 {
    index = rng.below(months.size)
    edit versions = model[index]
    open_month(tab, months[index])
    match rng.below(4) {
      0 => {
        tab.press("ctrl+z")
        versions.at = max(versions.at - 1, 0)
      }
      1 => {
        tab.press("ctrl+shift+z")
        versions.at = min(versions.at + 1, versions.all.size - 1)
      }
      else => {
        letter = "{Char("ABCDE"[rng.below(5)])}"
        type_keys(tab, letter)
        versions.all = versions.all[..versions.at + 1] + [versions.all[versions.at] + letter]
        versions.at += 1
      }
    }

    expect letters(tab) == versions.all[versions.at]
  }
}

test "Undo can't erase what another tab wrote while this one was on another month" {
  (first, second) = (open_tab("/"), open_tab("/"))
  type_keys(first, "s")
  open_month(first, "may")
  type_keys(second, "o")
  open_month(first, "january")
  expect letters(first) == "HELLOFRIENDSO" and first.is_disabled("Undo")
}
