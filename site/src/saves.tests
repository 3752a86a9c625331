// What's saved, and how it outlasts a reload, other tabs, damage and a crash.
import test_tabs { css, open_tab }
import ./helpers { days_with, kept_messages, letters, open_month, open_with, type_keys, words_of }
import ./samples { dear_heart, dear_spoon, heat_heart }
import ./save_helpers { crash_and_recover, kept_entry, store_kept, store_sheets, stored_kept }

with test_tabs

test "each month has its own sheet and its own Mondays, and a reload keeps them" {
  tab = open_tab("/")
  open_month(tab, "april")
  type_keys(tab, "she met me at")
  expect tab.texts(css(".monday .date")) == ["1", "8", "15", "22", "29"]
  tab.reload()
  expect tab.is_visible("April 1895") and words_of(tab, "writer") == "SHE MET ME AT"
  expect days_with(tab, ".pen") == [11]
  open_month(tab, "january")
  expect letters(tab) == "HELLOFRIEND"
}

test "a space that was typed before a reload still divides the words" {
  tab = open_tab("/")
  type_keys(tab, " me ")
  tab.reload()
  type_keys(tab, "at")
  expect words_of(tab, "writer") == "HELLO FRIEND ME AT"
}

test "a cleared January stays clear" {
  tab = open_tab("/")
  tab.click("Clear")
  tab.reload()
  expect letters(tab) == ""
}

test "two tabs take turns on one month, and a third's month is left alone" {
  (first, second, third) = (open_tab("/"), open_tab("/"), open_tab("/"))
  open_month(third, "june")
  type_keys(first, "i")
  type_keys(third, "su")
  type_keys(second, "a")
  type_keys(first, "m")
  type_keys(third, "n")
  expect letters(first) == "HELLOFRIENDIAM" and letters(second) == "HELLOFRIENDIAM"
  expect second.is_disabled("Undo")
  open_month(first, "june")
  expect letters(first) == "SUN" and third.is_enabled("Undo")
}

test "a damaged save gives a blank sheet" {
  tab = open_tab("/")
  store_sheets(tab, [("january", "not letters!")])
  tab.store(:unsent, "bests", "[")
  store_kept(tab, "january", ["not letters!", "QQ"])
  tab.reload()
  type_keys(tab, "hi")
  expect letters(tab) == "HI" and tab.is_visible("0 of 36 stamps")
}

test "a save that's too long for its month leaves that month open, and blank" {
  tab = open_tab("/")
  store_sheets(tab, [("june", "A".repeat(31))])
  open_month(tab, "june")
  expect tab.is_visible("June 1895") and letters(tab) == ""
}

test "the game goes on when nothing can be saved" {
  tab = open_tab("/")
  tab.set_storage_full(true)
  type_keys(tab, "so")
  expect letters(tab) == "HELLOFRIENDSO"
}

test "whatever a player does, nothing is saved where a crash could lose it" {
  tab = open_with("may", "a".repeat(31))
  controls = ["See it her way", "Clear", css(".kept-message"), "Undo", "Ideas", "How to play"]
  for control in controls { tab.click(control) }

  expect tab.stored_keys(:local) == [] and tab.stored_keys(:device) == []
}

test "a month that was just delivered outlasts a crash" {
  tab = open_with("february", dear_heart)
  crash_and_recover(tab)
  open_month(tab, "february")
  expect words_of(tab, "writer") == dear_heart
  expect tab.is_visible("3 of 36 stamps")
}

test "saved sheets that today's words give no place are hidden, and stay saved" {
  tab = open_tab("/")
  (rival, nonsense) = ("BEND THE BREAD MY HEART DEAR SPOON", "Q".repeat(28))
  store_kept(tab, "february", [dear_spoon, rival, nonsense])
  open_month(tab, "february")
  expect kept_messages(tab) == [dear_spoon]

  tab.paste("Calendar", "a".repeat(28))
  saved = stored_kept(tab) else panic("nothing was saved")
  expect saved.contains(kept_entry("february", [dear_spoon, "A".repeat(28), rival, nonsense]))
}

test "a tab that missed what another kept doesn't replace it or drop it" {
  tab = open_tab("/")
  open_month(tab, "february")
  store_kept(tab, "february", [dear_spoon], is_heard: false)
  tab.paste("Calendar", each("bend the bread my heart dear spoon", "aaaaaaaaaaaaaaaaaaaaaaaaaaaa"))
  tab.reload()
  expect kept_messages(tab).has(dear_spoon)
}

test "messages are kept until a reload when nothing can be saved" {
  tab = open_tab("/")
  open_month(tab, "february")
  tab.set_storage_full(true)
  for text in [dear_spoon, heat_heart] {
    tab.paste("Calendar", text)
    tab.click("Clear")
  }

  expect kept_messages(tab).size == 2 and tab.is_visible("3 of 36 stamps")
}
