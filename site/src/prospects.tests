// What the large stamps and the line under the calendar say is still possible.
import test_tabs { BrowserTab, css, open_tab, wait }
import ./helpers {
  add_word, click_and_wait, line, open_month, open_with, pick_day, prospects, type_and_wait,
  type_keys, wait_for_results,
}
import ./rules/calendar { Month }
import ./samples { dear_spoon, heart }
import ./save_helpers { store_sheets, stored_kept, stored_sheets }

with test_tabs

const possible = "Still possible"
const ruled_out = "Ruled out"

fn reason(tab: BrowserTab, stamp: Str) -> Text { tab.texts(css(".stamps .{stamp} small")).join("") }

test "every month begins with all three still possible, and a search earns and keeps nothing" {
  tab = open_tab("/")
  for month in Month.all {
    open_month(tab, month.name)
    wait_for_results(tab)
    expect prospects(tab) == [possible, possible, possible] and tab.is_visible("0 of 36 stamps")
  }

  expect stored_kept(tab) is none and stored_sheets(tab) is none
}

test "a letter that no Monday word fits rules that stamp out, until it's undone" {
  tab = open_with("february", "{heart} S")
  wait_for_results(tab)
  expect prospects(tab) == [possible, possible, possible]
  type_and_wait(tab, "p")
  expect prospects(tab) == [possible, ruled_out, possible]
  expect reason(tab, "monday_word") == "No listed word fits the Monday letters"
  expect line(tab) == "That rules out Monday word."
  click_and_wait(tab, "Undo")
  expect prospects(tab) == [possible, possible, possible]
  expect reason(tab, "monday_word") == "The skipped letters spell a word"
  expect line(tab) == "Type a letter for Monday the 25th. She’ll skip it."
}

test "Her eyes only is ruled out once her word is written out, or no Monday can split it" {
  tab = open_with("february", "heat")
  wait_for_results(tab)
  expect prospects(tab) == [possible, possible, ruled_out]
  expect reason(tab, "secret_word") == "HEAT is written out"
  tab.click("Clear")
  type_and_wait(tab, "a".repeat(23))
  expect prospects(tab) == [possible, ruled_out, possible]
  type_and_wait(tab, "a")
  expect prospects(tab) == [possible, ruled_out, ruled_out]
  expect reason(tab, "secret_word") == "No Monday is left that could split HEAT"
  expect line(tab) == "That rules out Her eyes only."
}

test "letters that are planned ahead count" {
  tab = open_with("may")
  wait_for_results(tab)
  pick_day(tab, 19)
  type_and_wait(tab, "quiz")
  expect prospects(tab) == [ruled_out, ruled_out, ruled_out]
  expect tab.texts(css(".stamps small")).all(text => text == "She couldn’t read the month")
  expect line(tab) == "That rules out Delivered, Monday word and Her eyes only."
  tab.click("Clear")
  pick_day(tab, 20)
  type_and_wait(tab, "quiz")
  expect prospects(tab) == [possible, ruled_out, possible]
}

test "a search that gives up says that it can't tell" {
  tab = open_with("december")
  wait_for_results(tab)
  pick_day(tab, 22)
  type_and_wait(tab, "takes")
  expect prospects(tab) == ["Can’t tell", "Can’t tell", "Can’t tell"]
  expect line(tab) == "Type a letter for the 27th."
}

test "a reader who's stuck comes before a lost stamp" {
  tab = open_with("may", "qq")
  wait_for_results(tab)
  expect prospects(tab) == [ruled_out, ruled_out, ruled_out]
  expect reason(tab, "delivered") == "You couldn’t read the month"
  expect line(tab) == "Those letters don’t make listed words. Go back and change one."
}

test "a loss is told through a space, but not after another letter, a move or a return" {
  tab = open_with("february", "heat")
  wait_for_results(tab)
  type_and_wait(tab, " ")
  expect line(tab) == "That rules out Her eyes only."
  match each(0, 1, 2, 3) {
    0 => type_keys(tab, "a")
    1 => pick_day(tab, 6)
    2 => tab.reload()
    else => {
      open_month(tab, "march")
      wait_for_results(tab)
      open_month(tab, "february")
    }
  }

  wait_for_results(tab)
  expect line(tab).starts_with("Type a letter") and prospects(tab)[2] == ruled_out
}

test "keys that come before a month's first result tell of what they lost, and no more" {
  tab = open_with("march")
  wait_for_results(tab)
  store_sheets(tab, [("february", "HEAT")])
  open_month(tab, "february")
  expect prospects(tab)[0] == "Checking…"
  tab.paste("Calendar", "a".repeat(19))
  wait_for_results(tab)
  expect prospects(tab) == [possible, ruled_out, ruled_out]
  expect line(tab) == "That rules out Monday word."
}

test "an idea isn't blamed for a stamp that was gone while the page couldn't tell" {
  set_time_limit(120s)
  tab = open_with("june")
  pick_day(tab, 9)
  type_and_wait(tab, "promisesn")
  expect prospects(tab)[..2] == ["Can’t tell", "Can’t tell"]
  click_and_wait(tab, "Ideas")
  click_and_wait(tab, "Write DO")
  expect prospects(tab)[..2] == [possible, ruled_out]
  expect line(tab) == "Type a letter for Monday the 3rd. She’ll skip it."
}

test "a full sheet, a link and an answer say nothing of what's possible" {
  tab = open_with("february", dear_spoon)
  wait_for_results(tab)
  expect prospects(tab) == [] and reason(tab, "monday_word") == "The skipped letters spell a word"
  for address in ["/?month=may&message=QQ", "/?answer=may"] {
    tab.visit(address)
    wait(1s)
    expect prospects(tab) == [] and tab.count(css(".stamps li")) == 3
  }
}

test "a result for another sheet is never shown, however soon the next key comes" {
  tab = open_with("february", "{heart} S")
  wait_for_results(tab)
  for pause in 0..25 by 3 {
    type_keys(tab, "p")
    expect prospects(tab)[1] == "Checking…"
    wait(Duration.from_ms(pause))
    expect prospects(tab)[1] != possible
    tab.press("backspace")
    for _ in 0..10 {
      expect prospects(tab)[1] != ruled_out and not line(tab).contains("rules out")
      wait(3ms)
    }

    expect prospects(tab)[1] == possible
  }
}

test "what another tab writes is assessed too" {
  first = open_with("february", "hea")
  wait_for_results(first)
  type_keys(open_tab("/"), "t")
  wait_for_results(first)
  expect prospects(first) == [possible, possible, ruled_out]
}

test "a word of mine makes a stamp possible, and the line tells when removing it loses that" {
  tab = open_with("february", "{heart} PA")
  wait_for_results(tab)
  expect prospects(tab) == [possible, ruled_out, possible]
  add_word(tab, "DARA")
  expect prospects(tab)[1] == "Checking…"
  wait_for_results(tab)
  expect prospects(tab) == [possible, possible, possible] and line(tab).starts_with("Type a letter")
  tab.reload()
  wait_for_results(tab)
  expect prospects(tab) == [possible, possible, possible]
  click_and_wait(tab, "Remove DARA")
  expect prospects(tab) == [possible, ruled_out, possible]
  expect line(tab) == "That rules out Monday word."
}

test "removing a word tells of its loss, even after a glance at another month" {
  tab = open_with("february", "{heart} PA")
  add_word(tab, "DARA")
  wait_for_results(tab)
  for month in ["march", "february"] { open_month(tab, month) }
  expect prospects(tab) == [possible, possible, possible]
  click_and_wait(tab, "Remove DARA")
  expect line(tab) == "That rules out Monday word."
}

test "a loss is told each time that it happens, and not for a word that has no part in it" {
  set_time_limit(120s)
  (loss, no_news) = ("That rules out Monday word.", "Type a letter for the 26th.")
  tab = open_with("february", "{heart} S")
  wait_for_results(tab)
  type_and_wait(tab, "p")
  expect line(tab) == loss
  for tool in ["Undo", "Redo"] { click_and_wait(tab, tool) }
  expect line(tab) == loss

  add_word(tab, "ZELDA")
  wait_for_results(tab)
  expect line(tab) == no_news and prospects(tab)[1] == ruled_out
  click_and_wait(tab, "Remove ZELDA")
  expect line(tab) == no_news and prospects(tab)[1] == ruled_out

  add_word(tab, "DARP")
  wait_for_results(tab)
  expect prospects(tab) == [possible, possible, possible]
  click_and_wait(tab, "Remove DARP")
  expect line(tab) == loss
}

test "a result for other words is never shown, however soon they change again" {
  set_time_limit(240s)
  tab = open_with("february", "{heart} PA")
  wait_for_results(tab)
  for pause in 0..40 by 10 {
    add_word(tab, "DARA")
    wait(Duration.from_ms(pause))
    expect prospects(tab)[1] != ruled_out
    tab.click("Remove DARA")
    for _ in 0..20 {
      expect prospects(tab)[1] != possible
      wait(3ms)
    }

    expect prospects(tab)[1] == ruled_out
  }
}
