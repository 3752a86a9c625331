import test_tabs { css, open_tab }
import ./helpers {
  click_and_wait, ideas, letters, open_month, open_with, type_and_wait, type_keys, wait_for_results,
  words_of,
}
import ./samples { heart }

with test_tabs

test "an idea shows what she would read, and is written by a click" {
  tab = open_tab("/")
  expect tab.count(css(".idea")) == 0
  tab.click("Ideas")
  type_and_wait(tab, " spoo")
  expect ideas(tab).all(word => word.starts_with("SPOO"))
  expect tab.texts(css("[aria-label='Write SPOOKY'] .hers")) == ["FIENDS POKY"]
  tab.click("Write SPOOKY")
  expect words_of(tab, "writer") == "HELLO FRIEND SPOOKY"
  expect words_of(tab, "traveler") == "HELLO FIENDS POKY" and tab.is_focused("Calendar")
  tab.click("Undo")
  expect letters(tab) == "HELLOFRIENDSPOO"
}

test "taking the first idea each time delivers a month" {
  tab = open_tab("/")
  open_month(tab, "june")
  tab.click("Ideas")
  for _ in 0..30 {
    wait_for_results(tab)
    if tab.count(css(".idea")) == 0 { break }
    tab.click(css(".idea:first-of-type"))
  }

  expect tab.is_visible("Delivered! You can both read every word.") and letters(tab).size == 30
}

test "there are other ideas, until the sheet has no way on" {
  tab = open_tab("/")
  click_and_wait(tab, "Ideas")
  first = ideas(tab)
  tab.click("Other ideas")
  expect first.size == 8 and ideas(tab).count(word => not first.has(word)) == 8
  type_and_wait(tab, "qqq")
  expect tab.count(css(".idea")) == 0 and tab.has_text(css(".tray"), "No next word was found")
}

test "a word that's typed after an idea doesn't run into it" {
  tab = open_tab("/")
  open_month(tab, "may")
  tab.click("Ideas")
  type_and_wait(tab, "su")
  tab.click("Write SUN")
  type_keys(tab, "day")
  expect words_of(tab, "writer") == "SUN DAY"
}

test "the ideas start again from the best after each letter" {
  tab = open_tab("/")
  click_and_wait(tab, "Ideas")
  first = ideas(tab)
  tab.click("Other ideas")
  type_keys(tab, "s")
  tab.press("backspace")
  wait_for_results(tab)
  expect ideas(tab) == first
}

test "a space doesn't hide the only ways to finish the month" {
  tab = open_with("february", "{heart} HEAR ")
  click_and_wait(tab, "Ideas")
  expect ideas(tab).has("HEART")
}

test "an idea shows the words that she goes on to read, even beside the one that she asked for" {
  tab = open_with("october", "tea with chale")
  click_and_wait(tab, "Ideas")
  shown = tab.texts(css("[aria-label='Write CHALETS'] .hers"))
  tab.click("Write CHALETS")
  expect words_of(tab, "traveler") == "TEA WITCH A LET" and shown == ["WITCH A LET"]
}
