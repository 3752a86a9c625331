// How to play.
import test_tabs { css, open_tab }
import ./helpers { type_keys, words_of }

with test_tabs

test "the help takes no typing, and writing goes on once it's closed" {
  tab = open_tab("/")
  tab.click("How to play")
  expect tab.is_visible("How to write to a time traveler")
  tab.press("x")
  tab.paste("Back to the calendar", "x")
  tab.press("escape")
  expect not tab.is_visible("How to write to a time traveler")
  type_keys(tab, " so")
  expect words_of(tab, "writer") == "HELLO FRIEND SO"
}

test "How to play explains the labels, the switches and the Monday words" {
  tab = open_tab("/")
  tab.click("How to play")
  for words in [
    "Still possible", "Ruled out", "Can’t tell", "switch on", "A key", "blank Mondays",
  ] {
    expect tab.has_text(css("dialog"), words)
  }
}

test "How to play mentions My words" {
  tab = open_tab("/")
  tab.click("How to play")
  expect tab.has_text(css("dialog"), "add it to “My words”")
}
