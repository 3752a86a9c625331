// Writing on the calendar with the pen, and what the page says of each reader as it goes.
import test_tabs { css, open_tab }
import ./helpers { days_with, letters, line, pick_day, reaches, type_keys, words_of }
import ./save_helpers { store_sheets }

with test_tabs

test "typing fills one day at a time, and spaces and stray keys take none" {
  tab = open_tab("/")
  type_keys(tab, " a, 2 Spot")
  expect letters(tab) == "HELLOFRIENDASPOT" and days_with(tab, ".pen") == [17]
  expect words_of(tab, "writer") == "HELLO FRIEND A SPOT"
  expect words_of(tab, "traveler") == "HELLO FIEND A SOT"
}

test "each reader's flag stays on the farthest day that their words reach" {
  tab = open_tab("/")
  type_keys(tab, " big dog")
  expect words_of(tab, "traveler") == "HELLO FIEND BID"
  expect tab.texts(css(".leftover")) == ["", "OG"]
  expect days_with(tab, ".flag.writer") == [17] and days_with(tab, ".flag.traveler") == [15]
  expect reaches(tab)[..2] == ["Words reach the 17th", "Words reach the 15th"]
}

test "a reader who is stuck is told apart from one who is partway through a word" {
  tab = open_tab("/")
  type_keys(tab, " quic")
  expect reaches(tab)[..2] == ["Words reach the 11th", "Stuck after the 11th"]
  expect days_with(tab, ".squiggle") == [12, 13, 15] and days_with(tab, ".blot") == []
  expect tab.is_visible("You can read that, but without Mondays she can’t.")
  type_keys(tab, "x")
  expect reaches(tab)[0] == "Stuck after the 11th"
    and days_with(tab, ".blot") == [12, 13, 14, 15, 16]
}

test "a day is changed or rubbed out where it is" {
  tab = open_tab("/")
  pick_day(tab, 1)
  type_keys(tab, "c")
  expect words_of(tab, "writer") == "CELLO FRIEND"
  tab.press("down")
  tab.press("left")
  tab.press("left")
  expect tab.is_visible("Type a letter for Monday the 7th. She’ll skip it.")
  tab.press("backspace")
  expect words_of(tab, "writer") == "CELL OF" and words_of(tab, "traveler") == "CELLO FIEND"
}

test "each arrow moves the pen its own way, and any day can be picked" {
  tab = open_tab("/")
  for (key, day) in [("up", 5), ("right", 6), ("down", 13), ("left", 12)] {
    tab.press(key)
    expect days_with(tab, ".pen") == [day]
  }

  for day in 1..=31 {
    pick_day(tab, day)
    expect days_with(tab, ".pen") == [day]
  }
}

test "Delete never goes back a day, and Clear works while any day has a letter" {
  tab = open_tab("/")
  tab.press("delete")
  expect letters(tab) == "HELLOFRIEND"
  pick_day(tab, 1)
  tab.press("delete")
  expect letters(tab) == "ELLOFRIEND"
  tab.click("Clear")
  expect letters(tab) == "" and tab.is_disabled("Clear")
}

test "picking a day goes back to writing across" {
  tab = open_tab("/")
  tab.click("Write down from Monday the 14th")
  pick_day(tab, 20)
  type_keys(tab, "at")
  expect days_with(tab, ".pen") == [22]
}

test "moving the pen brings the Mondays back, so that it's never on a hidden day" {
  tab = open_tab("/")
  tab.click("See it her way")
  expect days_with(tab, ".pen") == []
  tab.press("right")
  expect days_with(tab, ".pen") == [13] and tab.is_visible("See it her way")
}

test "picking the Monday that the pen is already on brings the Mondays back too" {
  tab = open_tab("/")
  tab.click("Write down from Monday the 14th")
  tab.click("See it her way")
  tab.click("Write down from Monday the 14th")
  expect days_with(tab, ".pen") == [14]
}

test "every way of picking a day shows the pen there, wherever it was before" {
  tab = open_tab("/")
  places = [7, 28].map(day => (day, css(".slot[aria-label$=' {day}th']")))
    + [1, 8].map(day => (day, css("[data-tile='{day}']")))
  for (_, earlier) in places {
    for (day, target) in places {
      tab.click(earlier)
      tab.click("See it her way")
      tab.click(target)
      expect days_with(tab, ".pen") == [day] and tab.count(css(".folded")) == 0
    }
  }
}

test "the Monday word can be written first, down its column" {
  tab = open_tab("/")
  tab.click("Write down from Monday the 14th")
  type_keys(tab, "osx")
  expect reaches(tab)[2] == "Not a listed word"
  tab.press("backspace")
  type_keys(tab, "ezz")
  expect tab.texts(css(".slot")) == ["R", "O", "S", "E"] and letters(tab) == "HELLOFRIENDOSE"
  expect reaches(tab)[2] == "A word of their own"
}

test "nonsense after a blank Monday isn't said to be readable" {
  tab = open_tab("/")
  tab.click("Clear")
  type_keys(tab, "hello i")
  pick_day(tab, 8)
  type_keys(tab, "qqq")
  expect line(tab) == "Without Mondays, she can’t read that."
}

test "whichever day is left blank, the note never says that the writer can read a QQ after it" {
  tab = open_tab("/")
  for gap in 1..=29 {
    store_sheets(tab, [("january", "A".repeat(gap - 1) + "_QQ")])
    expect letters(tab).size == gap + 1 and not tab.has_text(css("#pen"), "You can read")
  }
}
