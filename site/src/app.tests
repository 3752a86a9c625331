import test_tabs { css, open_tab }
import ./helpers { days_with, reaches, words_of }

with test_tabs

test "the first screen shows a greeting that reads two ways" {
  tab = open_tab("/")
  expect words_of(tab, "writer") == "HELLO FRIEND" and words_of(tab, "traveler") == "HELLO FIEND"
  expect reaches(tab) == ["Words reach the 11th", "Words reach the 11th", "Extra credit for a word"]
  expect tab.texts(css(".slot")) == ["R", "", "", ""]
}

test "the calendar draws each word over its own days" {
  tab = open_tab("/")
  expect tab.texts(css(".letter")).join("") == "HELLOFRIEND"
  expect tab.texts(css(".monday .date")) == ["7", "14", "21", "28"]
  expect days_with(tab, ".ribbon.first") == [1, 6] and days_with(tab, ".ribbon.last") == [5, 11]
  expect days_with(tab, ".line") == [1, 2, 3, 4, 5, 6, 8, 9, 10, 11]
  expect days_with(tab, ".hop") == [7]
  expect days_with(tab, ".flag.writer") == [11] and days_with(tab, ".flag.traveler") == [11]
}
