// The page as a whole.
import test_tabs { css, open_tab }
import ./helpers { open_month, reaches, type_keys, words_of }
import ./samples { dear_heart }

with test_tabs

test "the first screen shows a greeting that reads two ways" {
  tab = open_tab("/")
  expect words_of(tab, "writer") == "HELLO FRIEND" and words_of(tab, "traveler") == "HELLO FIEND"
  expect reaches(tab) == ["Words reach the 11th", "Words reach the 11th", "Extra credit for a word"]
  expect tab.texts(css(".slot")) == ["R", "", "", ""]
}

test "the examples in README.md play as they're shown" {
  tab = open_tab("/")
  open_month(tab, "june")
  type_keys(tab, "HOT MEAT")
  expect words_of(tab, "writer") == "HOT MEAT" and words_of(tab, "traveler") == "HOME AT"
  expect reaches(tab)[..2] == ["Words reach the 7th", "Words reach the 7th"]
  expect tab.texts(css(".slot")) == ["T", "", "", ""]

  open_month(tab, "february")
  type_keys(tab, dear_heart)
  expect words_of(tab, "traveler") == "SENT HE BRED MY HEAT DEAR HART"
  expect tab.texts(css(".slot")).join("") == "DARE" and tab.is_visible("3 of 36 stamps")
}

test "no sequence of clicks and keys breaks the page" {
  set_time_limit(120s)
  open_tab("/").run_random_steps(80)
}
