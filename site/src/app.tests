// The page as a whole.
import test_tabs { css, open_tab }
import ./helpers { reaches, words_of }

with test_tabs

test "the first screen shows a greeting that reads two ways" {
  tab = open_tab("/")
  expect words_of(tab, "writer") == "HELLO FRIEND" and words_of(tab, "traveler") == "HELLO FIEND"
  expect reaches(tab) == ["Words reach the 11th", "Words reach the 11th", "Extra credit for a word"]
  expect tab.texts(css(".slot")) == ["R", "", "", ""]
}

test "no sequence of clicks and keys breaks the page" {
  set_time_limit(120s)
  open_tab("/").run_random_steps(80)
}
