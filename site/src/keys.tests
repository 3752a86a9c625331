// Which keys the page takes, and which it leaves to the browser.
import test_tabs { BrowserTab, open_tab }
import ./helpers { days_with, letters, open_month, pick_day, words_of }
import ./save_helpers { forget_sheets, stored_sheets }

with test_tabs

test "the browser's own shortcuts write nothing" {
  tab = open_tab("/")
  for key in ["ctrl+c", "meta+c", "alt+c"] { tab.press(key) }
  expect letters(tab) == "HELLOFRIEND"
}

test "Space divides words that are typed with Shift held down" {
  tab = open_tab("/")
  tab.click("Clear")
  for key in ["s", "u", "n", "space", "d", "a", "y"] { tab.press("shift+{key}") }
  expect words_of(tab, "writer") == "SUN DAY"
}

test "Alt with the left arrow is the browser's Back, and doesn't move the pen" {
  tab = open_tab("/")
  tab.press("alt+left")
  expect days_with(tab, ".pen") == [12]
}

// This presses a key on the N of a fresh HELLO FRIEND, and gives what's saved and the pen's day.
fn after_pressing(tab: BrowserTab, key: Str) -> (Text?, List<Int>) {
  forget_sheets(tab)
  pick_day(tab, 10)
  tab.press(key)
  (stored_sheets(tab), days_with(tab, ".pen"))
}

test "every key does the same with Shift, and is left to the browser with Ctrl, Alt or Meta" {
  key = each("b", "space", "backspace", "delete", "left", "right", "up", "down")
  tab = open_tab("/")
  (untouched, plain) = (after_pressing(tab, "escape"), after_pressing(tab, key))
  expect plain != untouched and after_pressing(tab, "shift+{key}") == plain
  for modifier in ["ctrl", "alt", "meta"] {
    expect after_pressing(tab, "{modifier}+{key}") == untouched
  }
}

test "an accent can be typed with Option or AltGr, and no other odd key writes" {
  tab = open_tab("/")
  open_month(tab, "may")
  for key in ["alt+ç", "ctrl+alt+ą", "ctrl+é", "meta+é", "alt+meta+ç", "ß", "Ж", "f2", "home"] {
    tab.press(key)
  }

  expect letters(tab) == "CA"
}
