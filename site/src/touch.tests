// On a phone, a tap goes to what was under the finger.
import test_tabs { BrowserTab, css, open_blank_tab, role, wait }
import ./helpers { add_word, days_with, letters }

with test_tabs

const keys = ".typewriter"

fn open_phone(width: Int, height: Int, month: Str) -> BrowserTab {
  tab = open_blank_tab()
  tab.add_touch_screen()
  tab.resize(width, height)
  tab.visit("/")
  tab.tap(css("[data-month={month}]"))
  tab
}

fn middle_of(tab: BrowserTab, target: Str) -> F64 {
  box = tab.bounding_box(target)
  box.y + box.height / 2.0
}

// Scrolls the page until the target's middle is at `y`, or as near as it goes.
fn scroll_to(tab: BrowserTab, target: Str, y: F64) {
  tab.hover(target)
  tab.scroll_by(target, 0.0, middle_of(tab, target) - y)
  wait(1s)
}

test "after a word is added, one tap picks a kept message where the keys had been" {
  tab = open_phone(390, 800, "february")
  tab.paste("Calendar", "a".repeat(28))
  tab.tap("Clear")
  add_word(tab, "ZELDA")
  scroll_to(tab, css(".kept-message"), 735.0)
  expect (middle_of(tab, css(".kept-message")) - 735.0).abs() < 1.0
  tab.tap(css(".kept-message"))
  expect letters(tab) == "A".repeat(28) and tab.is_visible(css(keys))
}

test "after a word is added, one tap or click picks a day where the keys had been" {
  is_by_touch = each(true, false)
  tab = open_phone(390, 500, "may")
  add_word(tab, "ZELDA")
  day = css("[data-tile='28']")
  scroll_to(tab, day, 500.0)
  expect tab.bounding_box(css(".page")).y == 0.0 and middle_of(tab, day) > 360.0
  if is_by_touch { tab.tap(day) } else { tab.click(day) }
  expect days_with(tab, ".pen") == [28] and letters(tab) == "" and tab.is_visible(css(keys))
}
