// What the page tests share: ways to open the page, to play, and to read back what it shows.
import test_tabs {
  BoundingBox, BrowserTab, becomes_true, css, open_blank_tab, open_tab, role, wait,
}
import ./rules/verdict { Stamp }

pub const word_box = "A word of your own"
pub const typewriter = css(".typewriter")

// Opens a tab on a month, and pastes the text there.
pub fn open_with(month: Str, text: Str = "") -> BrowserTab {
  tab = open_tab("/")
  write_in(tab, month, text)
  tab
}

// Opens a tab on a touch screen of this size, and taps the month if one is given.
pub fn open_phone(width: Int, height: Int, month: Str? = none) -> BrowserTab {
  tab = open_blank_tab()
  tab.add_touch_screen()
  tab.resize(width, height)
  tab.visit("/")
  if month is some(name) { tab.tap(month_tab(name)) }
  tab
}

fn month_tab(name: Str) -> Text { css("[data-month='{name}']") }

pub fn open_month(tab: BrowserTab, name: Str) { tab.click(month_tab(name)) }

pub fn write_in(tab: BrowserTab, month: Str, text: Str) {
  open_month(tab, month)
  tab.paste("Calendar", text)
}

pub fn write_afresh(tab: BrowserTab, text: Str) {
  if tab.is_enabled("Clear") { tab.click("Clear") }
  tab.paste("Calendar", text)
}

pub fn type_keys(tab: BrowserTab, text: Str) {
  for character in text.chars {
    tab.press(if character == ' ' { "space" } else { "{character}" })
  }
}

pub fn pick_day(tab: BrowserTab, day: Int) { tab.click(css("[data-tile='{day}']")) }

pub fn pick_kept(tab: BrowserTab, words: Str) { tab.click(css(".kept-message", text: words)) }

pub fn add_word(tab: BrowserTab, word: Str) {
  tab.type(word_box, word)
  tab.click("Add")
}

// A search's result may come up to a second late.
pub fn wait_for_results(tab: BrowserTab) {
  expect becomes_true(1s, () => tab.count(css(".pending")) == 0)
}

pub fn type_and_wait(tab: BrowserTab, text: Str) {
  type_keys(tab, text)
  wait_for_results(tab)
}

pub fn click_and_wait(tab: BrowserTab, target: Str) {
  tab.click(target)
  wait_for_results(tab)
}

// Scrolls the page until the target's middle is at `y`, or as near as it goes.
pub fn scroll_to(tab: BrowserTab, target: Str, y: F64) {
  tab.hover(target)
  tab.scroll_by(target, 0.0, middle_of(tab, target) - y)
  wait(1s)
}

pub fn letters(tab: BrowserTab) -> Text { tab.texts(css(".letter")).join("") }

pub fn words_of(tab: BrowserTab, reader: Str) -> Text {
  tab.texts(css(".reading.{reader} .word")).join(" ")
}

pub fn reaches(tab: BrowserTab) -> List<Text> { tab.texts(css(".reach")) }

// This is the line under the calendar.
pub fn line(tab: BrowserTab) -> Text { tab.texts(css("#pen")).join("") }

pub fn prospects(tab: BrowserTab) -> List<Text> { tab.texts(css(".stamps .prospect")) }

pub fn ideas(tab: BrowserTab) -> List<Text> { tab.texts(css(".idea .mine")) }

pub fn switches(tab: BrowserTab) -> List<Bool> {
  ["Monday word", "Her eyes only"].map(name => tab.is_checked(role(:switch, name)))
}

pub fn kept_messages(tab: BrowserTab) -> List<Text> { tab.texts(css(".kept-message")) }

pub fn my_words(tab: BrowserTab) -> List<Text> { tab.texts(css(".own-word")) }

// These are the names of the large stamps that are earned.
pub fn stamp_names(tab: BrowserTab) -> List<Text> { tab.texts(css(".stamps .earned strong")) }

pub fn stamps_in(tab: BrowserTab, selector: Str) -> List<Stamp> {
  Stamp.all.filter(stamp => tab.count(css("{selector} .earned.{stamp.name}")) > 0)
}

// Lists the days of the calendar that have something drawn on them.
pub fn days_with(tab: BrowserTab, selector: Str) -> List<Int> {
  List
    .filled_by(31, index => index + 1)
    .filter(day => tab.count(css("[data-day='{day}'] {selector}")) > 0)
}

pub fn middle_of(tab: BrowserTab, target: Str) -> F64 {
  box = tab.bounding_box(target)
  box.y + box.height / 2.0
}

pub fn calendar_on_page(tab: BrowserTab) -> BoundingBox {
  calendar = tab.bounding_box("Calendar")
  BoundingBox { ..calendar, y: (calendar.y - tab.bounding_box(css(".page")).y).round() }
}
