// These read back what the page shows.
import test_tabs { BoundingBox, BrowserTab, becomes_true, css }
import ./rules/verdict { Stamp }

pub fn type_keys(tab: BrowserTab, text: Str) {
  for character in text.chars {
    tab.press(if character == ' ' { "space" } else { "{character}" })
  }
}

// A search's result may come up to a second late.
pub fn wait_for_results(tab: BrowserTab) {
  expect becomes_true(1s, () => tab.count(css(".pending")) == 0)
}

pub fn prospects(tab: BrowserTab) -> List<Text> { tab.texts(css(".stamps .prospect")) }

pub fn ideas(tab: BrowserTab) -> List<Text> { tab.texts(css(".idea .mine")) }

pub fn pick_day(tab: BrowserTab, day: Int) { tab.click(css("[data-tile='{day}']")) }

pub fn open_month(tab: BrowserTab, name: Str) { tab.click(css("[data-month='{name}']")) }

pub fn letters(tab: BrowserTab) -> Text { tab.texts(css(".letter")).join("") }

pub fn words_of(tab: BrowserTab, reader: Str) -> Text {
  tab.texts(css(".reading.{reader} .word")).join(" ")
}

pub fn kept_messages(tab: BrowserTab) -> List<Text> { tab.texts(css(".kept-message")) }

pub fn pick_kept(tab: BrowserTab, words: Str) { tab.click(css(".kept-message", text: words)) }

pub const word_box = "A word of your own"

pub fn add_word(tab: BrowserTab, word: Str) {
  tab.type(word_box, word)
  tab.click("Add")
}

pub fn my_words(tab: BrowserTab) -> List<Text> { tab.texts(css(".own-word")) }

pub fn reaches(tab: BrowserTab) -> List<Text> { tab.texts(css(".reach")) }

pub fn stamps_in(tab: BrowserTab, selector: Str) -> List<Stamp> {
  Stamp.all.filter(stamp => tab.count(css("{selector} .earned.{stamp.name}")) > 0)
}

// Lists the days of the calendar that have something drawn on them.
pub fn days_with(tab: BrowserTab, selector: Str) -> List<Int> {
  List
    .filled_by(31, index => index + 1)
    .filter(day => tab.count(css("[data-day='{day}'] {selector}")) > 0)
}

pub fn calendar_on_page(tab: BrowserTab) -> BoundingBox {
  calendar = tab.bounding_box("Calendar")
  BoundingBox { ..calendar, y: (calendar.y - tab.bounding_box(css(".page")).y).round() }
}
