// Writes and reads the browser's storage, as another tab or an earlier release would. The formats
// are spelled out here, and not taken from the page, so that a change to them fails a test.
import test_tabs { BrowserTab, TabStorageArea }

fn quoted(text: Str) -> Text { "\"{text}\"" }

fn by_month(entries: [Text]) -> Text { `{"by_month":{` + entries.join(",") + "}}" }

// Each pair is a month's name and its sheet.
pub fn sheets_json(sheets: [(Str, Str)]) -> Text {
  by_month(sheets.map(((month, sheet)) => "{quoted(month)}:{quoted(sheet.replace(" ", "-"))}"))
}

pub fn kept_entry(month: Str, messages: [Text]) -> Text {
  "{quoted(month)}:[{messages.map(message => quoted(message.replace(" ", "-"))).join(",")}]"
}

// This replaces the sheets of all twelve months.
pub fn store_sheets(tab: BrowserTab, sheets: [(Str, Str)], area: TabStorageArea = :unsent) {
  tab.store(area, "drafts", sheets_json(sheets))
}

pub fn forget_sheets(tab: BrowserTab) { tab.store(:unsent, "drafts", none) }

pub fn stored_sheets(tab: BrowserTab) -> Text? { tab.stored(:unsent, "drafts") }

pub fn store_best(tab: BrowserTab, month: Str, sheet: Str, area: TabStorageArea = :unsent) {
  tab.store(area, "bests", sheets_json([(month, sheet)]))
}

pub fn store_open_month(tab: BrowserTab, month: Str, area: TabStorageArea = :unsent) {
  tab.store(area, "month", quoted(month))
}

pub fn store_kept(tab: BrowserTab, month: Str, messages: [Text], is_heard: Bool = true) {
  tab.store(:unsent, "kept", by_month([kept_entry(month, messages)]), is_heard: is_heard)
}

pub fn stored_kept(tab: BrowserTab) -> Text? { tab.stored(:unsent, "kept") }

pub fn store_words(tab: BrowserTab, words: [Text], is_heard: Bool = true) {
  tab.store(:unsent, "words", quoted(words.join("-")), is_heard: is_heard)
}

pub fn all_stored(tab: BrowserTab) -> List<(Text, Text?)> {
  tab.stored_keys(:unsent).map(key => (key, tab.stored(:unsent, key)))
}

// A browser that's killed can lose its last minute of writes. Those to :local are gone for good,
// and those to :unsent come back a moment after the page opens. This is the page once they have.
// test/crash.mjs tests the moment before.
pub fn crash_and_recover(tab: BrowserTab) {
  for key in tab.stored_keys(:local) { tab.store(:local, key, none, is_heard: false) }
  tab.reload()
}
