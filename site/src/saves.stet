// What the browser keeps between visits: each month's sheet and kept messages, the player's own
// words, and the month that's open. almanac.stet decides what's written, apart from that month.
import storage
import ./old_saves
import ./rules/calendar { Month }
import ./rules/own_words { OwnWords }
import ./rules/sheet { Sheet }
import ./save_formats { Albums, Sheets }

// :unsent is the area that outlasts a crash. An old save stands in until its slot is first written.
live sheets = storage.slot("drafts", old_saves.sheets, area: :unsent)
live kept = storage.slot("kept", Albums {}, area: :unsent)
live words = storage.slot("words", "", area: :unsent)
live bookmark = storage.slot("month", old_saves.bookmark, area: :unsent)

// January begins with a greeting, to show how the game goes.
pub fn sheet_in(month: Month) -> Sheet {
  text = @sheets.value.by_month.get(month.name)
    else if month == :january { "HELLO-FRIEND" } else { "" }
  Sheet.decode(month, text) else Sheet(month)
}

pub live full_sheets = Month.all.map(month => sheet_in(month)).filter(sheet => sheet.is_full())

pub fn set_sheet(sheet: Sheet) {
  @sheets.change(it => it.by_month[sheet.month.name] = sheet.encode())
}

pub fn kept_texts(month: Month) -> List<Text> { @kept.value.by_month.get(month.name) else [] }

pub fn set_kept_texts(texts_of: fn(Month) -> List<Text>) {
  by_month = Map.of(Month.all, month => (Text(month.name), texts_of(month)))
  if by_month != @kept.value.by_month { @kept.set(Albums { by_month }) }
}

pub live own_words = OwnWords.decode(@words.value) else OwnWords()

pub fn set_own_words(own: OwnWords) { @words.set(own.encode()) }

pub fn last_opened() -> Month { Month.from_name(@bookmark.value) else :january }

pub fn note_opened(month: Month) { @bookmark.set(month.name) }

// A tab that was asleep may not have heard what another has saved, so it looks before it writes.
pub fn read_kept_again() { @kept.read_again() }

pub fn latest_own_words() -> OwnWords {
  @words.read_again()
  @own_words
}

// What a crash took from :unsent comes back a moment after the page opens, but not to a slot that
// has been saved by then. Stet doesn't say when that's over, and only answers a call about files
// afterward, so this asks for one that's never stored. test/crash.mjs checks that order.
pub fn wait_for_recovery() { _ = await Storage.get_file("none") }
