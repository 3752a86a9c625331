// What the browser keeps between visits: each month's sheet as it was left, and its best.
import json { Json }
import storage
import ./rules/calendar { Month }
import ./rules/sheet { Sheet }
import ./rules/verdict { Stamp, judge }
import ./lexicon

// This maps a month's name to an encoded sheet.
data Sheets { by_month: Map<Text, Text> = Map() }
Sheets is Json

// The first release saved in :local. What it left there stands in until each slot's next save.
live old_drafts = storage.slot("drafts", Sheets {})
live old_bests = storage.slot("bests", Sheets {})
live old_bookmark = storage.slot("month", "")

live drafts = storage.slot("drafts", @old_drafts.value, area: :unsent)
live bests = storage.slot("bests", @old_bests.value, area: :unsent)
live bookmark = storage.slot("month", @old_bookmark.value, area: :unsent)

// The stamps are worked out from the best sheets, so the two can't disagree.
live stamps_by_month = Month.all.map(month => {
  sheet = best(month) else return List<Stamp>()
  judge(sheet, lexicon.dictionary).stamps()
})

pub live stamp_count = @stamps_by_month.sum(stamps => stamps.size)

pub fn stamps(month: Month) -> List<Stamp> { @stamps_by_month[Int(month)] }

pub fn best(month: Month) -> Sheet? {
  Sheet.decode(month, try @bests.value.by_month.get(month.name))
}

// January begins with a greeting, to show how the game goes.
pub fn draft(month: Month) -> Sheet {
  text = @drafts.value.by_month.get(month.name)
    else if month == :january { "HELLO-FRIEND" } else { "" }
  Sheet.decode(month, text) else Sheet(month)
}

// A month's best is the sheet with the most stamps, and of those with as many, the latest.
pub fn save(sheet: Sheet, earned: [Stamp]) {
  @drafts.change(it => it.by_month[sheet.month.name] = sheet.encode())
  if not earned.is_empty() and earned.size >= stamps(sheet.month).size {
    @bests.change(it => it.by_month[sheet.month.name] = sheet.encode())
  }
}

pub fn last_opened() -> Month { Month.from_name(@bookmark.value) else :january }

pub fn note_opened(month: Month) { @bookmark.set(month.name) }
