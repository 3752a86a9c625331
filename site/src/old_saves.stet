// What earlier releases saved. None of it is written any more.
import storage
import ./rules/calendar { Month }
import ./save_formats { Sheets }

// The first release saved in :local.
live first_sheets = storage.slot("drafts", Sheets {})
live first_bookmark = storage.slot("month", "")
live first_bests = storage.slot("bests", Sheets {})

pub live sheets = @first_sheets.value
pub live bookmark = @first_bookmark.value

// Before there were albums, each month kept one best sheet.
live bests = storage.slot("bests", @first_bests.value, area: :unsent)

pub fn best_text(month: Month) -> Text? { @bests.value.by_month.get(month.name) }
