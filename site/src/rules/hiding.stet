// Where her word could go. Unless a Monday's letter splits it, the writer has written it out.
import ./requests { wanted_word }
import ./sheet { Sheet }

pub data HidingPlace {
  // These are the days of her word's letters, which leave out the Monday.
  days: List<Int>,
  monday: Int,
  // This is the sheet with those letters on it.
  sheet: Sheet,
}

// Returns the earliest first.
pub fn hiding_places(sheet: Sheet) -> List<HidingPlace> {
  wanted = wanted_word(sheet.month)
  var places = List<HidingPlace>()
  for monday in sheet.month.mondays() {
    for first in monday + 1 - wanted.size..monday {
      days = List.filled_by(wanted.size, at => first + at + if first + at < monday { 0 } else { 1 })
      hidden = sheet.with_letters(wanted, days) else continue
      if not hidden.spells_out(wanted) { places.push(HidingPlace { days, monday, sheet: hidden }) }
    }
  }

  places
}
