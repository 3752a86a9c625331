// Where her word could go. Unless a Monday's letter splits it, the writer has written it out.
import ./calendar { Month }
import ./puzzles { wanted_word }
import ./sheet { Sheet }

part proofs/hiding

pub data HidingPlace {
  // These are the days of her word's letters, which leave out the Monday.
  days: List<Int>,
  monday: Int,
  // This is the sheet with those letters on it.
  sheet: Sheet,
}

// Returns the earliest first.
pub fn hiding_places(sheet: Sheet) -> List<HidingPlace> {
  claim if can_hide(sheet) { not result.is_empty() }

  var places = List<HidingPlace>()
  for monday in 1..=sheet.month.days {
    invariant places.size > 0 or every earlier in 1..monday { cannot_split(sheet, earlier, 32) }

    if not sheet.month.is_monday(monday) { continue }
    for first in monday + 1 - wanted_word(sheet.month).size..monday {
      invariant places.size > 0
        or (cannot_split(sheet, monday, first)
          and every earlier in 1..monday { cannot_split(sheet, earlier, 32) })

      if place_at(first, monday, sheet) is some(place) { places.push(place) }
    }
  }

  places
}

fn place_at(first: Int, monday: Int, sheet: Sheet) -> HidingPlace? {
  claim if result is none {
    every finish: Sheet { not hides(finish, sheet, first, monday) }
  }

  wanted = wanted_word(sheet.month)
  days = List.filled_by(wanted.size, at => first + at + if first + at < monday { 0 } else { 1 })
  prove every finish: Sheet {
    if hides(finish, sheet, first, monday) { finish.holds(wanted, days) }
  }

  hidden = try sheet.with_letters(wanted, days)
  prove every finish: Sheet {
    if hides(finish, sheet, first, monday) { not hidden.spells_out(wanted) }
  } by {
    if hides(finish, sheet, first, monday) { stays_written_out(hidden, finish) }
  }

  if hidden.spells_out(wanted) { none } else { HidingPlace { days, monday, sheet: hidden } }
}
