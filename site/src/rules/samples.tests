import ./calendar { Month }
import ./sheet { Sheet }

pub fn sheet_of(month: Month, text: Str) -> Sheet {
  Sheet.decode(month, text) else panic("{text} doesn't fit {month.title}")
}
