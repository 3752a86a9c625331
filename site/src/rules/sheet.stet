// One month of the calendar, with what has been written on it.
import ./calendar { Month, Reader }

// A day that has no letter yet holds this, which is in no word.
pub const blank: u8 = '_'

pub const alphabet: [u8] = "ABCDEFGHIJKLMNOPQRSTUVWXYZ".bytes

pub type Letter = u8 where 'A' <= it <= 'Z'
pub type Cell = u8 where it == blank or 'A' <= it <= 'Z'

pub type Sheet {
  pub readonly month: Month,
  pub readonly cells: List<Cell>,
  // A space takes no day. It only notes that the writer meant a word to begin on this one.
  follows_space: List<Bool>,
}
  // Every day holds one letter or none, and there's never a letter beyond the month's end.
  claim @cells.size == @month.days and @follows_space.size == @month.days

pub fn Sheet.new(month: Month) -> Sheet {
  Sheet {
    month,
    cells: List.filled(month.days, blank),
    follows_space: List.filled(month.days, false),
  }
}

pub fn Sheet.at(self, day: Int) -> Cell {
  require @month.has_day(day)

  @cells[day - 1]
}

pub fn Sheet.set(edit self, day: Int, cell: Cell, follows_space: Bool = false) {
  require @month.has_day(day)
  claim @month == old @month and @at(day) == cell

  // Writing on one day never moves another day's letter on or off a Monday.
  claim every other in 1..=@month.days { other == day or @at(other) == (old self).at(other) }
  claim every other in 1..=@month.days {
    @has_space_before(other)
      == if other == day { follows_space } else { (old self).has_space_before(other) }
  }

  @cells[day - 1] = cell
  @follows_space[day - 1] = follows_space
}

pub spec fn Sheet.holds(self, letters: [u8], days: [Int]) -> Bool {
  letters.size == days.size
    and every i, day in days { @month.has_day(day) and @at(day) == letters[i] }
}

// Writes each letter on its day. Returns none if a day isn't in the month, or holds another letter.
pub fn Sheet.with_letters(self, letters: [u8], days: [Int]) -> Sheet? {
  require letters.size == days.size

  // A sheet that has both its letters and these is never ruled out.
  claim every other: Sheet {
    if other.keeps_letters_of(self) and other.holds(letters, days) {
      result is some(sheet) and other.keeps_letters_of(sheet)
    }
  }

  var sheet = self
  for index, day in days {
    if not @month.has_day(day) { return none }
    if sheet.at(day) != blank and sheet.at(day) != letters[index] { return none }
    sheet.cells[day - 1] = Letter(letters[index])
  }

  sheet
}

// Says whether this is the earlier sheet, perhaps with some of its blank days filled.
pub fn Sheet.keeps_letters_of(self, earlier: Sheet) -> Bool {
  claim result
    == (@month == earlier.month
      and every day in 1..=@month.days { earlier.at(day) == blank or @at(day) == earlier.at(day) })

  @month == earlier.month
    and @month.all_days().all(day => earlier.at(day) == blank or @at(day) == earlier.at(day))
}

pub fn Sheet.is_empty(self) -> Bool { @cells.all(cell => cell == blank) }

pub fn Sheet.is_full(self) -> Bool { @first_blank_day() is none }

pub fn Sheet.spells_out(self, word: [u8]) -> Bool {
  letters: [u8] = @cells
  letters.contains(word)
}

pub fn Sheet.first_blank_day(self) -> Int? { @cells.find(blank).map(index => index + 1) }

pub fn Sheet.has_space_before(self, day: Int) -> Bool {
  require @month.has_day(day)

  @follows_space[day - 1]
}

pub fn Sheet.without_spaces(self) -> Sheet {
  Sheet { ..self, follows_space: List.filled(@month.days, false) }
}

// Counts the letters that come before each space.
pub fn Sheet.spaces(self) -> List<Int> {
  claim every count: Int {
    result.has(count) == (0 <= count < @month.days and @has_space_before(count + 1))
  }

  @month.all_days().filter(day => @follows_space[day - 1]).map(day => day - 1)
}

// This is how a sheet is saved and sent, as in "HELLO-FRIEND__M". A hyphen stands for a space.
pub fn Sheet.encode(self) -> Text {
  var text = ""
  for index, cell in @cells {
    if @follows_space[index] { text.push('-') }
    text.push(cell)
  }

  while text.ends_with("_") { text.truncate(text.size - 1) }
  text
}

pub fn Sheet.decode(month: Month, text: Str) -> Sheet? {
  claim if result is some(sheet) { sheet.month == month }

  var sheet = Sheet(month), day = 1
  for byte in text.bytes {
    if day > month.days { return none }
    if byte == '-' {
      sheet.follows_space[day - 1] = true
    } else {
      sheet.cells[day - 1] = try Cell.of(byte)
      day += 1
    }
  }

  sheet
}

pub fn Sheet.text_for(self, reader: Reader) -> List<u8> {
  claim if reader == :writer { result == @cells }

  // The traveler's text is exactly the original with the Monday letters removed.
  claim if reader == :traveler {
    result
      == range_list(1, @cells.size + 1)
        .filter(day => (day - @month.first_monday) % 7 != 0)
        .map(day => @cells[day - 1])
  }

  @month.days_seen_by(reader).map(day => @at(day))
}

// The letters that the traveler skips.
pub fn Sheet.monday_text(self) -> List<u8> {
  claim result
    == range_list(1, @cells.size + 1)
      .filter(day => (day - @month.first_monday) % 7 == 0)
      .map(day => @cells[day - 1])

  @month.mondays().map(day => @at(day))
}

// Whatever the rule says, no letter is lost or doubled between the traveler and the Mondays.
pub proof fn every_letter_goes_one_way(sheet: Sheet) {
  claim sheet.text_for(:traveler).size + sheet.monday_text().size == sheet.month.days
}
