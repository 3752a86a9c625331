// Where the next letter goes, and what each key does to the sheet.
import unicode
import ./calendar { Month }
import ./sheet { Letter, Sheet, blank }

// Writing `down` goes from one week to the next, which is how to plan the Monday word.
pub table Direction | stride: Int {
  across            | 1
  down              | 7
}

pub type Keystroke = letter(Letter) | space | backspace | delete

pub fn Keystroke.of(character: Char) -> Keystroke? {
  // Whatever kind of gap a pasted text has between its words, it's a space here.
  claim (result == :space) == character.is_space()

  if character.is_space() { return :space }

  // This splits an accented letter into the plain one and its marks.
  var parts = List<Int>()
  unicode.push_nfd_codes(edit parts, character)
  match parts[0] {
    'A'..='Z' => :letter(Letter(parts[0]))
    'a'..='z' => :letter(Letter(parts[0] - 32))
    else => none
  }
}

// Gives the letter that a key types, if any. Its accent may be a mark of its own.
pub fn Keystroke.of_letter_key(key: Str) -> Keystroke? {
  // This is a key's name, such as Enter or F1.
  if key.size > 1 and key.is_ascii() { return none }
  [letter] = key.chars.list().filter(character => unicode.is_letter(character)) else return none
  Keystroke.of(letter)
}

// A letter that isn't one from A to Z, even without its accents.
pub data OtherLetter { letter: Char }

// Leaves out whatever is neither a letter nor a space.
pub fn keystrokes_for(text: Str) -> List<Keystroke> {
  spec characters = text.chars.list()
  claim fails == any c in characters { unicode.is_letter(c) and Keystroke.of(c) is none }
  claim if succeeds { result == characters.filter_map(c => Keystroke.of(c)) }

  var keystrokes = List<Keystroke>()
  for character in text.chars {
    if Keystroke.of(character) is some(keystroke) {
      keystrokes.push(keystroke)
    } else if unicode.is_letter(character) {
      fail OtherLetter { letter: character }
    }
  }

  keystrokes
}

pub type Pen {
  // This is past the end of the month once the last day has been written.
  pub readonly day: Int,
  pub readonly direction: Direction,
  previous: Keystroke? = none,
}

pub fn Pen.new(day: Int, direction: Direction = :across) -> Pen { Pen { day, direction } }

pub fn Pen.at_first_blank(sheet: Sheet) -> Pen {
  Pen(sheet.first_blank_day() else (sheet.month.days + 1))
}

pub fn Pen.move_by(edit self, days: Int, month: Month) {
  target = if month.has_day(@day) { @day + days } else { @last_written_day() }
  if month.has_day(target) { self = Pen(target) }
}

fn Pen.last_written_day(self) -> Int { @day - @direction.stride }

// The next letter would carry on from one that was just typed on the day before.
fn Pen.is_running_on(self) -> Bool { @direction == :across and @previous is some(:letter(_)) }

pub fn Pen.strike(edit self, keystroke: Keystroke, edit sheet: Sheet) {
  claim sheet.month == old sheet.month

  // A letter goes on the pen's day, and every other day stays as it was.
  claim if keystroke is :letter(letter) {
    every day in 1..=sheet.month.days {
      sheet.at(day) == if day == old @day { letter } else { (old sheet).at(day) }
    }
  }

  claim if keystroke is :space { sheet.cells == old sheet.cells }

  // Space marks the pen's day, and a letter there only removes the mark by typing through it.
  claim if sheet.month.has_day(old @day) {
    match keystroke {
      :space => sheet.has_space_before(old @day)
      :letter(_) => sheet.has_space_before(old @day)
        == ((old sheet).has_space_before(old @day) and not (old self).is_running_on())
      else => true
    }
  }

  // No key touches a space on a day that the pen wasn't on, and hasn't gone back to.
  claim every day in 1..=sheet.month.days {
    day == old @day
      or (keystroke is :backspace and day == @day)
      or sheet.has_space_before(day) == (old sheet).has_space_before(day)
  }

  // Backspace and Delete change one day at most. It's where the pen ends up, and it's left blank.
  claim if keystroke is :backspace | :delete {
    every day in 1..=sheet.month.days {
      sheet.at(day) == (old sheet).at(day) or (day == @day and sheet.at(day) == blank)
    }
  }

  // Delete always clears the pen's day, and Backspace clears any day that it goes back to.
  claim if sheet.month.has_day(@day)
      and (keystroke is :delete or (keystroke is :backspace and @day != old @day)) {
    sheet.at(@day) == blank
  }

  // The pen only moves on after a letter, or back for a Backspace, and then by one place.
  claim @direction == old @direction and match keystroke {
    :letter(_) => @day
      == old @day + if sheet.month.has_day(old @day) { @direction.stride } else { 0 }
    :backspace => @day == old @day or @day == old @day - @direction.stride
    :space | :delete => @day == old @day
  }

  is_on_sheet = sheet.month.has_day(@day)
  match keystroke {
    :letter(letter) if is_on_sheet => {
      sheet.set(@day, letter, follows_space: sheet.has_space_before(@day) and not @is_running_on())
      @day += @direction.stride
    }
    :space if is_on_sheet => sheet.set(@day, sheet.at(@day), follows_space: true)
    :delete if is_on_sheet => sheet.set(@day, blank)
    :backspace => @rub_out(edit sheet)
    else => {}
  }

  @previous = keystroke
}

// A pen that was put on a letter rubs that out. Otherwise it takes back the one before it, so that
// a letter that was planned farther on is left alone.
fn Pen.rub_out(edit self, edit sheet: Sheet) {
  is_on_sheet = sheet.month.has_day(@day)
  if is_on_sheet and @previous == :space {
    sheet.set(@day, sheet.at(@day))
  } else if is_on_sheet and @previous is none and sheet.at(@day) != blank {
    sheet.set(@day, blank)
  } else if sheet.month.has_day(@last_written_day()) {
    @day = @last_written_day()
    sheet.set(@day, blank)
  }
}
