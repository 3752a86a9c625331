import ./samples { sheet_of }

// In `keys`, < is Backspace and > is Delete. This gives the sheet and the pen's day.
fn after(start: Str, take pen: Pen, keys: Str) -> (Text, Int) {
  var sheet = sheet_of(:february, start)
  for character in keys.chars {
    keystroke: Keystroke = match character {
      '<' => :backspace
      '>' => :delete
      else => Keystroke.of(character) else continue
    }

    pen.strike(keystroke, edit sheet)
  }

  (sheet.encode(), pen.day)
}

expect after("", Pen(1), "Hi, you 2!") == ("HI-YOU-", 6)
expect after("HEAT", Pen(2), "O") == ("HOAT", 3)
expect after("", Pen(4, direction: :down), "ABC<D") == ("___A______B______D", 25)

test "Backspace takes back what was just typed, and spares a letter that's planned ahead" {
  expect after("___R", Pen(1), "HEA<") == ("HE_R", 3)
  expect after("", Pen(1), "HI <") == ("HI", 3)
  expect after("", Pen(1), "HI YO<<<<<<") == ("", 1)
}

test "a pen that's put on a letter rubs out that one, and the rest keep their days" {
  expect after("HEART", Pen(3), "<") == ("HE_RT", 3)
  expect after("HEART", Pen(3), "<<") == ("H__RT", 2)
  expect after("HEART", Pen(3), ">>") == ("HE_RT", 3)
}

test "letters past the end of the month are dropped" {
  gap = "_".repeat(26)
  expect after("", Pen(27), "ABC D>") == ("{gap}AB", 29)
  expect after("", Pen(27), "ABCD<") == ("{gap}A", 28)
}

test "the arrows stay in the month, and bring back a pen that has run off its end" {
  var pen = Pen(3)
  pen.move_by(-7, :february)
  expect pen.day == 3
  pen.move_by(7, :february)
  expect pen.day == 10

  pen = Pen(32, direction: :down)
  pen.move_by(-7, :february)
  expect pen == Pen(25)
}

test "Backspace and Delete take a word's space along with its first letter" {
  expect after("ME-AT", Pen(3), ">") == ("ME_T", 3)
  expect after("ME-AT", Pen(3), "<") == ("ME_T", 3)
  expect after("", Pen(1), "ME A<") == ("ME", 3)
}

test "Backspace after a Space takes back the space, and not the letter under the pen" {
  expect after("MEAT", Pen(3), " ") == ("ME-AT", 3)
  expect after("MEAT", Pen(3), " <") == ("MEAT", 3)
}

test "a letter keeps the space before its day, unless the writer types straight through it" {
  expect after("ME-", Pen(3), "AT") == ("ME-AT", 5)
  expect after("ME-AT", Pen(3), "I") == ("ME-IT", 4)
  expect after("ME-AT", Pen(1), "BOAT") == ("BOAT", 5)
  expect after("HIS-ANSWERS-", Pen(4, direction: :down), "OI") == ("HIS-ONSWERS-I", 18)
}

test "every letter key writes its capital, and its neighbors in ASCII write nothing" {
  alphabet = "ABCDEFGHIJKLMNOPQRSTUVWXYZ"
  expect after("", Pen(1), alphabet) == (alphabet, 27)
  expect after("", Pen(1), alphabet.lower_ascii()) == (alphabet, 27)
  expect after("", Pen(1), "@[`\{_-ß") == ("", 1)
  expect after("", Pen(1), "é") == ("E", 2)
}

test "a key types its one letter, with or without an accent, and no other key types any" {
  expect ["e", "E", "é", "e\u{301}"].all(key => Keystroke.of_letter_key(key) == :letter('E'))
  for key in ["", " ", "7", "ß", "Ж", "\u{301}", "F1", "Dead", "Enter", "éé"] {
    expect Keystroke.of_letter_key(key) is none
  }
}

test "in all of Unicode, a paste writes or refuses each letter, and writes nothing else" {
  for code in 0..0x110000 {
    character = Char.of(u32(code)) else continue
    written = keystrokes_for("{character}") catch other {
      expect other.letter == character and unicode.is_letter(character) and code > 127
      continue
    }

    expect (written is [:letter(_)]) == unicode.is_letter(character)
  }
}
