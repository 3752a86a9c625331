// A word that the writer could put down next. leads.stet chooses which to suggest.
import ./dictionary { Dictionary }
import ./pen { Pen }
import ./sheet { Letter, Sheet, blank }
import ./verdict { judge }

// The word covers the first blank day, and may begin with letters that are already there.
pub data Idea { first_day: Int, word: List<u8> }

pub fn Idea.last_day(self) -> Int { @first_day + @word.size - 1 }

// The letters are inside the month, and agree with every letter that's already on their days.
pub spec fn lies_on(sheet: Sheet, first_day: Int, letters: [u8]) -> Bool {
  first_day >= 1
    and first_day + letters.size - 1 <= sheet.month.days
    and every i, letter in letters {
      sheet.cells[first_day - 1 + i] == blank or sheet.cells[first_day - 1 + i] == letter
    }
}

pub spec fn Idea.could_come_next(self, sheet: Sheet) -> Bool {
  lies_on(sheet, @first_day, @word)
    and sheet.first_blank_day() is some(day)
    and @first_day <= day < @first_day + @word.size
}

pub fn Idea.written_on(self, take sheet: Sheet) -> Sheet {
  claim result.month == (old sheet).month
  claim every letter in @word { letter != blank }
  claim if lies_on(old sheet, @first_day, @word) {
    every day in 1..=result.month.days {
      result.at(day)
        == if @first_day <= day < @first_day + @word.size {
          @word[day - @first_day]
        } else {
          (old sheet).at(day)
        }
    }
  }

  var pen = Pen(@first_day)
  if @first_day > 1 { pen.strike(:space, edit sheet) }
  for index, letter in @word {
    invariant if lies_on(old sheet, @first_day, @word) {
      pen.day == @first_day + index and every day in 1..=sheet.month.days {
        sheet.at(day)
          == if @first_day <= day < pen.day { @word[day - @first_day] } else { (old sheet).at(day) }
      }
    }

    pen.strike(:letter(Letter(letter)), edit sheet)
  }

  pen.strike(:space, edit sheet)
  sheet
}

// Gives her words on the idea's days, and an ellipsis after one that she hasn't finished.
pub fn Idea.as_traveler_reads(self, sheet: Sheet, dictionary: Dictionary) -> Text {
  var preview = @written_on(sheet)
  for day in @last_day() + 1..=sheet.month.days { preview.set(day, blank) }
  reading = judge(preview, dictionary).traveler
  var words =
    reading.words().filter(word => word.days.any(day => day >= @first_day)).map(word => word.text)
  if not reading.leftover().days.is_empty() { words.push("{reading.leftover().text}…") }
  words.join(" ")
}
