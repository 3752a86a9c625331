// What one reader makes of a sheet.
import ./calendar { Reader }
import ./dictionary { Dictionary }
import ./division { Taste, divide, includes, is_division, words_cover_only_letters }
import ./sheet { Sheet, blank }

pub type Reading {
  pub readonly text: List<u8>,
  // These are the days that the letters of the text were written on.
  pub readonly days: List<Int>,
  pub readonly cuts: List<Int>,
}
  claim @days.size == @text.size and @cuts.size > 0
  claim every i, cut in @cuts { 0 <= cut <= @text.size and (i == 0 or @cuts[i - 1] < cut) }
  // Each day's letter is one character, so a piece of the text can be shown just as it is.
  claim every letter in @text { letter < 128 }

pub data Word { text: Text, days: List<Int> }

pub spec fn divides_completely(text: [u8], dictionary: Dictionary) -> Bool {
  any cuts: List<Int> {
    is_division(cuts, text, dictionary) and cuts[cuts.size - 1] == text.size
  }
}

pub fn Reading.new(sheet: Sheet, reader: Reader, dictionary: Dictionary, taste: Taste) -> Reading {
  spec text = sheet.text_for(reader)
  spec days = sheet.month.days_seen_by(reader)
  claim result.text == text and result.days == days

  // Each letter is shown on the day that it was written on.
  claim every i in 0..result.text.size {
    sheet.month.has_day(result.days[i]) and result.text[i] == sheet.at(result.days[i])
  }

  claim is_division(result.cuts, text, dictionary)
  claim result.is_whole() == divides_completely(text, dictionary)

  // The marked day is where the last of its words ends, and no division has a later one.
  spec covered = result.cuts[result.cuts.size - 1]
  claim result.farthest_day() == if covered == 0 { none } else { days.get(covered - 1) }
  claim every cuts: List<Int> {
    if is_division(cuts, text, dictionary) { cuts[cuts.size - 1] <= covered }
  }

  // Nobody is shown a word that isn't listed, or a letter of one on a day that doesn't hold it.
  claim every word in result.words() {
    dictionary.has(word.text)
      and word.days.size == word.text.size
      and every i, day in word.days { sheet.month.has_day(day) and sheet.at(day) == word.text[i] }
  }

  // Whole words never reach past a blank day.
  claim every i in 0..covered { result.text[i] != blank }

  letters = sheet.text_for(reader)
  cuts = divide(letters, dictionary, taste)
  proof words_cover_only_letters(cuts, cuts.size - 1, letters, dictionary)
  Reading { text: letters, days: sheet.month.days_seen_by(reader), cuts }
}

// Counts the letters that whole words cover.
pub fn Reading.reach(self) -> Int { @cuts[@cuts.size - 1] }

pub fn Reading.is_whole(self) -> Bool { @reach() == @text.size }

pub fn Reading.farthest_day(self) -> Int? { @days.get(@reach() - 1) }

pub fn Reading.words(self) -> List<Word> {
  // The words are the pieces of the division, in order, each with the days that it was cut from.
  claim result.size == @cuts.size - 1
  claim every i, word in result {
    word.text.bytes == @text[@cuts[i]..@cuts[i + 1]] and word.days == @days[@cuts[i]..@cuts[i + 1]]
  }

  List.filled_by(@cuts.size - 1, index => @word(@cuts[index], @cuts[index + 1]))
}

pub fn Reading.has_word(self, letters: [u8]) -> Bool {
  claim result == includes(@cuts, @text, letters)

  @words().any(word => word.text.bytes == letters)
}

// These are the letters after the last whole word, up to the first blank day.
pub fn Reading.leftover(self) -> Word {
  spec end = @reach() + result.days.size
  claim result.text.bytes == @text[@reach()..end] and result.days == @days[@reach()..end]
  claim not result.text.bytes.has(blank) and (end == @text.size or @text[end] == blank)

  @word(@reach(), @reach() + (@text[@reach()..].find(blank) else (@text.size - @reach())))
}

fn Reading.word(self, from: Int, to: Int) -> Word {
  Word { text: @text[from..to].utf8_lossy(), days: @days[from..to] }
}
