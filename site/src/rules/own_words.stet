// The player's own words, which count as listed beside the game's.
import unicode
import ./dictionary { Dictionary }
import ./sheet { Sheet }
import ./verdict { Verdict, judge }

pub const fewest_letters = 2
pub const most_letters = 12
pub const most_words = 20

pub type Refusal = empty | not_letters | too_short | too_long | built_in | already_mine | full

spec fn is_well_spelled(word: [u8]) -> Bool {
  2 <= word.size <= 12 and every letter in word { 'A' <= letter <= 'Z' }
}

pub type OwnWords { pub readonly list: List<List<u8>> }
  claim @list.size <= 20 and every word in @list { is_well_spelled(word) }
  // They're in alphabetical order, and none is there twice.
  claim every later in 0..@list.size {
    every earlier in 0..later { @list[earlier] < @list[later] }
  }

pub fn OwnWords.new() -> OwnWords {
  claim result.list.is_empty()

  OwnWords { list: [] }
}

// Returns the reason if the word is refused.
pub fn OwnWords.add(edit self, typed: Str, built_in: Dictionary) -> Refusal? {
  spec capitals = unicode.trim(typed).bytes.upper_ascii()
  claim (result is none)
    == (is_well_spelled(capitals)
      and not built_in.has(capitals)
      and not old @list.has(capitals)
      and old @list.size < 20)
  claim if result is none {
    every other: List<u8> {
      @list.has(other) == (other == capitals or old @list.has(other))
    }
  }

  // A word that's refused changes nothing.
  claim if result is not none { identical(self, old self) }

  word = unicode.trim(typed).bytes.upper_ascii()
  if word.is_empty() { return :empty }
  if not word.all(letter => letter is 'A'..='Z') { return :not_letters }
  if word.size < fewest_letters { return :too_short }
  if word.size > most_letters { return :too_long }
  if built_in.has(word) { return :built_in }
  if @list.has(word) { return :already_mine }
  if @list.size == most_words { return :full }
  @list.insert(@list.find_where(other => word < other) else @list.size, word)
  none
}

pub fn OwnWords.remove(edit self, word: [u8]) {
  claim every other: List<u8> { @list.has(other) == (other != word and old @list.has(other)) }

  if @list.find_where(other => other == word) is some(index) { _ = @list.remove(index) }
}

pub fn OwnWords.added_to(self, take dictionary: Dictionary) -> Dictionary {
  // Only these very spellings are added, as everyday words, and the game's words are as they were.
  claim every word: List<u8> {
    result.familiarity(word)
      == if @list.has(word) and not (old dictionary).has(word) {
        some(:everyday)
      } else {
        (old dictionary).familiarity(word)
      }
  }

  for word in @list { dictionary.add(word.utf8_lossy(), :everyday) }
  dictionary
}

// Adding words to the game's whole list copies it, which is too slow to do for each kept message.
pub fn OwnWords.verdict_on(self, sheet: Sheet, built_in: Dictionary) -> Verdict {
  if @list.is_empty() { return judge(sheet, built_in) }
  texts = [sheet.text_for(:writer), sheet.text_for(:traveler), sheet.monday_text()]
  judge(sheet, @added_to(built_in.excerpt(texts)))
}

// Returns those that one of the readers reads, or that the Mondays spell.
pub fn OwnWords.used_by(self, sheet: Sheet, verdict: Verdict) -> OwnWords {
  words_read = verdict.writer.words() + verdict.traveler.words()
  OwnWords {
    list: @list.filter(word => {
      word == sheet.monday_text() or words_read.any(other => other.text.bytes == word)
    }),
  }
}

// This is how the words are saved and sent, as in "BLAKE-DARA".
pub fn OwnWords.encode(self) -> Text { @list.map(word => word.utf8_lossy()).join("-") }

// A word that the game has listed since it was saved or sent is still taken.
pub fn OwnWords.decode(text: Str) -> OwnWords? {
  var own = OwnWords()
  if text.is_empty() { return own }
  for word in text.split('-') {
    if own.add(word, Dictionary()) is not none { return none }
  }

  own
}
