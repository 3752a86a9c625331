// The player's own words, which count as listed beside the game's.
import unicode
import ./dictionary { Dictionary }
import ./division { includes, is_division }
import ./sheet { Sheet }
import ./verdict { Stamp, Verdict, judge }

part proofs/own_words

pub const fewest_letters = 2
pub const most_letters = 12
pub const most_words = 20

pub type Refusal = empty | not_letters | too_short | too_long | built_in | already_mine | full

spec fn is_well_spelled(word: [u8]) -> Bool {
  2 <= word.size <= 12 and every letter in word { 'A' <= letter <= 'Z' }
}

pub type OwnWords { pub readonly list: List<List<u8>> }
  claim @list.size <= 20 and every word in @list { is_well_spelled(word) }
  // They're in alphabetical order, and none is there twice.
  claim every later in 0..@list.size {
    every earlier in 0..later { @list[earlier] < @list[later] }
  }

pub fn OwnWords.new() -> OwnWords {
  claim result.list.is_empty()

  OwnWords { list: [] }
}

// Returns the reason if the word is refused.
pub fn OwnWords.add(edit self, typed: Str, built_in: Dictionary) -> Refusal? {
  spec capitals = unicode.trim(typed).bytes.upper_ascii()
  claim (result is none)
    == (is_well_spelled(capitals)
      and not built_in.has(capitals)
      and not old @list.has(capitals)
      and old @list.size < 20)
  claim if result is none {
    every other: List<u8> {
      @list.has(other) == (other == capitals or old @list.has(other))
    }
  }

  // A word that's refused changes nothing.
  claim if result is not none { identical(self, old self) }

  word = unicode.trim(typed).bytes.upper_ascii()
  if word.is_empty() { return :empty }
  if not word.all(letter => letter is 'A'..='Z') { return :not_letters }
  if word.size < fewest_letters { return :too_short }
  if word.size > most_letters { return :too_long }
  if built_in.has(word) { return :built_in }
  if @list.has(word) { return :already_mine }
  if @list.size == most_words { return :full }
  @list.insert(@list.find_where(other => word < other) else @list.size, word)
  none
}

pub fn OwnWords.remove(edit self, word: [u8]) {
  claim every other: List<u8> { @list.has(other) == (other != word and old @list.has(other)) }

  if @list.find_where(other => other == word) is some(index) { _ = @list.remove(index) }
}

// Says whether `whole` has just the game's words and these.
pub spec fn OwnWords.join(self, built_in: Dictionary, whole: Dictionary) -> Bool {
  every word: List<u8> { whole.has(word) == (built_in.has(word) or @list.has(word)) }
}

pub fn OwnWords.added_to(self, take dictionary: Dictionary) -> Dictionary {
  claim @join(old dictionary, result)

  // Only these very spellings are added, as everyday words, and the game's words are as they were.
  claim every word: List<u8> {
    result.familiarity(word)
      == if @list.has(word) and not (old dictionary).has(word) {
        some(:everyday)
      } else {
        (old dictionary).familiarity(word)
      }
  }

  for word in @list { dictionary.add(word.utf8_lossy(), :everyday) }
  dictionary
}

// Judges a sheet with these words, and also returns those of them that it uses.
pub fn OwnWords.verdict_on(self, sheet: Sheet, built_in: Dictionary) -> (Verdict, OwnWords) {
  claim every word in result.1.list { @list.has(word) }

  // Its stamps are those that it earns with all of these words, and with just the ones that it
  // uses.
  claim every dictionary: Dictionary {
    if @join(built_in, dictionary) or result.1.join(built_in, dictionary) {
      earns_just(result.0, sheet, dictionary)
    }
  }

  if @list.is_empty() {
    plain = judge(sheet, built_in)
    proof stand_ins_earn_the_same(sheet, built_in, plain)
    return (plain, self)
  }

  // Adding words to the game's whole list copies it, which is too slow to do for each kept message.
  texts = [sheet.text_for(:writer), sheet.text_for(:traveler), sheet.monday_text()]
  short = @added_to(built_in.excerpt(texts))
  verdict = judge(sheet, short)
  used = OwnWords {
    list: @list.filter(word => {
      word == sheet.monday_text()
        or verdict.writer.has_word(word)
        or verdict.traveler.has_word(word)
    }),
  }

  prove every word: List<u8> {
    if @list.has(word) and is_used(word, sheet, verdict) { used.list.has(word) }
  }

  prove every word: List<u8> {
    if short.has(word) { built_in.has(word) or @list.has(word) }
  }

  prove every word: List<u8> {
    if used.list.has(word) { @list.has(word) }
  }

  prove every dictionary: Dictionary {
    if @join(built_in, dictionary) or used.join(built_in, dictionary) {
      can_stand_in(dictionary, short, sheet, verdict)
    }
  }

  proof stand_ins_earn_the_same(sheet, short, verdict)
  (verdict, used)
}

pub spec fn earns_just(verdict: Verdict, sheet: Sheet, dictionary: Dictionary) -> Bool {
  if judge(sheet, dictionary) returns other {
    every stamp: Stamp { verdict.earns(stamp) == other.earns(stamp) }
  }
}

// This is how the words are saved and sent, as in "BLAKE-DARA".
pub fn OwnWords.encode(self) -> Text { @list.map(word => word.utf8_lossy()).join("-") }

// A word that the game has listed since it was saved or sent is still taken.
pub fn OwnWords.decode(text: Str) -> OwnWords? {
  var own = OwnWords()
  if text.is_empty() { return own }
  for word in text.split('-') {
    if own.add(word, Dictionary()) is not none { return none }
  }

  own
}
