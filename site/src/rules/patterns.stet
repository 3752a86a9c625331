// Looks words up as for a crossword, by a pattern such as "DAR_", where a blank is any letter.
import ./dictionary { Dictionary }
import ./division { is_division }
import ./reading { divides_completely }
import ./sheet { blank }

part proofs/patterns

pub fn fits_pattern(letters: [u8], pattern: [u8]) -> Bool {
  claim result
    == (letters.size == pattern.size
      and every i in 0..pattern.size { pattern[i] == blank or pattern[i] == letters[i] })

  if letters.size != pattern.size { return false }
  for index, cell in pattern {
    if cell != blank and cell != letters[index] { return false }
  }

  true
}

// These are the words of one length. Each slot lists those that have one letter in one place.
type Drawer { words: List<List<u8>> = [], slots: List<List<Int>> }
  claim every number, word in @words { is_listed(word, number, word.size, @slots) }

fn slot(place: Int, letter: u8) -> Int { place * 26 + Int(letter - 'A') }

fn Drawer.add(edit self, word: [u8]) {
  claim @words.has(word) and every other in old @words { @words.has(other) }

  for place, letter in word {
    invariant is_listed(word, @words.size, place, @slots)

    @slots[slot(place, letter)].push(@words.size)
  }

  @words.push(word)
}

pub type PatternIndex { by_length: List<Drawer> }

pub fn PatternIndex.new(dictionary: Dictionary) -> PatternIndex {
  claim result.covers(dictionary)

  var by_length = List<Drawer>()
  for word, _ in dictionary.entries {
    spec before = by_length
    while by_length.size <= word.size {
      invariant by_length.size >= before.size
        and every size in 0..before.size { by_length[size] == before[size] }

      by_length.push(Drawer { slots: List.filled(26 * by_length.size, List<Int>()) })
    }

    by_length[word.size].add(word)
  }

  PatternIndex { by_length }
}

pub fn PatternIndex.has_match(self, pattern: [u8]) -> Bool {
  claim every word: List<u8> {
    if is_filed(word, @by_length) and fits_pattern(word, pattern) { result }
  }

  drawer = @by_length.get(pattern.size) else return false

  // Only the words that have the pattern's rarest letter are looked at.
  var rarest: Int? = none
  for place, cell in pattern {
    invariant if rarest is some(best) {
      any at in 0..place { pattern[at] != blank and best == slot(at, pattern[at]) }
    }

    if cell == blank { continue }
    if rarest is some(best) and drawer.slots[best].size <= drawer.slots[slot(place, cell)].size {
      continue
    }

    rarest = slot(place, cell)
  }

  chosen = rarest else return not drawer.words.is_empty()
  drawer.slots[chosen].any(number => fits_pattern(drawer.words[number], pattern))
}

// Says for each place in a pattern, and for its end, whether the rest could be made into words.
pub fn PatternIndex.cuts_in(self, pattern: [u8]) -> List<Bool> {
  claim result.size == pattern.size + 1 and misses_no_cut(result, 0, pattern, @by_length)

  var can_cut = List.filled(pattern.size + 1, false)
  can_cut[pattern.size] = true
  for start in reverse 0..pattern.size { can_cut[start] = @begins_a_word(start, pattern, can_cut) }

  can_cut
}

fn PatternIndex.begins_a_word(self, start: Int, pattern: [u8], can_cut: [Bool]) -> Bool {
  proved require 0 <= start and can_cut.size == pattern.size + 1
  claim result or begins_no_word(start, pattern.size + 1, can_cut, pattern, @by_length)

  for end in start + 1..=pattern.size {
    if can_cut[end] and @has_match(pattern[start..end]) { return true }
  }

  false
}

pub fn could_be_words(pattern: [u8], index: PatternIndex, dictionary: Dictionary) -> Bool {
  proved require index.covers(dictionary)
  claim every text: List<u8> {
    if fits_pattern(text, pattern) and divides_completely(text, dictionary) { result }
  }

  can_cut = index.cuts_in(pattern)
  prove every text: List<u8> {
    if fits_pattern(text, pattern) and divides_completely(text, dictionary) { can_cut[0] }
  } by {
    if fits_pattern(text, pattern) {
      first_cut_is_allowed(text, pattern, can_cut, index, dictionary)
    }
  }

  can_cut[0]
}
