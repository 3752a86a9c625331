// The invariants and lemmas behind the claim that no way to make words of a pattern is missed.
part of patterns

// The word's number is in the slots for its first letters.
spec fn is_listed(word: [u8], number: Int, letters: Int, slots: [List<Int>]) -> Bool {
  letters <= word.size and every place in 0..letters {
    at = place * 26 + word[place] - 'A'
    0 <= at < slots.size and slots[at].has(number)
  }
}

spec fn is_filed(word: [u8], by_length: [Drawer]) -> Bool {
  word.size < by_length.size and by_length[word.size].words.has(word)
}

pub spec fn PatternIndex.covers(self, dictionary: Dictionary) -> Bool {
  every word, _ in dictionary.entries { is_filed(word, @by_length) }
}

// No word fits between the start and a cut before `tried`.
spec fn begins_no_word(
  start: Int,
  tried: Int,
  can_cut: [Bool],
  pattern: [u8],
  by_length: [Drawer],
) -> Bool {
  0 <= start
    and can_cut.size == pattern.size + 1
    and every end in start + 1..min(tried, can_cut.size) {
      every word: List<u8> {
        not (can_cut[end] and is_filed(word, by_length) and fits_pattern(word, pattern[start..end]))
      }
    }
}

// From `first` on, a place is a cut if a word fits between it and a later cut.
spec fn misses_no_cut(can_cut: [Bool], first: Int, pattern: [u8], by_length: [Drawer]) -> Bool {
  first >= 0
    and can_cut.size == pattern.size + 1
    and can_cut[pattern.size]
    and every start in first..pattern.size {
      can_cut[start] or begins_no_word(start, can_cut.size, can_cut, pattern, by_length)
    }
}

proof fn every_cut_is_allowed(
  cuts: [Int],
  at: Int,
  text: [u8],
  pattern: [u8],
  can_cut: [Bool],
  index: PatternIndex,
  dictionary: Dictionary,
) {
  require is_division(cuts, text, dictionary)
    and cuts[cuts.size - 1] == text.size
    and 0 <= at < cuts.size
  require fits_pattern(text, pattern) and index.covers(dictionary)
  require misses_no_cut(can_cut, 0, pattern, index.by_length)
  claim can_cut[cuts[at]]
  decreases cuts.size - at

  if at + 1 < cuts.size {
    every_cut_is_allowed(cuts, at + 1, text, pattern, can_cut, index, dictionary)
    prove is_filed(text[cuts[at]..cuts[at + 1]], index.by_length)
  }
}

proof fn first_cut_is_allowed(
  text: [u8],
  pattern: [u8],
  can_cut: [Bool],
  index: PatternIndex,
  dictionary: Dictionary,
) {
  require fits_pattern(text, pattern) and index.covers(dictionary)
  require misses_no_cut(can_cut, 0, pattern, index.by_length)
  claim if divides_completely(text, dictionary) { can_cut[0] }

  prove every cuts: List<Int> {
    if is_division(cuts, text, dictionary) and cuts[cuts.size - 1] == text.size { can_cut[0] }
  } by {
    if is_division(cuts, text, dictionary) and cuts[cuts.size - 1] == text.size {
      every_cut_is_allowed(cuts, 0, text, pattern, can_cut, index, dictionary)
    }
  }
}
