// Looks words up as for a crossword, by a pattern such as "DAR_", where a blank is any letter.
import ./dictionary { Dictionary }
import ./sheet { blank }

pub fn fits_pattern(letters: [u8], pattern: [u8]) -> Bool {
  claim result
    == (letters.size == pattern.size
      and every i in 0..pattern.size { pattern[i] == blank or pattern[i] == letters[i] })

  if letters.size != pattern.size { return false }
  for index, cell in pattern {
    if cell != blank and cell != letters[index] { return false }
  }

  true
}

// These are the words of one length. Each slot lists those with a certain letter in a certain
// place.
type Drawer { words: List<List<u8>> = [], slots: List<List<Int>> }

fn slot(place: Int, letter: u8) -> Int { place * 26 + Int(letter - 'A') }

pub type PatternIndex { by_length: List<Drawer> }

pub fn PatternIndex.new(dictionary: Dictionary) -> PatternIndex {
  var by_length = List<Drawer>()
  for word, _ in dictionary.entries {
    while by_length.size <= word.size {
      by_length.push(Drawer { slots: List.filled(26 * by_length.size, List<Int>()) })
    }

    edit drawer = by_length[word.size]
    for place, letter in word { drawer.slots[slot(place, letter)].push(drawer.words.size) }
    drawer.words.push(word)
  }

  PatternIndex { by_length }
}

pub fn PatternIndex.has_match(self, pattern: [u8]) -> Bool {
  drawer = @by_length.get(pattern.size) else return false

  // Only the words that have the pattern's rarest letter are looked at.
  var rarest: Int? = none
  for place, cell in pattern {
    if cell == blank { continue }
    if rarest is some(best) and drawer.slots[best].size <= drawer.slots[slot(place, cell)].size {
      continue
    }

    rarest = slot(place, cell)
  }

  drawer.slots[rarest else return not drawer.words.is_empty()].any(
    number => fits_pattern(drawer.words[number], pattern)
  )
}
