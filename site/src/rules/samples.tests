import random
import ./calendar { Month }
import ./sheet { Sheet, blank }
import ./vocabulary { Vocabulary }

pub fn sheet_of(month: Month, text: Str) -> Sheet {
  Sheet.decode(month, text) else panic("{text} doesn't fit {month.title}")
}

// Returns the sheet after each letter, as random words are typed from the 1st of one month after
// another. Half of them are everyday words, and none is chosen that would leave her stuck.
pub fn typed_in_order(count: Int, words: Vocabulary) -> List<Sheet> {
  listed = words.dictionary.entries.keys()
  everyday = listed.filter(word => words.dictionary.familiarity(word) == :everyday)
  var rng = random.new(1895), sheets = List<Sheet>()
  loop {
    for month in Month.all {
      var text = ""
      for _ in 0..200 {
        word = if rng.below(2) == 0 {
          everyday[rng.below(everyday.size)]
        } else {
          listed[rng.below(listed.size)]
        }

        longer = Text((text + word.utf8_lossy()).first_bytes(month.days - 1))
        hers = sheet_of(month, longer).text_for(:traveler)
        if words.trie.follow(hers.cut(blank).0).is_empty() { continue }
        for size in text.size + 1..=longer.size {
          if sheets.size == count { return sheets }
          sheets.push(sheet_of(month, longer[..size]))
        }

        text = longer
      }
    }
  }
}
