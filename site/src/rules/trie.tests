import ./calendar { Reader }
import ./division { Taste }
import ./samples { sheet_of }

fn is_stuck(text: Str) -> Bool {
  dictionary = Dictionary.of("a at the theatre")
  Trie(dictionary).is_stuck(Reading(sheet_of(:february, text), :writer, dictionary, Taste {}))
}

expect not is_stuck("") and not is_stuck("TH") and not is_stuck("THE_QQ")
expect is_stuck("THEQ") and is_stuck("Q")

// Whole words reach THE AT, and no word begins with R, but THEATRE is still possible.
expect not is_stuck("THEATR")

// A month can't end in the middle of a word.
expect is_stuck("A".repeat(26) + "TH") and not is_stuck("A".repeat(25) + "THE")

// This is the slow way: the text is the start of a word, or a word and then such a text.
fn could_begin_words(text: Str, words: [Text]) -> Bool {
  words.any(word => {
    word.starts_with(text)
      or (text.strip_prefix(word) is some(rest) and could_begin_words(rest, words))
  })
}

type Key = a | b | gap

test "a reader is stuck just when no words could begin with their letters" (
  keys: [Key; 9],
  reader: Reader,
) {
  words: List<Text> = ["AB", "ABA", "BAAB", "BB"]
  dictionary = Dictionary.of(words.join(" "))
  sheet = sheet_of(:february, keys.map(key => ["A", "B", "_"][Int(key)]).join(""))
  reading = Reading(sheet, reader, dictionary, Taste {})
  letters = reading.text.cut(blank).0.utf8_lossy()
  expect Trie(dictionary).is_stuck(reading) == not could_begin_words(letters, words)
}
