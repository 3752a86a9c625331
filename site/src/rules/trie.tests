import ./division { Taste }
import ./samples { sheet_of }

fn is_stuck(text: Str) -> Bool {
  dictionary = Dictionary.of("a at the theatre")
  Trie(dictionary).is_stuck(Reading(sheet_of(:february, text), :writer, dictionary, Taste {}))
}

expect not is_stuck("") and not is_stuck("TH") and not is_stuck("THE_QQ")
expect is_stuck("THEQ") and is_stuck("Q")

// Whole words reach THE AT, and no word begins with R, but THEATRE is still possible.
expect not is_stuck("THEATR")

// A month can't end in the middle of a word.
expect is_stuck("A".repeat(26) + "TH") and not is_stuck("A".repeat(25) + "THE")
