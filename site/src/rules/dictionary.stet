// The listed words, in capitals.

// When a text divides in several ways, the reading with the lowest total cost is shown.
pub table Familiarity | cost: Int {
  everyday            | 4
  headword            | 6
  inflected           | 7
}

pub type Dictionary { pub readonly entries: Map<List<u8>, Familiarity> }
  // A word holds nothing but capitals, so none can cover a blank day.
  claim every word, _ in @entries {
    every letter in word { 'A' <= letter <= 'Z' }
  }

pub fn Dictionary.new() -> Dictionary {
  claim every word: List<u8> { not result.has(word) }

  Dictionary { entries: Map() }
}

pub fn Dictionary.of(words: Str) -> Dictionary {
  var dictionary = Dictionary()
  for word in words.words() { dictionary.add(word, :headword) }
  dictionary
}

// A word that's listed twice keeps the familiarity that it was first given.
pub fn Dictionary.add(edit self, word: Str, familiarity: Familiarity) {
  claim @has(word.bytes.upper_ascii())
  claim every other, first_given in old @entries { @familiarity(other) == first_given }

  // Nothing counts as listed unless it was added.
  claim every other: List<u8> {
    if other != word.bytes.upper_ascii() { @has(other) == (old self).has(other) }
  }

  capitals = word.bytes.upper_ascii()
  if not capitals.all(letter => letter is 'A'..='Z') { panic("{word} isn't made of letters") }
  _ = @entries.get_or_insert(capitals, familiarity)
}

// Returns just the words that stand somewhere in one of the texts.
pub fn Dictionary.excerpt(self, texts: [List<u8>]) -> Dictionary {
  var entries = Map<List<u8>, Familiarity>()
  for text in texts {
    for from in 0..=text.size {
      for to in from..=text.size {
        if @familiarity(text[from..to]) is some(familiarity) { entries[text[from..to]] = familiarity }
      }
    }
  }

  Dictionary { entries }
}

pub fn Dictionary.has(self, word: [u8]) -> Bool { @entries.has(word) }

pub fn Dictionary.familiarity(self, word: [u8]) -> Familiarity? { @entries.get(word) }
