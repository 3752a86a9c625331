// The listed words, in capitals.

// When a text divides in several ways, the reading with the lowest total cost is shown.
pub table Familiarity | cost: Int {
  everyday            | 4
  headword            | 6
  inflected           | 7
}

pub type Dictionary { pub readonly entries: Map<List<u8>, Familiarity> }
  // A word holds nothing but capitals, so none can cover a blank day.
  claim every word, _ in @entries {
    every letter in word { 'A' <= letter <= 'Z' }
  }

pub fn Dictionary.new() -> Dictionary {
  claim every word: List<u8> { not result.has(word) }

  Dictionary { entries: Map() }
}

pub fn Dictionary.of(words: Str) -> Dictionary {
  var dictionary = Dictionary()
  for word in words.words() { dictionary.add(word, :headword) }
  dictionary
}

// A word that's listed twice keeps the familiarity that it was first given.
pub fn Dictionary.add(edit self, word: Str, familiarity: Familiarity) {
  claim @has(word.bytes.upper_ascii())
  claim every other, first_given in old @entries { @familiarity(other) == first_given }

  // Nothing counts as listed unless it was added.
  claim every other: List<u8> {
    if other != word.bytes.upper_ascii() { @has(other) == (old self).has(other) }
  }

  capitals = word.bytes.upper_ascii()
  if not capitals.all(letter => letter is 'A'..='Z') { panic("{word} isn't made of letters") }
  _ = @entries.get_or_insert(capitals, familiarity)
}

// Returns just the words that stand somewhere in one of the texts.
pub fn Dictionary.excerpt(self, texts: [List<u8>]) -> Dictionary {
  claim every word, familiarity in result.entries { @familiarity(word) == familiarity }
  claim every text in texts { result.misses_none_of(self, text, text.size + 1) }
  claim every text in texts { result.has(text) == @has(text) }

  var found = Dictionary()
  for index, text in texts {
    invariant every done in texts[..index] { found.misses_none_of(self, done, done.size + 1) }

    for from in 0..=text.size {
      invariant every done in texts[..index] { found.misses_none_of(self, done, done.size + 1) }
      invariant found.misses_none_of(self, text, from)

      for to in from..=text.size {
        invariant every done in texts[..index] { found.misses_none_of(self, done, done.size + 1) }
        invariant found.misses_none_of(self, text, from)
        invariant every end in from..to { not @has(text[from..end]) or found.has(text[from..end]) }

        word = text[from..to]
        if @familiarity(word) is some(familiarity) { found.entries[word] = familiarity }
      }
    }
  }

  prove every text in texts { found.has(text) == @has(text) } by {
    prove not @has(text[0..text.size]) or found.has(text[0..text.size])
  }

  found
}

// It has each of the other's words that begins in the text before `tried`.
pub spec fn Dictionary.misses_none_of(self, other: Dictionary, text: [u8], tried: Int) -> Bool {
  every from in 0..tried {
    every to in from..=text.size { not other.has(text[from..to]) or @has(text[from..to]) }
  }
}

pub fn Dictionary.has(self, word: [u8]) -> Bool { @entries.has(word) }

pub fn Dictionary.familiarity(self, word: [u8]) -> Familiarity? { @entries.get(word) }
