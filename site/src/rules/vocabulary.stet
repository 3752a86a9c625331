// The listed words, arranged in each of the ways that a search needs.
import ./dictionary { Dictionary }
import ./patterns { PatternIndex }
import ./trie { Trie }

pub type Vocabulary {
  pub readonly dictionary: Dictionary,
  pub readonly trie: Trie,
  pub readonly patterns: PatternIndex,
}
  claim @patterns.covers(@dictionary)

pub fn Vocabulary.new(take dictionary: Dictionary) -> Vocabulary {
  Vocabulary { trie: Trie(dictionary), patterns: PatternIndex(dictionary), dictionary }
}
