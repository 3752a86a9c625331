// The built-in words. spelling.stet explains how the lists are written.
import ../rules/dictionary { Dictionary }
import ./spelling { Entry, Kind }

const common: Str = embed "common.txt"
const nouns: Str = embed "nouns.txt"
const verbs: Str = embed "verbs.txt"
const adjectives: Str = embed "adjectives.txt"
const others: Str = embed "others.txt"

table list_of(kind: Kind) -> Str {
  :noun      => nouns
  :verb      => verbs
  :adjective => adjectives
  :other     => others
}

// The forms are spelled out as the page loads, which more than halves the download.
pub fn english() -> Dictionary {
  var dictionary = Dictionary()
  for word in common.words() { dictionary.add(word, :everyday) }
  for kind in Kind.all {
    for text in list_of(kind).words() {
      entry = Entry.parse(text)
      dictionary.add(entry.headword, :headword)
      for form in entry.inflections(kind) { dictionary.add(form, :inflected) }
    }
  }

  dictionary
}
