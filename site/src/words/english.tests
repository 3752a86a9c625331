test "every word is made of capitals, and only A and I stand alone" {
  dictionary = english()
  expect dictionary.entries.size > 25_000
  for word, _ in dictionary.entries {
    expect word.all(letter => letter is 'A'..='Z')
    expect word.size > 1 or word == "A".bytes or word == "I".bytes
  }
}

test "ordinary words are listed in their ordinary forms, and misspellings aren't" {
  dictionary = english()
  for word in "ELSE FRIENDS TRAVELING STOPPED WROTE CHILDREN HAPPIEST MONDAYS GOES WENT ECHOES".words() {
    expect dictionary.has(word)
  }

  for word in "WRITED CHILDS STOPING HAPPYER TEH GOS ECHOS QUIZES".words() {
    expect not dictionary.has(word)
  }

  expect dictionary.familiarity("THE") == :everyday
}

test "an irregular verb has all of its forms" {
  dictionary = english()
  for word in "MOWN STRIVEN UNDERWENT OVERCOMING OVERTAKEN WITHDRAWS PANICKED".words() {
    expect dictionary.has(word)
  }
}

test "TRANSMIT and UNPLUG double their last letter" {
  dictionary = english()
  for word in "TRANSMITTED TRANSMITTING UNPLUGGED UNPLUGGING".words() {
    expect dictionary.has(word)
  }

  for word in "TRANSMITED TRANSMITING UNPLUGED UNPLUGING".words() {
    expect not dictionary.has(word)
  }
}

test "OK, EX, ID and some longer words have their ordinary forms, and no others" {
  dictionary = english()
  listed = """
    OK OKS OKED OKING EX EXES ID IDS PARTWAY EXPERIMENTAL EXPERIMENTALLY
    PROGRAMMER PROGRAMMERS WORKBENCH WORKBENCHES
    """
  for word in listed.words() { expect dictionary.has(word) }
  for word in "OKKED OKKING EXS IDDED PARTWAYS EXPERIMENTALER WORKBENCHS".words() {
    expect not dictionary.has(word)
  }
}

fn ing_form(entry: Entry) -> Text {
  entry.inflections(:verb).last() else panic("every verb has forms")
}

// A longer verb only doubles its last letter if it has a mark, which is easy to leave out.
test "a verb with a prefix takes its ending as the plain verb does" {
  entries = verbs.words().list().map(text => Entry.parse(text))
  plain_forms = Map.of(entries, entry => (Text(entry.headword), ing_form(entry)))
  var misspelled = List<Text>()
  for entry in entries {
    for prefix in ["dis", "mis", "out", "over", "re", "un", "under", "up"] {
      plain = entry.headword.strip_prefix(prefix) else continue
      if plain_forms.get(plain) is some(form) and ing_form(entry) != "{prefix}{form}" {
        misspelled.push(ing_form(entry))
      }
    }
  }

  expect misspelled == []
}

test "a verb that ends in a stressed Latin root doubles its last letter" {
  undoubled = verbs.words()
    .list()
    .filter(text => ["cur", "fer", "mit", "pel"].any(root => text.ends_with(root)))

  // These are all stressed on their first syllable.
  expect undoubled == ["buffer", "differ", "limit", "offer", "pilfer", "suffer", "vomit"]
}
