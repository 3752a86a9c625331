const listed = "a at an ant eat home hot me meat meet the theme them men"

fn read(text: Str, taste: Taste = Taste {}) -> Text {
  cuts = divide(text, Dictionary.of(listed), taste)
  List.filled_by(cuts.size - 1, i => text[cuts[i]..cuts[i + 1]]).join(" ")
}

expect read("") == "" and read("XHOT") == ""
expect read("HOTMEAT") == "HOT MEAT"

// Taking the longest word first would get stuck at THEME, and taking the shortest at THE ME.
expect read("THEMEN") == "THE MEN"
expect read("THEMANT") == "THEM ANT"

// Whole words stop at a blank day or a stray letter, whatever comes after it.
expect read("HOT_MEAT") == "HOT" and read("THEMEXHOT") == "THEME"

test "taste chooses among whole divisions, but never shortens one" {
  expect read("MEETMEAT") == "MEET MEAT"
  expect read("MEETMEAT", taste: Taste { intended_cuts: [4, 6] }) == "MEET ME AT"
  expect read("MEETMEAT", taste: Taste { wanted: "ME" }) == "MEET ME AT"
  expect read("MEETMEAT", taste: Taste { intended_cuts: [1, 5] }) == "MEET MEAT"
  expect read("THEMEN", taste: Taste { wanted: "THEME" }) == "THE MEN"
}

// This tries every division, and gives how far each gets and whether it has the wanted word.
fn all_outcomes(text: Str, words: [Text], wanted: Str) -> List<(Int, Bool)> {
  var outcomes: List<(Int, Bool)> = [(0, false)]
  for word in words {
    rest = text.strip_prefix(word) else continue
    for (reach, has_wanted) in all_outcomes(rest, words, wanted) {
      outcomes.push((word.size + reach, has_wanted or word == wanted))
    }
  }

  outcomes
}

test "the wanted word is read whenever a farthest division has it" (picks: [u8; 5], choice: u8) {
  words = listed.upper_ascii().split(' ').list().map(word => Text(word))
  text = picks.map(pick => words[Int(pick) % words.size]).join("") + "T"
  wanted = words[Int(choice) % words.size]
  (reach, has_wanted) = all_outcomes(text, words, wanted).max() else panic("there's always one")

  found = read(text, taste: Taste { wanted: wanted.bytes })
  expect found.replace(" ", "") == text[..reach]
  expect found.split(' ').list().has(wanted) == has_wanted
}

test "a space is kept to, however many more words that takes" {
  text = "B".repeat(31)
  dictionary = Dictionary.of("B {text}")
  expect divide(text, dictionary, Taste {}) == [0, 31]
  expect divide(text, dictionary, Taste { intended_cuts: [1] }).size == 32
}

test "a space that no words can keep doesn't cost the others" {
  expect read("MEETMEAT", taste: Taste { intended_cuts: [1, 6] }) == "MEET ME AT"
}

test "then fewer and more familiar words win" {
  var dictionary = Dictionary()
  for word in ["me", "at", "an"] { dictionary.add(word, :everyday) }
  for word in ["am", "eat", "ant"] { dictionary.add(word, :headword) }
  for word in ["meat", "a", "mean", "t"] { dictionary.add(word, :inflected) }

  // One rare word beats two everyday ones.
  expect divide("MEAT", dictionary, Taste {}) == [0, 4]

  // ME ANT beats MEAN T, and A MEAT loses to AM EAT.
  expect divide("MEANT", dictionary, Taste {}) == [0, 2, 5]
  expect divide("AMEAT", dictionary, Taste {}) == [0, 2, 5]
}
