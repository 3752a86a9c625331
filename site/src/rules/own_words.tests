fn own_of(text: Str) -> OwnWords { OwnWords.decode(text) else panic("{text} isn't a list") }

fn refusal_of(typed: Str) -> Refusal? {
  var own = own_of("ZELDA")
  own.add(typed, Dictionary.of("a bread"))
}

expect ["", " \t "].all(typed => refusal_of(typed) == :empty)
expect ["X", " a "].all(typed => refusal_of(typed) == :too_short)
expect refusal_of("Wolfeschlegel") == :too_long

expect ["O'Neil", "Zoë", "Mary Ann", "Jo-Ann", "R2", "A_", "é", "ßß", "ıı"].all(
  typed => refusal_of(typed) == :not_letters
)

expect refusal_of("bread") == :built_in and refusal_of(" Zelda") == :already_mine
expect ["Al", " Christabella ", "\u{a0}Dara\n", "zeldas"].all(typed => refusal_of(typed) is none)

test "the list is in alphabetical order, and has room again once a word is removed" {
  var own = OwnWords()
  for letter in reverse 0..20 {
    expect own.add("z{Char('a' + u8(letter))}", Dictionary()) is none
  }

  expect own.add("Blake", Dictionary()) == :full and own.add("za", Dictionary()) == :already_mine
  own.remove("ZB")
  expect own.add("Blake", Dictionary()) is none and own.encode().starts_with("BLAKE-ZA-ZC-")
  expect OwnWords.decode(own.encode()) == own and OwnWords.decode("{own.encode()}-ZZ") is none
}

test "a word is an everyday one in just that spelling" {
  dictionary = own_of("BREAD-ZELDA").added_to(Dictionary.of("bread"))
  expect dictionary.familiarity("ZELDA") == :everyday and not dictionary.has("ZELDAS")
  expect dictionary.familiarity("BREAD") == :headword
}

expect OwnWords.decode("") == OwnWords() and own_of("zelda-AL").encode() == "AL-ZELDA"
expect ["-", "AL-", "AL-AL", "X", "O'NEIL"].all(text => OwnWords.decode(text) is none)

test "whatever is typed, the list reads back as it was saved" (typed: List<Text>) {
  var own = own_of("AL")
  for word in typed { _ = own.add(word, Dictionary()) }
  expect OwnWords.decode(own.encode()) == own
}
