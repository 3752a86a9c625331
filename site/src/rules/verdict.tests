import ./samples { sheet_of }

// February's Mondays are the 4th, 11th, 18th and 25th, and its wanted word is HEAT.
fn judge_february(text: Str) -> Verdict {
  dictionary = Dictionary.of("a at he heart heat hear art raaa wheat wherat qaaa ark")
  judge(sheet_of(:february, text + "A".repeat(28 - text.size)), dictionary)
}

expect judge_february("").stamps() == [:delivered]
expect judge_february("HEART").stamps() == [:delivered, :monday_word, :secret_word]

test "the wanted word is no secret once it's written out" {
  verdict = judge_february("HEARTHEAT")
  expect verdict.secret == :given_away and verdict.stamps() == [:delivered, :monday_word]
  expect judge_february("AAAAHEAT").secret == :given_away
}

test "the wanted word has to be a whole word of hers, and not part of a longer one" {
  verdict = judge_february("WHERAT")
  expect verdict.traveler.words()[0].text == "WHEAT"
  expect verdict.secret == :missing and verdict.stamps() == [:delivered, :monday_word]
}

test "extra credit waits until both can read the whole month" {
  only_traveler = judge_february("HEAQT")
  expect only_traveler.traveler.is_whole() and not only_traveler.writer.is_whole()
  expect only_traveler.spells_monday_word and only_traveler.secret == :hidden
  expect only_traveler.stamps() == []

  only_writer = judge_february("AAARK")
  expect only_writer.writer.is_whole() and only_writer.stamps() == []
}
