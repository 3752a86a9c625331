import ./samples { sheet_of }

// February's first Monday is the 4th, and its wanted word is HEAT. The rest of the month is As.
fn february(text: Str) -> Message? {
  dictionary = Dictionary.of("a i he heart heat hear art raaa heast")
  Message.of(sheet_of(:february, text + "A".repeat(28 - text.replace("-", "").size)), dictionary)
}

fn delivered(text: Str) -> Message { february(text) else panic("{text} isn't delivered") }

expect february("Q") is none and february("_") is none
expect ["I", "HEARTHEAT", "HEAST", "HEART"].map(text => delivered(text).stamps) == StampSet.all
expect delivered("HE-ART").words[..3] == ["HE", "ART", "A"]

test "an album lists the first message of each set, from the fewest stamps to the most" {
  var album = Album()
  expect album.messages() == [] and album.stamps() == []
  for text in ["HEAST", "HEARTHEAT", "HEASTI"] { album.keep_if_first(delivered(text)) }
  expect album.messages() == [delivered("HEARTHEAT"), delivered("HEAST")]
  expect album.stamps() == [:delivered, :monday_word, :secret_word]
}

test "a message replaces the one with its own stamps, and no other" {
  var album = Album()
  for text in ["I", "HEART"] { album.keep_if_first(delivered(text)) }
  album.replace(delivered("HE-ART"))
  expect album.messages() == [delivered("I"), delivered("HE-ART")]
}
