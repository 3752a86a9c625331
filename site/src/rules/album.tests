import random
import ./samples { sheet_of }

// February's first Monday is the 4th, and its wanted word is HEAT. The rest of the month is As.
fn february(text: Str) -> Message? {
  dictionary = Dictionary.of("a i he heart heat hear art raaa heast")
  Message.of(sheet_of(:february, text + "A".repeat(28 - text.replace("-", "").size)), dictionary)
}

fn delivered(text: Str) -> Message { february(text) else panic("{text} isn't delivered") }

expect february("Q") is none and february("_") is none
expect ["I", "HEARTHEAT", "HEAST", "HEART"].map(text => delivered(text).stamps) == StampSet.all
expect delivered("HE-ART").words[..3] == ["HE", "ART", "A"]

test "an album lists the first message of each set, from the fewest stamps to the most" {
  var album = Album()
  expect album.messages() == [] and album.stamps() == []
  for text in ["HEAST", "HEARTHEAT", "HEASTI"] { album.keep_if_first(delivered(text)) }
  expect album.messages() == [delivered("HEARTHEAT"), delivered("HEAST")]
  expect album.stamps() == [:delivered, :monday_word, :secret_word]
}

test "an album is made of the first of each set, and is saved from the most stamps to the fewest" {
  album = Album.of(["HEAST", "I", "HEASTI", "HEART"].map(text => delivered(text)))
  expect album.encode() == ["HEART", "HEAST", "I"].map(text => delivered(text).encode())
}

test "a message replaces the one with its own stamps, and no other" {
  var album = Album()
  for text in ["I", "HEART"] { album.keep_if_first(delivered(text)) }
  album.replace(delivered("HE-ART"))
  expect album.messages() == [delivered("I"), delivered("HE-ART")]
}

test "a message is saved with the own words that either reads or the Mondays spell, and no others" {
  built_in = Dictionary.of("a")
  own = OwnWords.decode("BLAKE-BLAE-KAAA-LAKE-ZELDA") else panic("it's a list")
  sheet = sheet_of(:february, "BLAKE" + "A".repeat(23))
  message = Message.of(sheet, built_in, own: own) else panic("it's delivered")
  expect message.encode() == "{sheet.encode()}+BLAE-BLAKE-KAAA"
  expect message.stamps == :with_monday_word and Message.of(sheet, built_in) is none
  expect Message.decode(:february, message.encode(), built_in) == message
}

// A message with no words of its own is saved as earlier releases saved it.
expect delivered("HE-ART").encode() == "HE-ART" + "A".repeat(23)
expect Message.decode(:february, "A".repeat(28) + "+O'NEIL", Dictionary.of("a")) is none

// With so few letters, the words overlap in many ways, and many divisions cost the same.
fn random_word(edit rng: random.Rng) -> Text {
  List.filled_by(2 + rng.below(3), _ => ["T", "E", "A"][rng.below(3)]).join("")
}

test "with just its own words, a message reads as it did with the writer's whole list" (seed: u32) {
  var rng = random.new(seed), own = OwnWords(), text = ""
  built_in = Dictionary.of("a e t " + List.filled_by(8, _ => random_word(edit rng)).join(" "))
  for _ in 0..20 { _ = own.add(random_word(edit rng), built_in) }
  for _ in 0..31 { text.add(["T", "E", "A", "T", "E", "A", "-T"][rng.below(7)]) }

  // She asks for TEA in July.
  sheet = sheet_of([Month.july, Month.may][rng.below(2)], text)
  as_written = judge(sheet, own.added_to(built_in))
  message = Message.of(sheet, built_in, own: own) else panic("each letter is a word")
  expect own.verdict_on(sheet, built_in).0 == as_written
  expect judge(sheet, message.own.added_to(built_in)) == as_written
  expect Message.decode(sheet.month, message.encode(), built_in) == message
}
