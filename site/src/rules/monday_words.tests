import ../words/english { english }
import ./samples { sheet_of }
import ./worlds { stamp_world }

fn spelled(finishes: [Sheet]) -> List<Text> {
  finishes.map(finish => finish.monday_text().utf8_lossy())
}

test "in a small world, the Monday words are just those of the ways to meet the aim" (
  seed: u64,
  secret_word: Bool,
) {
  (world, aim) = (stamp_world(seed), Aim { monday_word: true, secret_word })
  ways = world.deliveries().filter(delivery => delivery.meets(aim))
  possible = spelled(ways.map(way => way.sheet))
  found = spelled(find_monday_words(world.sheet, aim, Vocabulary(world.dictionary()), 99))
  expect found.all(word => possible.has(word))
  expect possible.all(word => found.count(other => other == word) == 1)
}

test "a word that fits the Mondays isn't offered if it leaves no way to finish" {
  words = Vocabulary(english())
  sheet = sheet_of(:february, "SEND-THE-BREAD-MY-HEART-DEAR-G")
  expect spelled(find_monday_words(sheet, Aim { monday_word: true }, words, 99)).sorted()
    == ["DARE", "DARN"]
  expect words.dictionary.has("DARK") and words.dictionary.has("DART")
}

test "the most familiar Monday words come first" {
  words = Vocabulary(english())
  costs = find_monday_words(sheet_of(:february, "___W"), Aim { monday_word: true }, words, 999)
    .map(finish => words.dictionary.familiarity(finish.monday_text())?.cost else 0)
  expect costs == costs.sorted() and [4, 6, 7].all(cost => costs.has(cost))
}

test "no steps are wasted on Monday words that the writer has no use for" {
  // Few letters can follow QUI on the 4th, and ZOOS is among the last words to be tried.
  words = Vocabulary(english())
  found = find_monday_words(sheet_of(:february, "QUI_T"), Aim { monday_word: true }, words, 999)
  expect spelled(found).has("ZOOS")
}
