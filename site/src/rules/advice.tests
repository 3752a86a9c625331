import random
import ../words/english { english }
import ./calendar { Month }
import ./samples { sheet_of }
import ./verdict { judge }
import ./worlds { every_aim, stamp_world }

// Takes suggestions until the month is full. After the first, there always has to be one.
fn follow(take sheet: Sheet, aim: Aim, words: Vocabulary, edit rng: random.Rng) -> Sheet? {
  var hint: Sheet? = none
  while not sheet.is_full() {
    wants_mondays = sheet.monday_text().has(blank) and rng.below(6) == 0 and aim.monday_word
    topic = if wants_mondays { Topic.monday_word } else { Topic.next_word }
    :offer(suggestions) = advise(Request { sheet, switches: aim, topic }, words, hint: hint) else {
      expect hint is none
      return none
    }

    taken = suggestions[rng.below(suggestions.size)]
    expect taken.next.keeps_letters_of(sheet) and taken.next.cells != sheet.cells
    sheet = taken.next
    hint = taken.finish
  }

  sheet
}

test "in a small world, any suggestions meet the aim if anything can" (seed: u64) {
  world = stamp_world(seed)
  if world.sheet.is_full() { return }
  var rng = random.new(seed)
  (words, deliveries) = (Vocabulary(world.dictionary()), world.deliveries())
  for aim in every_aim {
    ways = deliveries.filter(delivery => delivery.meets(aim))
    match follow(world.sheet, aim, words, edit rng) {
      some(end) => expect ways.any(way => way.sheet.cells == end.cells)
      none => expect ways.is_empty()
    }
  }
}

test "in every month, any suggestions meet any aim" {
  set_time_limit(480s)
  words = Vocabulary(english())
  var rng = random.new(1895)
  for month in Month.all {
    for aim in every_aim {
      end = follow(Sheet(month), aim, words, edit rng) else panic("{month.title} has no ideas")
      expect aim.is_met_by(judge(end, words.dictionary))
    }
  }
}

test "where the search gives up, the finish of the last suggestion still gives a word" {
  set_time_limit(120s)

  // The only way that's known to finish this sheet is a made-up word, which a search comes to last.
  sheet = sheet_of(:december, "_".repeat(21) + "TAKES")
  finish = sheet_of(:december, "A" + "Z".repeat(20) + "TAKESZZZZZ")
  var dictionary = english()
  dictionary.add(finish.text_for(:writer)[1..].utf8_lossy(), :inflected)
  dictionary.add(finish.text_for(:traveler)[1..].utf8_lossy(), :inflected)
  dictionary.add(finish.monday_text().utf8_lossy(), :inflected)
  words = Vocabulary(dictionary)
  for (topic, word) in [(Topic.next_word, "A"), (Topic.monday_word, "ZZZAZ")] {
    request = Request { sheet, switches: Aim {}, topic }
    expect advise(request, words) == :unknown
    expect advise(request, words, hint: finish) is :offer([only]) and only.word == word
  }
}

test "a Monday word fills the blank Mondays, and leaves every other day and space alone" {
  sheet = sheet_of(:february, "SEND-THE-B__-_-___MY")
  request = Request { sheet, switches: Aim {}, topic: :monday_word }
  :offer(suggestions) = advise(request, Vocabulary(english())) else panic("there are words")
  for suggestion in suggestions {
    (word, gap) = (suggestion.word, "_".repeat(6))
    expect suggestion.next.encode()
      == "SEND-THE-B__-{word[1..2]}-___MY_{word[2..3]}{gap}{word[3..]}"
  }
}
