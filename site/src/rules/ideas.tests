import ../words/english { english }
import ./aim { Aim }
import ./calendar { Month }
import ./leads { Lead, find_leads }
import ./puzzles { sample_answer }
import ./samples { sheet_of }
import ./verdict { judge }
import ./vocabulary { Vocabulary }
import ./worlds {
  World, carelessly_spaced_world, every_aim, is_words, stamp_world, two_letter_world,
}

// These are the ideas with both switches off.
fn plain_ideas(sheet: Sheet, words: Vocabulary, limit: Int) -> List<Idea> {
  find_leads(sheet, Aim {}, words, limit).map(lead => lead.idea)
}

// February has 28 days, and its last Monday is the 25th.
fn ideas_from_day_23(ending: Str) -> List<Text> {
  words = Vocabulary(Dictionary.of("a at boat bat boats bats coat hope hoe hopes heart heat"))
  sheet = sheet_of(:february, "A".repeat(22) + ending)
  plain_ideas(sheet, words, 99).map(idea => idea.word.utf8_lossy()).sorted()
}

// She would read BOT for BOAT, COT for COAT and HOES for HOPES, and none of those is listed.
expect ideas_from_day_23("") == ["A", "AT", "HOPE"]

test "an idea finishes the word that's begun, and fits the letters that are planned" {
  expect ideas_from_day_23("A-B") == ["BOAT", "BOATS"]
  expect ideas_from_day_23("A-B___S") == ["BOATS"]
  expect ideas_from_day_23("A-B___A") == ["BOAT"]
}

expect ideas_from_day_23("Q") == [] and ideas_from_day_23("_____Q") == []
expect ideas_from_day_23("AAAAAA") == []

test "following any ideas delivers the month, and never changes a letter" {
  set_time_limit(120s)
  dictionary = english()
  words = Vocabulary(dictionary)
  for month in Month.all {
    // The Monday word is planned first.
    var sheet = Sheet(month)
    for index, day in month.mondays() { sheet.set(day, Letter("STARS"[index])) }

    while sheet.first_blank_day() is some(day) {
      ideas = plain_ideas(sheet, words, 8)
      expect not ideas.is_empty()
      next = ideas[day % ideas.size].written_on(sheet)
      expect month.all_days()
        .all(other => sheet.at(other) == blank or sheet.at(other) == next.at(other))
      sheet = next
    }

    expect judge(sheet, dictionary).earns(:monday_word)
  }
}

test "a sheet that's doomed weeks ahead has no ideas" {
  expect plain_ideas(sheet_of(:may, "_".repeat(28) + "QQQ"), Vocabulary(english()), 8).is_empty()
}

test "an idea never leaves the month to end in the middle of the writer's word" {
  // September ends on a Monday, so she could finish on the 29th while the writer began AT.
  words = Vocabulary(Dictionary.of("i at"))
  ideas = plain_ideas(sheet_of(:september, "I".repeat(28) + "_A"), words, 9)
  expect ideas.is_empty()
  expect plain_ideas(sheet_of(:september, "I".repeat(28) + "_I"), words, 9).size == 1
}

fn ideas_from_day_26(ending: Str) -> List<Text> {
  sheet = sheet_of(:february, "I".repeat(25) + ending)
  plain_ideas(sheet, Vocabulary(Dictionary.of("a aha i")), 99)
    .map(idea => idea.word.utf8_lossy())
    .sorted()
}

test "ideas keep to the writer's latest space, unless no words end there" {
  expect ideas_from_day_26("A") == ["A", "AHA", "I"]
  expect ideas_from_day_26("A-") == ["A", "I"]
  expect ideas_from_day_26("AH-") == ["AHA"]

  // A space that's planned beyond the first blank day has no say yet.
  expect ideas_from_day_26("A_-A") == ["A", "AHA", "I"]
}

test "an idea is written as a word of its own, with a space on each side" {
  sheet = sheet_of(:february, "I".repeat(22))
  ideas = plain_ideas(sheet, Vocabulary(Dictionary.of("i aha")), 99)
  expect ideas.map(idea => idea.written_on(sheet).encode()) == ["I".repeat(22) + "-I-"]
}

test "an idea shows her words on its own days, and marks one that she hasn't finished" {
  dictionary = Dictionary.of("a at heat hoe")
  sheet = sheet_of(:february, "A".repeat(23) + "-___AT")
  ideas = plain_ideas(sheet, Vocabulary(dictionary), 99)
  expect ideas
      .map(idea => "{idea.word.utf8_lossy()}: {idea.as_traveler_reads(sheet, dictionary)}")
      .sorted()
    == ["A: A", "AT: A", "HOE: HE…"]
}

// This is the slow model. It gives each word that covers the first blank day in one of the texts,
// with the day that it begins on.
fn next_words_in(texts: [Text], world: World) -> List<(Int, Text)> {
  gap = world.sheet.cells.find(blank) else return []
  var possible = List<(Int, Text)>()
  for text in texts {
    for start in 0..=gap {
      for word in world.words {
        rest = text[start..].strip_prefix(word) else continue
        if start + word.size > gap
            and is_words(text[..start], world.words)
            and is_words(rest, world.words) {
          possible.push((start + 1, word))
        }
      }
    }
  }

  possible
}

fn possible_ideas(world: World) -> List<(Int, Text)> {
  next_words_in(world.fillings_she_can_read(), world)
}

test "in a small world, the ideas are just the words that some delivered month has next" (
  seed: u64,
) {
  world = two_letter_world(seed)
  possible = possible_ideas(world)
  ideas = plain_ideas(world.sheet, Vocabulary(world.dictionary()), 99)
    .map(idea => (idea.first_day, idea.word.utf8_lossy()))
  expect ideas.all(idea => possible.has(idea))
  expect possible.all(((_, word)) => ideas.count(idea => idea.1 == word) == 1)
}

test "plenty of small worlds have ideas, and plenty have none" {
  with_ideas = List
    .filled_by(100, seed => two_letter_world(u64(seed)))
    .count(world => not possible_ideas(world).is_empty())
  expect 25 <= with_ideas <= 75
}

test "wherever the spaces are, there's an idea just when the month can be finished" (seed: u64) {
  world = carelessly_spaced_world(seed)
  possible = possible_ideas(world)
  ideas = plain_ideas(world.sheet, Vocabulary(world.dictionary()), 99)
  expect ideas.is_empty() == possible.is_empty()
  expect ideas.all(idea => possible.has((idea.first_day, idea.word.utf8_lossy())))
}

test "on the way through each month's answer, every idea shows what she then reads on its days" {
  set_time_limit(120s)
  dictionary = english()
  words = Vocabulary(dictionary)
  for month in Month.all {
    answer = sample_answer(month)
    for size in 0..answer.size {
      sheet = sheet_of(month, answer[..size])
      for idea in plain_ideas(sheet, words, 16) {
        reading = judge(idea.written_on(sheet), dictionary).traveler
        hers = (reading.words() + [reading.leftover()])
          .filter(word => word.days.any(day => day >= idea.first_day))
          .map(word => word.text)
        expect idea.as_traveler_reads(sheet, dictionary).replace("…", "") == hers.join(" ")
      }
    }
  }
}

test "in a small world, the ideas for an aim are just the next words of the ways to meet it" (
  seed: u64,
) {
  set_time_limit(120s)
  world = stamp_world(seed)
  (words, deliveries) = (Vocabulary(world.dictionary()), world.deliveries())
  for aim in every_aim {
    ways = deliveries.filter(delivery => delivery.meets(aim))
    possible = next_words_in(ways.map(way => way.sheet.text_for(:writer).utf8_lossy()), world)
    leads = find_leads(world.sheet.without_spaces(), aim, words, 99)
    ideas = leads.map(lead => (lead.idea.first_day, lead.idea.word.utf8_lossy()))
    expect ideas.all(idea => possible.has(idea))
    expect possible.all(((_, word)) => ideas.count(idea => idea.1 == word) == 1)
    expect find_leads(world.sheet, aim, words, 99).is_empty() == possible.is_empty()

    keys = leads.count(lead => lead.has_key)
    expect leads[..keys].all(lead => lead.has_key) and (aim.secret_word or keys == 0)
  }
}

// July's last Monday is the 29th, and she asks for TEA.
fn keys_in_july(start: Str, listed: Str) -> List<Text> {
  sheet = sheet_of(:july, start + "I".repeat(19 - start.size) + "I-")
  find_leads(sheet, Aim { secret_word: true }, Vocabulary(Dictionary.of(listed)), 99)
    .map(lead => "{lead.idea.word.utf8_lossy()}{if lead.has_key { "!" } else { "" }}")
}

test "an idea has a key if it completes her word where she can read it, for the first time" {
  // The ideas begin on the 21st, and the 22nd is a Monday. She would read TEAM for TREAM.
  listed = "i tea team txea tream"
  expect keys_in_july("", listed)[0] == "TXEA!"
  expect keys_in_july("", listed)[1..].sorted() == ["I", "TREAM"]
  expect keys_in_july("IIIIIITXEA", listed).sorted() == ["I", "TREAM", "TXEA"]
}

test "once she has her word, no steps are wasted on looking for a key" {
  sheet = sheet_of(:february, "HEARTH-")
  expect find_leads(sheet, Aim { secret_word: true }, Vocabulary(english()), 40).size == 40
}

test "the next word of a finished sheet is an idea, and keeps to the writer's spaces" {
  dictionary = Dictionary.of("a aha i ha")
  finish = sheet_of(:february, "I".repeat(25) + "AHA")
  for (ending, first_day, word) in [("A", 26, "AHA"), ("A-", 27, "HA"), ("_HA", 26, "AHA")] {
    idea =
      Lead.toward(finish, sheet_of(:february, "I".repeat(25) + ending), Aim {}, dictionary).idea
    expect idea.first_day == first_day and idea.word == word.bytes
  }
}
