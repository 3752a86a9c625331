import random
import ../words/english { english }
import ./calendar { Month }
import ./requests { sample_answer }
import ./samples { sheet_of }
import ./verdict { judge }

// February has 28 days, and its last Monday is the 25th.
fn ideas_from_day_23(ending: Str) -> List<Text> {
  trie = Trie(Dictionary.of("a at boat bat boats bats coat hope hoe hopes heart heat"))
  sheet = sheet_of(:february, "A".repeat(22) + ending)
  find_ideas(sheet, trie, 99).map(idea => idea.word.utf8_lossy()).sorted()
}

// She would read BOT for BOAT, COT for COAT and HOES for HOPES, and none of those is listed.
expect ideas_from_day_23("") == ["A", "AT", "HOPE"]

test "an idea finishes the word that's begun, and fits the letters that are planned" {
  expect ideas_from_day_23("A-B") == ["BOAT", "BOATS"]
  expect ideas_from_day_23("A-B___S") == ["BOATS"]
  expect ideas_from_day_23("A-B___A") == ["BOAT"]
}

expect ideas_from_day_23("Q") == [] and ideas_from_day_23("_____Q") == []
expect ideas_from_day_23("AAAAAA") == []

test "following any ideas delivers the month, and never changes a letter" {
  set_time_limit(120s)
  dictionary = english()
  trie = Trie(dictionary)
  for month in Month.all {
    // The Monday word is planned first.
    var sheet = Sheet(month)
    for index, day in month.mondays() { sheet.set(day, Letter("STARS"[index])) }

    while sheet.first_blank_day() is some(day) {
      ideas = find_ideas(sheet, trie, 8)
      expect not ideas.is_empty()
      next = ideas[day % ideas.size].written_on(sheet)
      expect month.all_days()
        .all(other => sheet.at(other) == blank or sheet.at(other) == next.at(other))
      sheet = next
    }

    expect judge(sheet, dictionary).earns(:monday_word)
  }
}

test "the search gives up on a sheet that's doomed weeks ahead" {
  expect find_ideas(sheet_of(:may, "_".repeat(28) + "QQQ"), Trie(english()), 8).is_empty()
}

test "an idea never leaves the month to end in the middle of the writer's word" {
  // September ends on a Monday, so she could finish on the 29th while the writer began AT.
  trie = Trie(Dictionary.of("i at"))
  ideas = find_ideas(sheet_of(:september, "I".repeat(28) + "_A"), trie, 9)
  expect ideas.is_empty()
  expect find_ideas(sheet_of(:september, "I".repeat(28) + "_I"), trie, 9).size == 1
}

fn ideas_from_day_26(ending: Str) -> List<Text> {
  sheet = sheet_of(:february, "I".repeat(25) + ending)
  find_ideas(sheet, Trie(Dictionary.of("a aha i")), 99).map(idea => idea.word.utf8_lossy()).sorted()
}

test "ideas keep to the writer's latest space, unless no words end there" {
  expect ideas_from_day_26("A") == ["A", "AHA", "I"]
  expect ideas_from_day_26("A-") == ["A", "I"]
  expect ideas_from_day_26("AH-") == ["AHA"]

  // A space that's planned beyond the first blank day has no say yet.
  expect ideas_from_day_26("A_-A") == ["A", "AHA", "I"]
}

test "an idea is written as a word of its own, with a space on each side" {
  sheet = sheet_of(:february, "I".repeat(22))
  ideas = find_ideas(sheet, Trie(Dictionary.of("i aha")), 99)
  expect ideas.map(idea => idea.written_on(sheet).encode()) == ["I".repeat(22) + "-I-"]
}

test "an idea shows her words on its own days, and marks one that she hasn't finished" {
  dictionary = Dictionary.of("a at heat hoe")
  sheet = sheet_of(:february, "A".repeat(23) + "-___AT")
  ideas = find_ideas(sheet, Trie(dictionary), 99)
  expect ideas
      .map(idea => "{idea.word.utf8_lossy()}: {idea.as_traveler_reads(sheet, dictionary)}")
      .sorted()
    == ["A: A", "AT: A", "HOE: HE…"]
}

// A small world has a few words of As and Bs, and only its last days are open. The days before
// those are one long word of Zs for each reader, which is too long to be written again.
const open_days = 7

data World { words: List<Text>, sheet: Sheet }

fn small_world(seed: u64) -> World {
  var rng = random.new(seed)
  month = Month.all[rng.below(12)]
  filler = "Z".repeat(month.days - open_days)
  var words: List<Text> = [filler, without_mondays(filler, month)]
  for _ in 0..3 + rng.below(5) {
    var word = ""
    for _ in 0..1 + rng.below(4) { word.push("AB"[rng.below(2)]) }
    words.push(word)
  }

  var text = filler
  for _ in 0..open_days { text.push("AB___"[rng.below(5)]) }
  World { words, sheet: sheet_of(month, text) }
}

fn without_mondays(text: Str, month: Month) -> Text {
  var kept = ""
  for index, letter in text.bytes {
    if (index + 1 - month.first_monday) % 7 != 0 { kept.push(letter) }
  }

  kept
}

fn is_words(text: Str, words: [Text]) -> Bool {
  text.is_empty()
    or words.any(word => text.strip_prefix(word) is some(rest) and is_words(rest, words))
}

fn fillings(text: Str) -> List<Text> {
  (before, some(after)) = text.cut('_') else return [text]
  ["A", "B"].flat_map(letter => fillings("{before}{letter}{after}"))
}

// This tries every way to deliver the month, and gives each word that covers the first blank day.
fn possible_ideas(world: World) -> List<(Int, Text)> {
  written = world.sheet.text_for(:writer).utf8_lossy()
  gap = written.find('_') else return []
  var possible = List<(Int, Text)>()
  for text in fillings(written) {
    if not is_words(without_mondays(text, world.sheet.month), world.words) { continue }
    for start in 0..=gap {
      for word in world.words {
        rest = text[start..].strip_prefix(word) else continue
        if start + word.size > gap
            and is_words(text[..start], world.words)
            and is_words(rest, world.words) {
          possible.push((start + 1, word))
        }
      }
    }
  }

  possible
}

test "in a small world, the ideas are just the words that some delivered month has next" (
  seed: u64,
) {
  world = small_world(seed)
  possible = possible_ideas(world)
  ideas = find_ideas(world.sheet, Trie(Dictionary.of(world.words.join(" "))), 99)
    .map(idea => (idea.first_day, idea.word.utf8_lossy()))
  expect ideas.all(idea => possible.has(idea))
  expect possible.all(((_, word)) => ideas.count(idea => idea.1 == word) == 1)
}

test "plenty of small worlds have ideas, and plenty have none" {
  with_ideas = List
    .filled_by(100, seed => small_world(u64(seed)))
    .count(world => not possible_ideas(world).is_empty())
  expect 25 <= with_ideas <= 75
}

// This ends a small world's month with some of its own words, which stop short as if half written.
// The spaces go anywhere, so they often disagree with those words.
fn carelessly_spaced_world(seed: u64) -> World {
  var world = small_world(seed), rng = random.new(~seed), ending = ""
  while ending.size < open_days { ending += world.words[2 + rng.below(world.words.size - 2)] }
  written = rng.below(open_days)
  for index in 0..open_days {
    cell = if index < written { Letter(ending[index]) } else { blank }
    day = world.sheet.month.days - open_days + 1 + index
    world.sheet.set(day, cell, follows_space: rng.below(2) == 0)
  }

  world
}

test "wherever the spaces are, there's an idea just when the month can be finished" (seed: u64) {
  world = carelessly_spaced_world(seed)
  possible = possible_ideas(world)
  ideas = find_ideas(world.sheet, Trie(Dictionary.of(world.words.join(" "))), 99)
  expect ideas.is_empty() == possible.is_empty()
  expect ideas.all(idea => possible.has((idea.first_day, idea.word.utf8_lossy())))
}

test "on the way through each month's answer, every idea shows what she then reads on its days" {
  set_time_limit(120s)
  dictionary = english()
  trie = Trie(dictionary)
  for month in Month.all {
    answer = sample_answer(month)
    for size in 0..answer.size {
      sheet = sheet_of(month, answer[..size])
      for idea in find_ideas(sheet, trie, 16) {
        reading = judge(idea.written_on(sheet), dictionary).traveler
        hers = (reading.words() + [reading.leftover()])
          .filter(word => word.days.any(day => day >= idea.first_day))
          .map(word => word.text)
        expect idea.as_traveler_reads(sheet, dictionary).replace("…", "") == hers.join(" ")
      }
    }
  }
}
