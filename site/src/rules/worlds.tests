// Small worlds, and slow models that try every way to finish them. Only a world's last days are
// open. The days before are one long word of Zs for each reader, too long to be written again.
import random
import ./aim { Aim }
import ./calendar { Month, Reader }
import ./dictionary { Dictionary }
import ./puzzles { wanted_word }
import ./samples { sheet_of }
import ./sheet { Cell, Letter, Sheet, blank }
import ./verdict { Stamp, judge }

pub const every_aim = [
  Aim {},
  Aim { monday_word: true },
  Aim { secret_word: true },
  Aim { monday_word: true, secret_word: true },
]

// These are how many days are open in each kind of world.
const stamp_days = 11
const two_letter_days = 7

pub data World { words: List<Text>, sheet: Sheet }

pub fn World.dictionary(self) -> Dictionary { Dictionary.of(@words.join(" ")) }

// Every stamp is in reach here. The words are cut from two full sheets in the letters of her word,
// and the world has the last of those, with some days rubbed out, a few changed, and spaces
// anywhere.
pub fn stamp_world(seed: u64) -> World {
  var rng = random.new(seed)
  month = Month.all[rng.below(12)]
  wanted = wanted_word(month)
  var world = World { words: [wanted], sheet: Sheet(month) }
  for _ in 0..2 {
    world.sheet = full_sheet(month, edit rng)
    if rng.below(3) > 0 { world.words.push(world.sheet.monday_text().utf8_lossy()) }
    for reader in Reader.all {
      world.words += pieces(world.sheet.text_for(reader).utf8_lossy(), edit rng)
    }
  }

  var blanks = 0
  for day in month.days - stamp_days + 1..=month.days {
    cell = match rng.below(20) {
      0..=11 if blanks < 7 => blank
      18 | 19 => wanted[rng.below(wanted.size)]
      else => world.sheet.at(day)
    }

    if cell == blank { blanks += 1 }
    world.sheet.set(day, Cell(cell), follows_space: rng.below(4) == 0)
  }

  world
}

// Her word is often there, with or without a letter in the middle of it, on a Monday or not.
fn full_sheet(month: Month, edit rng: random.Rng) -> Sheet {
  wanted = wanted_word(month)
  var text = "Z".repeat(month.days - stamp_days)
  while text.size < month.days {
    until_monday = month.days_until_monday(text.size + 1)
    if 0 < until_monday < wanted.size and rng.below(2) == 0 {
      text += "{wanted[..until_monday]}{Char(wanted[rng.below(wanted.size)])}{wanted[until_monday..]}"
    } else if rng.below(20) == 0 {
      text += wanted
    } else {
      text.push(wanted[rng.below(wanted.size)])
    }
  }

  sheet_of(month, text[..month.days])
}

fn pieces(text: Str, edit rng: random.Rng) -> List<Text> {
  var at = text.bytes.count(letter => letter == 'Z')
  var words: List<Text> = [text[..at]]
  while at < text.size {
    end = min(text.size, at + 2 + rng.below(3))
    words.push(text[at..end])
    at = end
  }

  words
}

// This has a few words of As and Bs.
pub fn two_letter_world(seed: u64) -> World {
  var rng = random.new(seed)
  month = Month.all[rng.below(12)]
  filler = "Z".repeat(month.days - two_letter_days)
  var words: List<Text> = [filler, without_mondays(filler, month)]
  for _ in 0..3 + rng.below(5) {
    var word = ""
    for _ in 0..1 + rng.below(4) { word.push("AB"[rng.below(2)]) }
    words.push(word)
  }

  var text = filler
  for _ in 0..two_letter_days { text.push("AB___"[rng.below(5)]) }
  World { words, sheet: sheet_of(month, text) }
}

// This ends a two-letter world's month with some of its words, which stop short as if half written.
// The spaces go anywhere, so they often disagree with those words.
pub fn carelessly_spaced_world(seed: u64) -> World {
  var world = two_letter_world(seed), rng = random.new(~seed), ending = ""
  while ending.size < two_letter_days { ending += world.words[2 + rng.below(world.words.size - 2)] }
  written = rng.below(two_letter_days)
  for index in 0..two_letter_days {
    cell = if index < written { Letter(ending[index]) } else { blank }
    day = world.sheet.month.days - two_letter_days + 1 + index
    world.sheet.set(day, cell, follows_space: rng.below(2) == 0)
  }

  world
}

fn without_mondays(text: Str, month: Month) -> Text {
  var kept = ""
  for index, letter in text.bytes {
    if (index + 1 - month.first_monday) % 7 != 0 { kept.push(letter) }
  }

  kept
}

// Tries an A and a B on each blank day of a two-letter world.
pub fn World.fillings_she_can_read(self) -> List<Text> {
  fillings(@sheet.text_for(:writer).utf8_lossy())
    .filter(text => is_words(without_mondays(text, @sheet.month), @words))
}

fn fillings(text: Str) -> List<Text> {
  (before, some(after)) = text.cut('_') else return [text]
  ["A", "B"].flat_map(letter => fillings("{before}{letter}{after}"))
}

// Returns every text that's made of the words and fits the pattern.
pub fn texts_for(pattern: [u8], words: [Text]) -> List<Text> {
  if pattern.is_empty() { return [""] }
  var texts = Set<Text>()
  for size in 1..=pattern.size {
    firsts = words.filter(word => word.size == size and agrees(word, pattern))
    if firsts.is_empty() { continue }
    for rest in texts_for(pattern[size..], words) {
      for first in firsts { texts.add(first + rest) }
    }
  }

  var all = List<Text>()
  for text in texts { all.push(text) }
  all
}

pub fn agrees(letters: [u8], pattern: [u8]) -> Bool {
  for index, letter in letters {
    if pattern[index] != blank and pattern[index] != letter { return false }
  }

  true
}

pub fn is_words(text: Str, words: [Text]) -> Bool {
  text.is_empty()
    or words.any(word => text.strip_prefix(word) is some(rest) and is_words(rest, words))
}

pub data Delivery { sheet: Sheet, stamps: List<Stamp> }

pub fn Delivery.meets(self, aim: Aim) -> Bool {
  (@stamps.has(:monday_word) or not aim.monday_word)
    and (@stamps.has(:secret_word) or not aim.secret_word)
}

// Returns every way to fill the world's sheet that delivers it.
pub fn World.deliveries(self) -> List<Delivery> {
  dictionary = @dictionary()
  texts_for(@sheet.cells, @words)
    .map(text => sheet_of(@sheet.month, text))
    .filter(sheet => is_words(sheet.text_for(:traveler).utf8_lossy(), @words))
    .map(sheet => Delivery { stamps: judge(sheet, dictionary).stamps(), sheet })
}
