import random
import ../words/english { english }
import ./calendar { Month }
import ./puzzles { sample_answer }
import ./samples { sheet_of, typed_in_order }
import ./sheet { Letter, alphabet, blank }
import ./trie { root }
import ./verdict { Verdict }
import ./worlds { World, agrees, every_aim, stamp_world, texts_for }

// These are the four reasons that need no search, worked out slowly from the rules' own words.
fn reasons(world: World, aim: Aim) -> List<Obstacle> {
  (sheet, wanted) = (world.sheet, wanted_word(world.sheet.month))
  var found = List<Obstacle>()
  for reader in Reader.all {
    if texts_for(sheet.text_for(reader), world.words).is_empty() { found.push(:unreadable(reader)) }
  }

  mondays = sheet.monday_text()
  fitting = world.words.filter(word => word.size == mondays.size and agrees(word, mondays))
  if aim.monday_word and fitting.is_empty() { found.push(:no_monday_word) }
  if aim.secret_word and sheet.text_for(:writer).contains(wanted) { found.push(:written_out) }

  days = sheet.month.days_seen_by(:traveler)
  can_split = List
    .filled_by(days.size - wanted.size + 1, at => days[at..at + wanted.size])
    .any(run => {
      run[run.size - 1] - run[0] == wanted.size
        and sheet.with_letters(wanted, run) is some(hidden)
        and not hidden.spells_out(wanted)
    })

  if aim.secret_word and not can_split { found.push(:no_hiding_place) }
  found
}

test "in a small world, stamps are possible just when some filling earns them" (seed: u64) {
  world = stamp_world(seed)
  (words, deliveries) = (Vocabulary(world.dictionary()), world.deliveries())
  for aim in every_aim {
    prospect = assess(world.sheet, aim, words)
    if deliveries.any(delivery => delivery.meets(aim)) {
      expect prospect is :possible(_)
    } else {
      expect prospect == :ruled_out(reasons(world, aim).first() else :no_way)
    }
  }
}

test "no stamp is ruled out while a month's answer fits, whichever days are rubbed out" {
  set_time_limit(120s)
  words = Vocabulary(english())
  var rng = random.new(1895)
  for month in Month.all {
    var sheet = sheet_of(month, sample_answer(month)), days = month.all_days()
    rng.shuffle(edit days)
    for count, day in days {
      sheet.set(day, blank)
      for aim in every_aim {
        prospect = assess(sheet, aim, words)
        expect prospect is :possible(_) or (prospect == :unknown and count >= 5)
      }
    }
  }
}

// This tries every letter on every blank day, and stops only where a reader is already stuck.
fn all_finishes(sheet: Sheet, words: Vocabulary) -> List<Verdict> {
  for reader in Reader.all {
    (written, rest) = sheet.text_for(reader).cut(blank)
    nodes = words.trie.follow(written)
    if nodes.is_empty() or (rest is none and not nodes.has(root)) { return [] }
  }

  day = sheet.first_blank_day() else return [judge(sheet, words.dictionary)]
  alphabet.flat_map(letter => {
    var next = sheet
    next.set(day, Letter(letter))
    all_finishes(next, words)
  })
}

// Each sheet is a month's answer with a letter changed, and some days near that one rubbed out.
fn count_no_ways(sheets: Int, blanks: Int) -> Int {
  words = Vocabulary(english())
  var rng = random.new(1895), no_ways = 0
  for _ in 0..sheets {
    month = Month.all[rng.below(12)]
    var sheet = sheet_of(month, sample_answer(month))
    first = 1 + rng.below(month.days - 6)
    sheet.set(first + rng.below(7), Letter(alphabet[rng.below(26)]))
    for _ in 0..blanks { sheet.set(first + rng.below(7), blank) }
    finishes = all_finishes(sheet, words)
    for aim in every_aim {
      prospect = assess(sheet, aim, words)
      expect (prospect is :possible(_)) == finishes.any(verdict => aim.is_met_by(verdict))
      if prospect == :ruled_out(:no_way) { no_ways += 1 }
    }
  }

  no_ways
}

test "with the real words and a few blank days, the answer is that of trying every letter" {
  set_time_limit(240s)

  // Plenty of them are ruled out by the search, and not for a plain reason.
  expect count_no_ways(150, 3) >= 25
}

// README.md gives this count for a larger sample.
fn count_undecided(sheets: Int) -> Int {
  words = Vocabulary(english())
  typed_in_order(sheets, words)
    .count(sheet => { every_aim.any(aim => assess(sheet, aim, words) == :unknown) })
}

test "a search doesn't give up on words that are typed in order" {
  set_time_limit(120s)
  expect count_undecided(1_000) == 0
}

test "a hint counts only if it fits the sheet and earns the stamps" {
  words = Vocabulary(Dictionary.of("a i"))
  (hint, aim) = (sheet_of(:may, "I".repeat(31)), Aim {})
  expect assess(sheet_of(:may, "I"), aim, words, hint: hint) == :possible(hint)
  expect assess(sheet_of(:july, "I"), aim, words, hint: hint) != :possible(hint)
  expect assess(sheet_of(:may, "Q"), aim, words, hint: hint) == :ruled_out(:unreadable(:writer))
  expect assess(sheet_of(:may, "I"), Aim.of(:monday_word), words, hint: hint)
    == :ruled_out(:no_monday_word)
}
