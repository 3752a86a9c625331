// Fills a sheet's blank days a letter at a time, so that everyone can read the month.
//
// Each reader's Track keeps a walk out of the dead ends that the reader would come to alone, so it
// only has to back up where they disagree.
import ./aim { Aim }
import ./patterns { PatternIndex }
import ./puzzles { wanted_word }
import ./sheet { Sheet, blank }
import ./track { Track }
import ./trie { Trie, root }

// What's `found` is a letter for every day of the month.
pub type Outcome = found(List<u8>) | impossible | gave_up

// This is where each reader is in a word on the morning of a day, which counts from 0. The writer's
// text ends with the first `spelled` letters of her word.
data Position { day: Int, writer: Int, traveler: Int, mondays: Int, spelled: Int }

const start = Position { day: 0, writer: root, traveler: root, mondays: root, spelled: 0 }

// A step is the work of trying every letter from one position. Other work is counted to match.
const steps_to_lay_tracks = 20
const visits_per_step = 8

// What's learned from one opening is kept for the next.
pub type Walk {
  cells: List<u8>,
  forbidden: List<u8>?,
  writer: Track,
  traveler: Track,
  mondays: Track?,
  dead_ends: Set<Position> = Set(),
  own_steps: Int = steps_to_lay_tracks,
}

// She reads the letters on `her_days` as one word.
pub fn Walk.new(sheet: Sheet, her_days: [Int], aim: Aim, patterns: PatternIndex) -> Walk {
  Walk {
    cells: sheet.text_for(:writer),
    forbidden: if aim.secret_word { wanted_word(sheet.month).bytes } else { none },
    writer: Track(sheet, :writer, patterns),
    traveler: Track(sheet, :traveler, patterns, set_apart: her_days),
    mondays: if aim.monday_word { Track.of_mondays(sheet, patterns) } else { none },
  }
}

pub fn Walk.steps(self) -> Int {
  @own_steps + (@writer.nodes_visited() + @traveler.nodes_visited()) / visits_per_step
}

// The month begins with `opening`, which must fit the sheet and be whole words for the writer. It
// gives up once the walk has taken `last_step` steps in all, if that's given.
pub fn Walk.finish(edit self, opening: [u8], last_step: Int?, trie: Trie) -> Outcome {
  claim if last_step is none { result is not :gave_up }

  if not (@writer.is_readable_from(opening.size) and @traveler.is_readable()) { return :impossible }
  if @mondays is some(mondays) and not mondays.is_readable() { return :impossible }

  @own_steps += 1
  var positions: List<Position> = [start]
  for letter in opening {
    var next = List<Position>()
    for from in positions {
      for position in @after(from, letter, [root], trie) {
        if not next.has(position) { next.push(position) }
      }
    }

    positions = next
  }

  var letters: List<u8> = opening
  @go_on_from_any(positions, edit letters, last_step, trie)
}

fn Walk.go_on_from_any(
  edit self,
  positions: [Position],
  edit letters: List<u8>,
  last_step: Int?,
  trie: Trie,
) -> Outcome {
  claim if last_step is none { result is not :gave_up }

  for from in positions {
    if from.day == @cells.size { return :found(letters) }
    if @dead_ends.has(from) { continue }
    if last_step is some(last) and @steps() >= last { return :gave_up }
    @own_steps += 1

    cell = @cells[from.day]
    for branch in trie.branches(from.writer) {
      if cell != blank and cell != branch.letter { continue }
      writer = @writer.after(from.day, from.writer, branch.letter, trie)
      if writer.is_empty() { continue }
      letters.push(branch.letter)
      next = @after(from, branch.letter, writer, trie)
      outcome = @go_on_from_any(next, edit letters, last_step, trie)
      if outcome is not :impossible { return outcome }
      letters.truncate(from.day)
    }

    @dead_ends.add(from)
  }

  :impossible
}

// Returns every position after a letter, given where that letter can leave the writer.
fn Walk.after(edit self, from: Position, letter: u8, writers: [Int], trie: Trie) -> List<Position> {
  var spelled = 0, mondays = root
  if @forbidden is some(word) {
    spelled = spelled_after(word[..from.spelled], letter, word)
    if spelled == word.size { return [] }
  }

  if edit @mondays is some(track) {
    mondays = track.after(from.day, from.mondays, letter, trie).first() else return []
  }

  var positions = List<Position>()
  for traveler in @traveler.after(from.day, from.traveler, letter, trie) {
    for writer in writers {
      positions.push(Position { day: from.day + 1, writer, traveler, mondays, spelled })
    }
  }

  positions
}

// Returns the size of the longest beginning of the word that a text ends with, after one more
// letter.
fn spelled_after(text: [u8], letter: u8, word: [u8]) -> Int {
  for size in reverse 0..=text.size {
    if word[size] == letter and text.ends_with(word[..size]) { return size + 1 }
  }

  0
}
