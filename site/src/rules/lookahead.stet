// Finds out whether a sheet's blank days can still be filled so that both can read the month.
import ./sheet { Sheet, blank }
import ./trie { Trie, root }

// This is where each reader is in a word, on the morning of a day.
pub data Position { day: Int, writer: Int, traveler: Int }

// Most searches take a few dozen steps. One that's doomed by a letter planned weeks ahead would
// take millions, and freeze the page, so the search gives up after this many.
const max_steps = 40_000

// What's learned in one search is kept for the next, so a Lookahead belongs to a single sheet.
pub type Lookahead { known: Map<Position, Bool> = Map(), steps: Int = 0 }

pub fn Lookahead.new() -> Lookahead { Lookahead {} }

// A true answer is certain. A false one may only mean that the search gave up.
pub fn Lookahead.can_finish(edit self, from: Position, sheet: Sheet, trie: Trie) -> Bool {
  if from.day > sheet.month.days { return from.writer == root and from.traveler == root }
  if @known.get(from) is some(answer) { return answer }
  if @steps >= max_steps { return false }
  @steps += 1

  answer = next_positions(from, sheet, trie).any(next => @can_finish(next, sheet, trie))
  @known[from] = answer
  answer
}

fn next_positions(from: Position, sheet: Sheet, trie: Trie) -> List<Position> {
  var positions = List<Position>()
  for branch in trie.branches(from.writer) {
    if not fits(branch.letter, from.day, sheet) { continue }
    for traveler in traveler_after([from.traveler], branch.letter, from.day, sheet, trie) {
      for writer in trie.advance([from.writer], branch.letter) {
        positions.push(Position { day: from.day + 1, writer, traveler })
      }
    }
  }

  positions
}

pub fn fits(letter: u8, day: Int, sheet: Sheet) -> Bool {
  sheet.month.has_day(day) and (sheet.at(day) == blank or sheet.at(day) == letter)
}

// Returns everywhere that the traveler could be once a letter has been written on a day.
pub fn traveler_after(nodes: [Int], letter: u8, day: Int, sheet: Sheet, trie: Trie) -> List<Int> {
  if sheet.month.is_monday(day) { nodes } else { trie.advance(nodes, letter) }
}
