// Spells out the words that could come next, a letter at a time, and ranks them. It doesn't look
// past a word's end, so some of them may leave no way to finish the month.
import ./dictionary { Familiarity }
import ./ideas { Idea, lies_on }
import ./scatter { scatter }
import ./sheet { Sheet, blank }
import ./trie { Trie, root }

// The beginning of a word, which may have no letters yet.
pub data Stem {
  first_day: Int,
  letters: List<u8>,
  // These are where its letters leave the writer in the trie, and everywhere that she could be.
  writer: Int,
  traveler: List<Int>,
}

// The lowest rank is best.
data Candidate { idea: Idea, rank: Int }

// Returns each way that the next word could have begun, in the letters after a space. Both `space`
// and `written` count letters from the 1st.
pub fn stems_between(space: Int, written: Int, sheet: Sheet, trie: Trie) -> List<Stem> {
  claim every stem in result {
    lies_on(sheet, stem.first_day, stem.letters)
      and stem.first_day + stem.letters.size == written + 1
  }

  skipped = sheet.month.mondays().count(day => day <= written)
  traveler = trie.follow(sheet.text_for(:traveler)[..written - skipped])
  var stems = List<Stem>()
  for cut in space..=written {
    letters = sheet.cells[cut..written]
    if trie.divides(sheet.cells[space..cut]) and trie.find(letters) is some(writer) {
      stems.push(Stem { first_day: cut + 1, letters, writer, traveler })
    }
  }

  stems
}

// Returns the words that the stems can grow into, with the most promising first.
pub fn ideas_from(stems: [Stem], sheet: Sheet, trie: Trie) -> List<Idea> {
  proved require every stem in stems {
    lies_on(sheet, stem.first_day, stem.letters)
      and sheet.first_blank_day() == stem.first_day + stem.letters.size
  }

  claim every idea in result { idea.could_come_next(sheet) }

  var candidates = List<Candidate>()
  for stem in stems { grow(stem, sheet, trie, edit candidates) }
  candidates.sort_by(candidate => candidate.rank)

  // There may be thousands, and `map` would copy each one.
  var ideas = List<Idea>()
  for candidate in take candidates { ideas.push(take candidate.idea) }
  ideas
}

// Extends a stem by every letter that leaves the traveler something to read.
fn grow(stem: Stem, sheet: Sheet, trie: Trie, edit found: List<Candidate>) {
  proved require lies_on(sheet, stem.first_day, stem.letters)
    and sheet.first_blank_day() is some(day)
    and stem.first_day <= day <= stem.first_day + stem.letters.size
  proved require every each in found { each.idea.could_come_next(sheet) }
  claim every each in found { each.idea.could_come_next(sheet) }

  (first_day, day) = (stem.first_day, stem.first_day + stem.letters.size)
  for branch in trie.branches(stem.writer) {
    if not can_write(branch.letter, day, sheet) { continue }
    traveler = traveler_after(stem.traveler, branch.letter, day, sheet, trie)
    if traveler.is_empty() { continue }
    letters = stem.letters + [branch.letter]
    longer = Stem { first_day, letters, writer: branch.node, traveler }
    grow(longer, sheet, trie, edit found)
    if trie.familiarity(branch.node) is some(familiarity) {
      idea = Idea { first_day, word: longer.letters }
      found.push(Candidate { rank: rank(idea, familiarity, longer.traveler, sheet), idea })
    }
  }
}

fn can_write(letter: u8, day: Int, sheet: Sheet) -> Bool {
  sheet.month.has_day(day) and (sheet.at(day) == blank or sheet.at(day) == letter)
}

// Returns everywhere that the traveler could be once a letter has been written on a day.
fn traveler_after(nodes: [Int], letter: u8, day: Int, sheet: Sheet, trie: Trie) -> List<Int> {
  if sheet.month.is_monday(day) { nodes } else { trie.advance(nodes, letter) }
}

// The best rank goes to fresh, familiar words that get past the hard parts, which are
// Mondays and the end of the month, and that leave the traveler between words too.
fn rank(idea: Idea, familiarity: Familiarity, traveler: [Int], sheet: Sheet) -> Int {
  var points = 2 * familiarity.cost
  if sheet.month.days_until_monday(idea.first_day) < idea.word.size { points -= 3 }
  if idea.last_day() == sheet.month.days { points -= 6 }
  if not traveler.has(root) { points += 5 }
  if idea.word.size < 3 { points += 2 }
  if sheet.spells_out(idea.word) { points += 6 }
  points * 10 + scatter(idea.word, idea.first_day)
}
