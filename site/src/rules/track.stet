// One reader's way through a month that has blank days, as if nobody else had to read it.
//
// Days are counted from 0 here, and a reader is at a node of the trie on the morning of one.
import ./calendar { Reader }
import ./patterns { PatternIndex }
import ./sheet { Sheet, blank }
import ./trie { Trie, root }

// Besides letters and blanks, a track has days that a word hops over, and days that none may cross.
const hop: u8 = '^'
const wall: u8 = '|'

pub type Track {
  cells: List<u8>,
  // This says for each morning, and for the month's end, whether the reader may be between words.
  can_cut: List<Bool>,
  known: Map<Int, Bool> = Map(),
}

// The reader takes `set_apart`, which are days of the month, as a word that's settled already.
pub fn Track.new(
  sheet: Sheet,
  reader: Reader,
  patterns: PatternIndex,
  set_apart: [Int] = [],
) -> Track {
  cells = sheet.month.all_days().map(day => {
    if set_apart.has(day) {
      wall
    } else if reader == :traveler and sheet.month.is_monday(day) {
      hop
    } else {
      u8(sheet.at(day))
    }
  })

  // Each stretch between walls has to be whole words, or there's no way on from before it.
  var can_cut = List<Bool>()
  for stretch in cells.split(wall) {
    cuts = patterns.cuts_in(stretch.filter(cell => cell != hop))
    if not cuts[0] { can_cut.fill(false) }
    var letters_read = 0
    for cell in stretch {
      can_cut.push(cuts[letters_read])
      if cell != hop { letters_read += 1 }
    }

    can_cut.push(true)
  }

  Track { cells, can_cut }
}

// The Mondays are like a third reader, who hops over every other day and must read just one word.
pub fn Track.of_mondays(sheet: Sheet, patterns: PatternIndex) -> Track {
  month = sheet.month
  cells = month.all_days().map(day => if month.is_monday(day) { u8(sheet.at(day)) } else { hop })
  var can_cut = List.filled_by(cells.size + 1, day => cells[day..].all(cell => cell == hop))
  can_cut[0] = patterns.has_match(sheet.monday_text())
  Track { cells, can_cut }
}

pub fn Track.is_readable(self) -> Bool { @can_cut[0] }

// Says whether a reader who's between words on a morning could finish the month.
pub fn Track.is_readable_from(self, day: Int) -> Bool { @can_cut[day] }

// This grows with the work that looking ahead has taken.
pub fn Track.nodes_visited(self) -> Int { @known.size }

// Returns everywhere that the reader could be after a day's letter, and still finish the month.
pub fn Track.after(edit self, day: Int, node: Int, letter: u8, trie: Trie) -> List<Int> {
  if @cells[day] == hop or @cells[day] == wall { return [node] }
  child = trie.child(node, letter) else return []
  var nodes = List<Int>()
  if @can_end(day + 1, child, trie) { nodes.push(root) }
  if @can_go_on(day + 1, child, trie) { nodes.push(child) }
  nodes
}

fn Track.can_end(self, day: Int, node: Int, trie: Trie) -> Bool {
  @can_cut[day] and trie.familiarity(node) is not none
}

// Says whether more letters could make a word of the node, after which the month can be finished.
fn Track.can_go_on(edit self, day: Int, node: Int, trie: Trie) -> Bool {
  if day == @cells.size or @cells[day] == wall { return false }
  if @cells[day] == hop { return @can_go_on(day + 1, node, trie) }
  key = node * 32 + day
  if @known.get(key) is some(answer) { return answer }

  cell = @cells[day]
  answer = trie.branches(node).any(branch => {
    (cell == blank or cell == branch.letter)
      and (@can_end(day + 1, branch.node, trie) or @can_go_on(day + 1, branch.node, trie))
  })

  @known[key] = answer
  answer
}
