// Suggests the writer's next word. Each idea leaves a way to finish the month for both readers.
import ./dictionary { Dictionary, Familiarity }
import ./lookahead { Lookahead, Position, fits, traveler_after }
import ./pen { Pen }
import ./sheet { Letter, Sheet, blank }
import ./trie { Trie, root }
import ./verdict { judge }

// The word covers the first blank day, and may begin with letters that are already there.
pub type Idea {
  pub readonly first_day: Int,
  pub readonly word: List<u8>,
  // This is everywhere that the traveler could be at the end of it.
  traveler: List<Int>,
}

pub fn Idea.last_day(self) -> Int { @first_day + @word.size - 1 }

// The word is inside the month, and agrees with every letter that's already on its days.
spec fn Idea.suits(self, sheet: Sheet) -> Bool {
  @first_day >= 1 and @first_day + @word.size - 1 <= sheet.month.days and every i, letter in @word {
    sheet.cells[@first_day - 1 + i] == blank or sheet.cells[@first_day - 1 + i] == letter
  }
}

// The word suits the sheet, and covers its first blank day.
spec fn Idea.fills_a_gap(self, sheet: Sheet) -> Bool {
  @suits(sheet)
    and sheet.first_blank_day() is some(day)
    and @first_day <= day < @first_day + @word.size
}

pub fn Idea.written_on(self, take sheet: Sheet) -> Sheet {
  claim result.month == (old sheet).month
  claim if @suits(old sheet) {
    every day in 1..=result.month.days {
      result.at(day)
        == if @first_day <= day < @first_day + @word.size {
          @word[day - @first_day]
        } else {
          (old sheet).at(day)
        }
    }
  }

  var pen = Pen(@first_day)
  if @first_day > 1 { pen.strike(:space, edit sheet) }
  for index, letter in @word {
    invariant if @suits(old sheet) {
      pen.day == @first_day + index and every day in 1..=sheet.month.days {
        sheet.at(day)
          == if @first_day <= day < pen.day { @word[day - @first_day] } else { (old sheet).at(day) }
      }
    }

    pen.strike(:letter(Letter(letter)), edit sheet)
  }

  pen.strike(:space, edit sheet)
  sheet
}

// Gives her words on the idea's days, and an ellipsis after one that she hasn't finished.
pub fn Idea.as_traveler_reads(self, sheet: Sheet, dictionary: Dictionary) -> Text {
  var preview = @written_on(sheet)
  for day in @last_day() + 1..=sheet.month.days { preview.set(day, blank) }
  reading = judge(preview, dictionary).traveler
  var words =
    reading.words().filter(word => word.days.any(day => day >= @first_day)).map(word => word.text)
  if not reading.leftover().days.is_empty() { words.push("{reading.leftover().text}…") }
  words.join(" ")
}

// Returns the most promising ideas first.
pub fn find_ideas(sheet: Sheet, trie: Trie, limit: Int) -> List<Idea> {
  claim limit < 0 or result.size <= limit
  claim every idea in result { idea.fills_a_gap(sheet) }

  // Taking an idea changes no letter that's already written.
  claim every idea in result {
    if idea.written_on(sheet) returns next {
      every day in 1..=sheet.month.days { sheet.at(day) == blank or next.at(day) == sheet.at(day) }
    }
  }

  // The ideas keep to the writer's latest space, unless that leaves no way on.
  written = (sheet.first_blank_day() else return []) - 1
  var lookahead = Lookahead(), tried = Set<Int>()
  for space in reverse [0] + sheet.spaces() {
    if space > written or not trie.divides(sheet.cells[..space]) { continue }
    untried =
      beginnings_between(space, written, sheet, trie).filter(((node, _)) => not tried.has(node))
    ideas = best_ideas(untried, sheet, trie, limit, edit lookahead)
    if not ideas.is_empty() { return ideas }
    for (node, _) in untried { tried.add(node) }
  }

  []
}

// Completes the beginnings, and returns the best words that leave a way to finish.
fn best_ideas(
  beginnings: [(Int, Idea)],
  sheet: Sheet,
  trie: Trie,
  limit: Int,
  edit lookahead: Lookahead,
) -> List<Idea> {
  proved require every found in beginnings {
    found.1.suits(sheet) and sheet.first_blank_day() == found.1.first_day + found.1.word.size
  }

  claim limit < 0 or result.size <= limit
  claim every idea in result { idea.fills_a_gap(sheet) }

  var candidates = List<(Int, Idea)>()
  for (node, start) in beginnings { collect_words(node, start, sheet, trie, edit candidates) }

  candidates.sort_by(((rank, _)) => rank)
  var ideas = List<Idea>()
  for (_, idea) in candidates {
    if ideas.size == limit { break }
    day = idea.last_day() + 1
    leads_on = idea.traveler.any(traveler => {
      lookahead.can_finish(Position { day, writer: root, traveler }, sheet, trie)
    })

    if leads_on and not ideas.any(other => other.word == idea.word) { ideas.push(idea) }
  }

  ideas
}

// Returns each way that the writer's next word could have begun, with its node in the trie.
fn beginnings_between(space: Int, written: Int, sheet: Sheet, trie: Trie) -> List<(Int, Idea)> {
  claim every found in result {
    found.1.suits(sheet) and found.1.first_day + found.1.word.size == written + 1
  }

  skipped = sheet.month.mondays().count(day => day <= written)
  traveler = trie.follow(sheet.text_for(:traveler)[..written - skipped])
  var found = List<(Int, Idea)>()
  for cut in space..=written {
    word = sheet.cells[cut..written]
    if trie.divides(sheet.cells[space..cut]) and trie.find(word) is some(node) {
      found.push((node, Idea { first_day: cut + 1, word, traveler }))
    }
  }

  found
}

// Extends an idea by every letter that leaves the traveler something to read.
fn collect_words(node: Int, idea: Idea, sheet: Sheet, trie: Trie, edit found: List<(Int, Idea)>) {
  proved require idea.suits(sheet)
    and sheet.first_blank_day() is some(day)
    and idea.first_day <= day <= idea.first_day + idea.word.size
  proved require every each in found { each.1.fills_a_gap(sheet) }
  claim every each in found { each.1.fills_a_gap(sheet) }

  day = idea.last_day() + 1
  for branch in trie.branches(node) {
    if not fits(branch.letter, day, sheet) { continue }
    traveler = traveler_after(idea.traveler, branch.letter, day, sheet, trie)
    if traveler.is_empty() { continue }
    longer = Idea { first_day: idea.first_day, word: idea.word + [branch.letter], traveler }
    collect_words(branch.node, longer, sheet, trie, edit found)
    if trie.familiarity(branch.node) is some(familiarity) {
      found.push((rank(longer, familiarity, sheet), longer))
    }
  }
}

// The lowest rank is best. It goes to fresh, familiar words that get past the hard parts, which are
// Mondays and the end of the month, and that leave the traveler between words too.
fn rank(idea: Idea, familiarity: Familiarity, sheet: Sheet) -> Int {
  var points = 2 * familiarity.cost
  if sheet.month.days_until_monday(idea.first_day) < idea.word.size { points -= 3 }
  if idea.last_day() == sheet.month.days { points -= 6 }
  if not idea.traveler.has(root) { points += 5 }
  if idea.word.size < 3 { points += 2 }
  if sheet.spells_out(idea.word) { points += 6 }
  points * 10 + scatter(idea)
}

// This mixes ideas of about the same merit, so that they don't all begin with A.
fn scatter(idea: Idea) -> Int {
  var hash = idea.first_day
  for letter in idea.word { hash = (hash * 131 + letter) % 1009 }
  hash % 50
}
