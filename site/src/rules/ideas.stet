// Suggests the writer's next word. Each idea leaves a way to earn the stamps aimed at.
import ./aim { Aim }
import ./dictionary { Dictionary, Familiarity }
import ./division { Taste }
import ./hiding { HidingPlace, hiding_places }
import ./pen { Pen }
import ./prospects { checked_finish, is_finish, max_steps_for_ideas }
import ./reading { Reading }
import ./requests { wanted_word }
import ./search { Search }
import ./sheet { Letter, Sheet, blank }
import ./trie { Trie, root }
import ./verdict { judge }
import ./vocabulary { Vocabulary }

// The word covers the first blank day, and may begin with letters that are already there.
pub type Idea {
  pub readonly first_day: Int,
  pub readonly word: List<u8>,
  // This is everywhere that the traveler could be at the end of it.
  traveler: List<Int>,
}

pub fn Idea.last_day(self) -> Int { @first_day + @word.size - 1 }

// The word is inside the month, and agrees with every letter that's already on its days.
spec fn Idea.suits(self, sheet: Sheet) -> Bool {
  @first_day >= 1 and @first_day + @word.size - 1 <= sheet.month.days and every i, letter in @word {
    sheet.cells[@first_day - 1 + i] == blank or sheet.cells[@first_day - 1 + i] == letter
  }
}

// The word suits the sheet, and covers its first blank day.
spec fn Idea.fills_a_gap(self, sheet: Sheet) -> Bool {
  @suits(sheet)
    and sheet.first_blank_day() is some(day)
    and @first_day <= day < @first_day + @word.size
}

pub fn Idea.written_on(self, take sheet: Sheet) -> Sheet {
  claim result.month == (old sheet).month
  claim every letter in @word { letter != blank }
  claim if @suits(old sheet) {
    every day in 1..=result.month.days {
      result.at(day)
        == if @first_day <= day < @first_day + @word.size {
          @word[day - @first_day]
        } else {
          (old sheet).at(day)
        }
    }
  }

  var pen = Pen(@first_day)
  if @first_day > 1 { pen.strike(:space, edit sheet) }
  for index, letter in @word {
    invariant if @suits(old sheet) {
      pen.day == @first_day + index and every day in 1..=sheet.month.days {
        sheet.at(day)
          == if @first_day <= day < pen.day { @word[day - @first_day] } else { (old sheet).at(day) }
      }
    }

    pen.strike(:letter(Letter(letter)), edit sheet)
  }

  pen.strike(:space, edit sheet)
  sheet
}

// Gives her words on the idea's days, and an ellipsis after one that she hasn't finished.
pub fn Idea.as_traveler_reads(self, sheet: Sheet, dictionary: Dictionary) -> Text {
  var preview = @written_on(sheet)
  for day in @last_day() + 1..=sheet.month.days { preview.set(day, blank) }
  reading = judge(preview, dictionary).traveler
  var words =
    reading.words().filter(word => word.days.any(day => day >= @first_day)).map(word => word.text)
  if not reading.leftover().days.is_empty() { words.push("{reading.leftover().text}…") }
  words.join(" ")
}

// An idea with a finished sheet that it leads to. It has a key if it completes her word.
pub data Lead { idea: Idea, finish: Sheet, has_key: Bool }

// Taking the idea changes no letter that's already written, and the aim can be met from there.
pub spec fn Lead.is_sound(self, sheet: Sheet, aim: Aim, dictionary: Dictionary) -> Bool {
  @idea.fills_a_gap(sheet)
    and @idea.written_on(sheet).keeps_letters_of(sheet)
    and (sheet.first_blank_day() is some(day) and @idea.written_on(sheet).at(day) != blank)
    and is_finish(@finish, @idea.written_on(sheet), aim, dictionary)
}

fn Lead.new(idea: Idea, letters: [u8], sheet: Sheet, aim: Aim, dictionary: Dictionary) -> Lead {
  proved require idea.fills_a_gap(sheet)
  claim result.idea == idea and result.is_sound(sheet, aim, dictionary)

  next = idea.written_on(sheet)
  finish = checked_finish(letters, next, aim, dictionary)
  has_key = aim.secret_word and completes_her_word(sheet, next, judge(finish, dictionary).traveler)
  Lead { idea, finish, has_key }
}

// Her reading of the finished sheet says where the word counts, since TEA doesn't in STEAM.
fn completes_her_word(sheet: Sheet, next: Sheet, finished: Reading) -> Bool {
  hers = finished.words().filter(word => word.text == wanted_word(sheet.month))
  hers.any(word => word.days.all(day => next.at(day) != blank))
    and not hers.any(word => word.days.all(day => sheet.at(day) != blank))
}

// Gives the next word of a finished sheet, which takes no search.
pub fn Lead.toward(finish: Sheet, sheet: Sheet, aim: Aim, dictionary: Dictionary) -> Lead {
  require not sheet.is_full() and finish.keeps_letters_of(sheet)
  claim result.is_sound(sheet, aim, dictionary)

  gap = sheet.first_blank_day() else panic("the sheet isn't full")
  cuts = Reading(finish, :writer, dictionary, Taste { intended_cuts: sheet.spaces() }).cuts
  from = cuts.last_where(cut => cut < gap) else panic("the first cut is 0")
  to = cuts.first_where(cut => cut >= gap) else panic("a finished sheet is all words")
  idea = Idea { first_day: from + 1, word: finish.cells[from..to], traveler: [] }
  Lead(idea, finish.cells, sheet, aim, dictionary)
}

// Returns the ideas with a key first, and then the most promising. It can miss some if it gives up.
pub fn find_ideas(sheet: Sheet, aim: Aim, words: Vocabulary, limit: Int) -> List<Lead> {
  claim limit < 0 or result.size <= limit
  claim every lead in result { lead.is_sound(sheet, aim, words.dictionary) }

  // The ideas keep to the writer's latest space, unless that leaves no way on.
  written = (sheet.first_blank_day() else return []) - 1
  var search = Search(sheet, aim, max_steps_for_ideas), tried = Set<Int>()
  for space in reverse [0] + sheet.spaces() {
    if space > written or not words.trie.divides(sheet.cells[..space]) { continue }
    untried = beginnings_between(space, written, sheet, words.trie)
      .filter(((node, _)) => not tried.has(node))
    leads = best_ideas(untried, sheet, aim, words, limit, edit search)
    if not leads.is_empty() { return leads }
    for (node, _) in untried { tried.add(node) }
  }

  []
}

// Completes the beginnings, and returns the best words that leave a way to meet the aim.
fn best_ideas(
  beginnings: [(Int, Idea)],
  sheet: Sheet,
  aim: Aim,
  words: Vocabulary,
  limit: Int,
  edit search: Search,
) -> List<Lead> {
  proved require every found in beginnings {
    found.1.suits(sheet) and sheet.first_blank_day() == found.1.first_day + found.1.word.size
  }

  claim limit < 0 or result.size <= limit
  claim every lead in result { lead.is_sound(sheet, aim, words.dictionary) }

  var candidates = List<(Int, Idea)>()
  for (node, start) in beginnings {
    collect_words(node, start, sheet, words.trie, edit candidates)
  }

  candidates.sort_by(((rank, _)) => rank)
  places = if aim.secret_word { hiding_places(sheet) } else { [] }
  var leads = List<Lead>()
  for needs_key in [true, false] {
    invariant every lead in leads { lead.is_sound(sheet, aim, words.dictionary) }

    for (_, idea) in candidates {
      invariant every lead in leads { lead.is_sound(sheet, aim, words.dictionary) }

      if leads.size == limit { break }
      if needs_key and not places.any(place => idea.fills(place, sheet)) { continue }
      if leads.any(other => other.idea.word == idea.word) { continue }
      opening = sheet.text_for(:writer)[..idea.first_day - 1] + idea.word
      :found(letters) = search.finish(opening, words) else continue
      lead = Lead(idea, letters, sheet, aim, words.dictionary)
      if lead.has_key == needs_key { leads.push(lead) }
    }
  }

  leads
}

// Says whether the place lacks some letters of her word, and the idea has them all.
fn Idea.fills(self, place: HidingPlace, sheet: Sheet) -> Bool {
  place.days.all(day => {
    sheet.at(day) != blank or @word.get(day - @first_day) == place.sheet.at(day)
  }) and place.days.any(day => sheet.at(day) == blank)
}

// Returns each way that the writer's next word could have begun, with its node in the trie.
fn beginnings_between(space: Int, written: Int, sheet: Sheet, trie: Trie) -> List<(Int, Idea)> {
  claim every found in result {
    found.1.suits(sheet) and found.1.first_day + found.1.word.size == written + 1
  }

  skipped = sheet.month.mondays().count(day => day <= written)
  traveler = trie.follow(sheet.text_for(:traveler)[..written - skipped])
  var found = List<(Int, Idea)>()
  for cut in space..=written {
    word = sheet.cells[cut..written]
    if trie.divides(sheet.cells[space..cut]) and trie.find(word) is some(node) {
      found.push((node, Idea { first_day: cut + 1, word, traveler }))
    }
  }

  found
}

// Extends an idea by every letter that leaves the traveler something to read.
fn collect_words(node: Int, idea: Idea, sheet: Sheet, trie: Trie, edit found: List<(Int, Idea)>) {
  proved require idea.suits(sheet)
    and sheet.first_blank_day() is some(day)
    and idea.first_day <= day <= idea.first_day + idea.word.size
  proved require every each in found { each.1.fills_a_gap(sheet) }
  claim every each in found { each.1.fills_a_gap(sheet) }

  day = idea.last_day() + 1
  for branch in trie.branches(node) {
    if not fits(branch.letter, day, sheet) { continue }
    traveler = traveler_after(idea.traveler, branch.letter, day, sheet, trie)
    if traveler.is_empty() { continue }
    longer = Idea { first_day: idea.first_day, word: idea.word + [branch.letter], traveler }
    collect_words(branch.node, longer, sheet, trie, edit found)
    if trie.familiarity(branch.node) is some(familiarity) {
      found.push((rank(longer, familiarity, sheet), longer))
    }
  }
}

fn fits(letter: u8, day: Int, sheet: Sheet) -> Bool {
  sheet.month.has_day(day) and (sheet.at(day) == blank or sheet.at(day) == letter)
}

// Returns everywhere that the traveler could be once a letter has been written on a day.
fn traveler_after(nodes: [Int], letter: u8, day: Int, sheet: Sheet, trie: Trie) -> List<Int> {
  if sheet.month.is_monday(day) { nodes } else { trie.advance(nodes, letter) }
}

// The lowest rank is best. It goes to fresh, familiar words that get past the hard parts, which are
// Mondays and the end of the month, and that leave the traveler between words too.
fn rank(idea: Idea, familiarity: Familiarity, sheet: Sheet) -> Int {
  var points = 2 * familiarity.cost
  if sheet.month.days_until_monday(idea.first_day) < idea.word.size { points -= 3 }
  if idea.last_day() == sheet.month.days { points -= 6 }
  if not idea.traveler.has(root) { points += 5 }
  if idea.word.size < 3 { points += 2 }
  if sheet.spells_out(idea.word) { points += 6 }
  points * 10 + scatter(idea.word, idea.first_day)
}

// This mixes ideas of about the same merit, so that they don't all begin with A.
pub fn scatter(word: [u8], seed: Int) -> Int {
  var hash = seed
  for letter in word { hash = (hash * 131 + letter) % 1009 }
  hash % 50
}
