// Suggests the writer's next word. Each idea comes with a way to earn the stamps aimed at.
import ./aim { Aim }
import ./dictionary { Dictionary }
import ./division { Taste }
import ./hiding { HidingPlace, hiding_places }
import ./ideas { Idea }
import ./prospects { checked_finish, is_finish, max_steps_for_ideas }
import ./puzzles { wanted_word }
import ./reading { Reading }
import ./search { Search }
import ./sheet { Sheet, blank }
import ./stems { ideas_from, stems_between }
import ./verdict { judge }
import ./vocabulary { Vocabulary }

// An idea with a finished sheet that it leads to. It has a key if it completes her word.
pub data Lead { idea: Idea, finish: Sheet, has_key: Bool }

// Taking the idea changes no letter that's already written, and the aim can be met from there.
pub spec fn Lead.is_sound(self, sheet: Sheet, aim: Aim, dictionary: Dictionary) -> Bool {
  @idea.could_come_next(sheet)
    and @idea.written_on(sheet).keeps_letters_of(sheet)
    and (sheet.first_blank_day() is some(day) and @idea.written_on(sheet).at(day) != blank)
    and is_finish(@finish, @idea.written_on(sheet), aim, dictionary)
}

fn Lead.new(idea: Idea, letters: [u8], sheet: Sheet, aim: Aim, dictionary: Dictionary) -> Lead {
  proved require idea.could_come_next(sheet)
  claim result.idea == idea and result.is_sound(sheet, aim, dictionary)

  next = idea.written_on(sheet)
  finish = checked_finish(letters, next, aim, dictionary)
  has_key = aim.secret_word and completes_her_word(sheet, next, judge(finish, dictionary).traveler)
  Lead { idea, finish, has_key }
}

// Her reading of the finished sheet says where the word counts, since TEA doesn't in STEAM.
fn completes_her_word(sheet: Sheet, next: Sheet, finished: Reading) -> Bool {
  hers = finished.words().filter(word => word.text == wanted_word(sheet.month))
  hers.any(word => word.days.all(day => next.at(day) != blank))
    and not hers.any(word => word.days.all(day => sheet.at(day) != blank))
}

// Gives the next word of a finished sheet, which takes no search.
pub fn Lead.toward(finish: Sheet, sheet: Sheet, aim: Aim, dictionary: Dictionary) -> Lead {
  require not sheet.is_full() and finish.keeps_letters_of(sheet)
  claim result.is_sound(sheet, aim, dictionary)

  gap = sheet.first_blank_day() else panic("the sheet isn't full")
  cuts = Reading(finish, :writer, dictionary, Taste { intended_cuts: sheet.spaces() }).cuts
  from = cuts.last_where(cut => cut < gap) else panic("the first cut is 0")
  to = cuts.first_where(cut => cut >= gap) else panic("a finished sheet is all words")
  idea = Idea { first_day: from + 1, word: finish.cells[from..to] }
  Lead(idea, finish.cells, sheet, aim, dictionary)
}

// Returns the leads with a key first, and then the most promising. It can miss some if it gives up.
pub fn find_leads(sheet: Sheet, aim: Aim, words: Vocabulary, limit: Int) -> List<Lead> {
  claim limit < 0 or result.size <= limit
  claim every lead in result { lead.is_sound(sheet, aim, words.dictionary) }

  // The ideas keep to the writer's latest space, unless that leaves no way on.
  written = (sheet.first_blank_day() else return []) - 1
  var search = Search(sheet, aim, max_steps_for_ideas), tried = Set<Int>()
  for space in reverse [0] + sheet.spaces() {
    if space > written or not words.trie.divides(sheet.cells[..space]) { continue }
    untried =
      stems_between(space, written, sheet, words.trie).filter(stem => not tried.has(stem.writer))
    ideas = ideas_from(untried, sheet, words.trie)
    leads = best_leads(ideas, sheet, aim, words, limit, edit search)
    if not leads.is_empty() { return leads }
    for stem in untried { tried.add(stem.writer) }
  }

  []
}

// Returns the first ideas that leave a way to meet the aim, beginning with those that have a key.
fn best_leads(
  ideas: [Idea],
  sheet: Sheet,
  aim: Aim,
  words: Vocabulary,
  limit: Int,
  edit search: Search,
) -> List<Lead> {
  proved require every idea in ideas { idea.could_come_next(sheet) }
  claim limit < 0 or result.size <= limit
  claim every lead in result { lead.is_sound(sheet, aim, words.dictionary) }

  places = if aim.secret_word { hiding_places(sheet) } else { [] }
  var leads = List<Lead>()
  for needs_key in [true, false] {
    invariant every lead in leads { lead.is_sound(sheet, aim, words.dictionary) }

    for idea in ideas {
      invariant every lead in leads { lead.is_sound(sheet, aim, words.dictionary) }

      if leads.size == limit { break }
      if needs_key and not places.any(place => supplies_missing_letters(idea, place, sheet)) {
        continue
      }

      if leads.any(other => other.idea.word == idea.word) { continue }
      opening = sheet.text_for(:writer)[..idea.first_day - 1] + idea.word
      :found(letters) = search.finish(opening, words) else continue
      lead = Lead(idea, letters, sheet, aim, words.dictionary)
      if lead.has_key == needs_key { leads.push(lead) }
    }
  }

  leads
}

// Says whether the place lacks some letters of her word, and the idea has them all.
fn supplies_missing_letters(idea: Idea, place: HidingPlace, sheet: Sheet) -> Bool {
  place.days.all(day => {
    sheet.at(day) != blank or idea.word.get(day - idea.first_day) == place.sheet.at(day)
  }) and place.days.any(day => sheet.at(day) == blank)
}
