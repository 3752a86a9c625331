// Suggests a word for the Mondays to spell.
import ./aim { Aim }
import ./dictionary { Dictionary }
import ./ideas { max_steps_for_ideas, scatter }
import ./patterns { fits_pattern }
import ./prospects { checked_finish, is_finish }
import ./search { Search, has_few_blanks }
import ./sheet { Sheet }
import ./vocabulary { Vocabulary }

// Returns a finished sheet for each word, with the most familiar first. It can miss some if it
// gives up.
pub fn find_monday_words(sheet: Sheet, aim: Aim, words: Vocabulary, limit: Int) -> List<Sheet> {
  require aim.monday_word
  claim limit < 0 or result.size <= limit
  claim every finish in result { is_finish(finish, sheet, aim, words.dictionary) }

  var finishes = List<Sheet>(), steps_left = max_steps_for_ideas
  for word in fitting_words(sheet.monday_text(), words.dictionary) {
    if finishes.size == limit or (steps_left <= 0 and not has_few_blanks(sheet)) { break }
    planned = sheet.with_letters(word, sheet.month.mondays()) else panic("the word fits")

    // One hard word leaves most of the steps for the others.
    var search = Search(planned, aim, max_steps_for_ideas / 20)
    if search.finish([], words) is :found(letters) {
      finishes.push(checked_finish(letters, sheet, aim, words.dictionary))
    }

    steps_left -= search.steps
  }

  finishes
}

fn fitting_words(pattern: [u8], dictionary: Dictionary) -> List<List<u8>> {
  var ranked = List<(Int, Int, List<u8>)>()
  for word, familiarity in dictionary.entries {
    if fits_pattern(word, pattern) { ranked.push((familiarity.cost, scatter(word, 0), word)) }
  }

  ranked.sorted().map(((_, _, word)) => word)
}
