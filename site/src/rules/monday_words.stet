// Suggests a word for the Mondays to spell.
import ./aim { Aim }
import ./prospects { checked_finish, is_finish, max_steps_for_ideas }
import ./scatter { scatter }
import ./search { Search, has_few_blanks }
import ./sheet { Sheet, alphabet }
import ./track { Track }
import ./vocabulary { Vocabulary }

// Returns a finished sheet for each word, with the most familiar first. It can miss some if it
// gives up.
pub fn find_monday_words(sheet: Sheet, aim: Aim, words: Vocabulary, limit: Int) -> List<Sheet> {
  require aim.monday_word
  claim limit < 0 or result.size <= limit
  claim every finish in result { is_finish(finish, sheet, aim, words.dictionary) }

  var finishes = List<Sheet>(), steps_left = max_steps_for_ideas
  for word in candidates(sheet, words) {
    if finishes.size == limit or (steps_left <= 0 and not has_few_blanks(sheet)) { break }
    planned = sheet.with_letters(word, sheet.month.mondays()) else panic("the word fits")

    // One hard word leaves most of the steps for the others.
    var search = Search(planned, aim, max_steps_for_ideas / 10)
    if search.finish([], words) is :found(letters) {
      finishes.push(checked_finish(letters, sheet, aim, words.dictionary))
    }

    steps_left -= search.steps
  }

  finishes
}

// A word is passed over at once if the writer couldn't have one of its letters on that Monday.
fn candidates(sheet: Sheet, words: Vocabulary) -> List<List<u8>> {
  choices = sheet.month.mondays().map(day => {
    alphabet.filter(letter => {
      sheet.with_letters([letter], [day]) is some(planned)
        and Track(planned, :writer, words.patterns).is_readable()
    })
  })

  var ranked = List<(Int, Int, List<u8>)>()
  for word, familiarity in words.dictionary.entries {
    if word.size == choices.size and is_spelled_from(word, choices) {
      ranked.push((familiarity.cost, scatter(word, 0), word))
    }
  }

  ranked.sorted().map(((_, _, word)) => word)
}

fn is_spelled_from(word: [u8], choices: [List<u8>]) -> Bool {
  for index, letter in word {
    if not choices[index].has(letter) { return false }
  }

  true
}
