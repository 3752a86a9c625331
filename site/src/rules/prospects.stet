// Says whether stamps are still possible on a sheet, and if not, why.
import ./aim { Aim }
import ./calendar { Reader }
import ./dictionary { Dictionary }
import ./hiding { can_hide, hiding_places, has_a_place, reads_at, stays_written_out }
import ./patterns { could_be_words, fits_pattern }
import ./puzzles { wanted_word }
import ./search { Search }
import ./sheet { Sheet, blank }
import ./verdict { Stamp, judge }
import ./vocabulary { Vocabulary }

part proofs/prospects

// The last is for when a search has tried everything. The others need no search.
pub type Obstacle = unreadable(Reader) | no_monday_word | written_out | no_hiding_place | no_way

// What's `possible` comes with a finished sheet that shows it.
pub type Prospect = possible(Sheet) | ruled_out(Obstacle) | unknown

// A step takes about 5 µs in a browser. A result has to come within a second, and may have to wait
// for the searches of the sheet before, so both have to be short.
const max_steps_for_a_stamp = 24_000
pub const max_steps_for_ideas = 40_000

// Says whether `finish` is the sheet with its blank days filled, so that it earns those stamps.
pub fn is_finish(finish: Sheet, sheet: Sheet, aim: Aim, dictionary: Dictionary) -> Bool {
  finish.keeps_letters_of(sheet) and aim.is_met_by(judge(finish, dictionary))
}

// What's possible can be earned, and what's ruled out for a plain reason can't, however the blank
// days are filled.
pub spec fn Prospect.is_sound(self, sheet: Sheet, aim: Aim, dictionary: Dictionary) -> Bool {
  match self {
    :possible(finish) => is_finish(finish, sheet, aim, dictionary)
    :ruled_out(obstacle) => obstacle == :no_way
      or every finish: Sheet { not is_finish(finish, sheet, aim, dictionary) }
    :unknown => true
  }
}

// The search only proposes. It's the judge who decides what its letters earn.
pub fn checked_finish(letters: [u8], sheet: Sheet, aim: Aim, dictionary: Dictionary) -> Sheet {
  claim is_finish(result, sheet, aim, dictionary)

  finish = sheet.with_letters(letters, sheet.month.all_days()) else panic("a letter was changed")
  if not is_finish(finish, sheet, aim, dictionary) { panic("a search missed its aim") }
  finish
}

// `hint` is a finished sheet that may suit this one, such as the one that an idea was leading to.
pub fn assess(sheet: Sheet, aim: Aim, words: Vocabulary, hint: Sheet? = none) -> Prospect {
  claim result.is_sound(sheet, aim, words.dictionary)
  claim if hint is some(finish) and is_finish(finish, sheet, aim, words.dictionary) {
    result is :possible(_)
  }

  claim if sheet.cells.count(cell => cell == blank) <= 5 { result != :unknown }

  if hint is some(finish) and is_finish(finish, sheet, aim, words.dictionary) {
    return :possible(finish)
  }

  if plain_obstacle(sheet, aim, words) is some(obstacle) { return :ruled_out(obstacle) }
  var search = Search(sheet, aim, max_steps_for_a_stamp)
  match search.finish([], words) {
    :found(letters) => :possible(checked_finish(letters, sheet, aim, words.dictionary))
    :impossible => :ruled_out(:no_way)
    :gave_up => :unknown
  }
}

fn plain_obstacle(sheet: Sheet, aim: Aim, words: Vocabulary) -> Obstacle? {
  claim if result is not none {
    every finish: Sheet { not is_finish(finish, sheet, aim, words.dictionary) }
  }

  for reader in Reader.all {
    if not could_be_words(sheet.text_for(reader), words.patterns, words.dictionary) {
      return :unreadable(reader)
    }
  }

  if aim.monday_word and not fits_a_word(sheet.monday_text(), words.dictionary) {
    return :no_monday_word
  }

  prove every finish: Sheet {
    if aim.secret_word and is_finish(finish, sheet, aim, words.dictionary) {
      not sheet.spells_out(wanted_word(sheet.month)) and can_hide(sheet)
    }
  } by {
    if aim.secret_word and is_finish(finish, sheet, aim, words.dictionary) {
      stays_written_out(sheet, finish)
      is_hidden_somewhere(sheet, finish, aim, words.dictionary)
    }
  }

  if aim.secret_word and sheet.spells_out(wanted_word(sheet.month)) { return :written_out }
  if aim.secret_word and hiding_places(sheet).is_empty() { return :no_hiding_place }
  none
}

fn fits_a_word(pattern: [u8], dictionary: Dictionary) -> Bool {
  dictionary.entries.any((word, _) => fits_pattern(word, pattern))
}

pub type Outlook { by_stamp: List<Prospect> }

pub fn Outlook.new(sheet: Sheet, words: Vocabulary, hint: Sheet? = none) -> Outlook {
  claim every stamp: Stamp {
    result.of(stamp).is_sound(sheet, Aim.of(stamp), words.dictionary)
  }

  Outlook { by_stamp: assess_each(sheet, words, hint) }
}

pub fn Outlook.of(self, stamp: Stamp) -> read Prospect { @by_stamp[Int(stamp)] }

// Every stamp needs Delivered, so the others are only searched for if that's possible.
fn assess_each(sheet: Sheet, words: Vocabulary, hint: Sheet?) -> List<Prospect> {
  claim result.size == Stamp.all.size and every stamp: Stamp {
    result[Int(stamp)].is_sound(sheet, Aim.of(stamp), words.dictionary)
  }

  delivered = assess(sheet, Aim {}, words, hint: hint)
  Stamp.all.map(stamp => {
    if stamp == :delivered {
      delivered
    } else if delivered is :possible(_) {
      assess(sheet, Aim.of(stamp), words, hint: hint)
    } else if plain_obstacle(sheet, Aim.of(stamp), words) is some(obstacle) {
      :ruled_out(obstacle)
    } else {
      delivered
    }
  })
}
