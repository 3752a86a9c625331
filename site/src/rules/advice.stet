// What the Ideas tray offers: next words or Monday words, each of which keeps to the aim.
import ./aim { Aim }
import ./dictionary { Dictionary }
import ./leads { Lead, find_leads }
import ./monday_words { find_monday_words }
import ./prospects { Obstacle, Prospect, assess, is_finish }
import ./sheet { Sheet, blank }
import ./vocabulary { Vocabulary }

const most_suggestions = 40

pub type Topic = next_word | monday_word

// What the tray asks for.
pub data Request { sheet: Sheet, switches: Aim, topic: Topic }

// A Monday word is always meant to earn its stamp, whatever the switches say.
pub fn Request.aim(self) -> Aim {
  claim result.secret_word == @switches.secret_word
  claim result.monday_word == (@switches.monday_word or @topic == :monday_word)

  Aim { ..@switches, monday_word: @switches.monday_word or @topic == :monday_word }
}

pub data Suggestion {
  word: Text,
  // This is what she would read on a next word's days.
  hers: Text = "",
  has_key: Bool = false,
  // These are the sheet once the word is taken, and a way to meet the aim from there.
  next: Sheet,
  finish: Sheet,
}

pub type Advice = offer(List<Suggestion>) | ruled_out(Obstacle) | unknown

spec fn Suggestion.answers(self, request: Request, dictionary: Dictionary) -> Bool {
  sheet = request.sheet
  @next.keeps_letters_of(sheet)
    and is_finish(@finish, @next, request.aim(), dictionary)
    and match request.topic {
      :next_word => sheet.first_blank_day() is some(day) and @next.at(day) != blank
      :monday_word => every day in 1..=sheet.month.days {
        @next.at(day) == if sheet.month.is_monday(day) { @finish.at(day) } else { sheet.at(day) }
      }
    }
}

// `hint` is the finish of the suggestion that was last taken. A search that once found it might
// give up on the next sheet, but with the hint there's always a next word.
pub fn advise(request: Request, words: Vocabulary, hint: Sheet? = none) -> Advice {
  claim if result is :offer(suggestions) {
    every suggestion in suggestions { suggestion.answers(request, words.dictionary) }
  }

  claim if result is :ruled_out(obstacle) {
    Prospect.ruled_out(obstacle).is_sound(request.sheet, request.aim(), words.dictionary)
  }

  claim if hint is some(finish)
      and is_finish(finish, request.sheet, request.aim(), words.dictionary)
      and not request.sheet.is_full() {
    result is :offer(suggestions) and not suggestions.is_empty()
  }

  (sheet, aim, dictionary) = (request.sheet, request.aim(), words.dictionary)
  prospect = assess(sheet, aim, words, hint: hint)
  if prospect is :ruled_out(obstacle) { return :ruled_out(obstacle) }
  if sheet.is_full() { return :offer([]) }

  found = match request.topic {
    :next_word => find_leads(sheet, aim, words, most_suggestions)
      .map(lead => suggest_next_word(lead, sheet, dictionary))
    :monday_word => find_monday_words(sheet, aim, words, most_suggestions)
      .map(finish => suggest_monday_word(finish, sheet))
  }

  if not found.is_empty() { return :offer(found) }
  :possible(finish) = prospect else return :unknown
  :offer([
    match request.topic {
      :next_word =>
        suggest_next_word(Lead.toward(finish, sheet, aim, dictionary), sheet, dictionary)
      :monday_word => suggest_monday_word(finish, sheet)
    },
  ])
}

fn suggest_next_word(lead: Lead, sheet: Sheet, dictionary: Dictionary) -> Suggestion {
  claim result.next == lead.idea.written_on(sheet) and result.finish == lead.finish

  Suggestion {
    word: lead.idea.word.utf8_lossy(),
    hers: lead.idea.as_traveler_reads(sheet, dictionary),
    has_key: lead.has_key,
    next: lead.idea.written_on(sheet),
    finish: lead.finish,
  }
}

fn suggest_monday_word(finish: Sheet, sheet: Sheet) -> Suggestion {
  proved require finish.month == sheet.month
  claim result.finish == finish and result.next.month == sheet.month
  claim every day in 1..=sheet.month.days {
    result.next.at(day) == if sheet.month.is_monday(day) { finish.at(day) } else { sheet.at(day) }
  }

  var next = sheet
  for day in 1..=sheet.month.days {
    invariant next.month == sheet.month and every other in 1..=sheet.month.days {
      next.at(other)
        == if other < day and sheet.month.is_monday(other) {
          finish.at(other)
        } else {
          sheet.at(other)
        }
    }

    if not sheet.month.is_monday(day) { continue }
    next.set(day, finish.at(day), follows_space: sheet.has_space_before(day))
  }

  Suggestion { word: finish.monday_text().utf8_lossy(), next, finish }
}
