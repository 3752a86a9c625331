// Asks a worker what's still possible and what to suggest, so that typing never waits for a search.
// Each answer is kept with its question, and is only given out while that's still the question.
import worker
import ./game
import ./links
import ./rules/advice { Advice, Request, Suggestion, advise }
import ./rules/aim { Aim }
import ./rules/calendar { Month }
import ./rules/own_words { OwnWords }
import ./rules/prospects { Outlook }
import ./rules/sheet { Sheet, blank }
import ./rules/verdict { Stamp }
import ./rules/vocabulary { Vocabulary }
import ./saves
import ./words/english { english }

live letters = game.sheet.without_spaces()
live month = game.sheet.month
live pen_place = (game.pen.day, game.pen.direction)

var assessed: (Sheet, OwnWords, Outlook)? = none

// This is none until the search is done.
pub live outlook: Outlook? = if @assessed is some((sheet, own, found))
    and sheet == @letters
    and own == saves.own_words {
  found
} else {
  none
}

// Losses are counted from the last sheet that had an answer, so that fast typing hides none.
var last_seen = game.sheet.without_spaces()
var is_news = false

// These are the stamps that the latest change ruled out, until the pen moves on.
pub live lost: List<Stamp> = if @is_news and @outlook is some(found) { found.lost } else { [] }

task count_losses_from_each_opening {
  restart on @month, game.is_ready

  @last_seen = @letters
}

task drop_old_news {
  restart on @pen_place

  @is_news = false
}

pub var switches = Aim {}
var wants_ideas = false

live is_choosing_mondays = game.pen.direction == :down and game.sheet.monday_text().has(blank)

pub live request = Request {
  sheet: game.sheet,
  switches: @switches,
  topic: if @is_choosing_mondays { :monday_word } else { :next_word },
}

var advised: (Request, OwnWords, Advice)? = none

// This is none until the search is done.
pub live ideas: Advice? = if @advised is some((asked, own, found))
    and asked == @request
    and own == saves.own_words {
  found
} else {
  none
}

// This has the finished sheet that each month's latest suggestion was leading to.
var hints = Map<Month, Sheet>()
live latest_hint: Sheet? = @hints.get(@month)

pub fn set_switches(aim: Aim) { @switches = aim }

pub fn ask_for_ideas(is_wanted: Bool) { @wants_ideas = is_wanted }

pub fn accept(suggestion: Suggestion) {
  // A click may have been aimed at a button that was drawn for an earlier sheet.
  if not (@ideas is some(:offer(offered)) and offered.has(suggestion)) { return }
  @hints[@month] = suggestion.finish
  game.take_suggestion(suggestion)
}

task answer_questions {
  await until not links.has_message
  loop {
    var known = saves.own_words
    var helper = await worker.keep(() => vocabulary_with(known)) else {
      // Its script didn't load, which may be mended by the time of the next try.
      await sleep(2s)
      continue
    }

    loop {
      await until @outlook is none or (@wants_ideas and @ideas is none)
      if known != saves.own_words {
        known = saves.own_words
        await helper.run((edit words) => { words = vocabulary_with(known) })
      } else if @outlook is none {
        await assess_stamps(edit helper)
      } else {
        await find_ideas(edit helper)
      }
    }
  }
}

fn vocabulary_with(own: OwnWords) -> Vocabulary { Vocabulary(own.added_to(english())) }

fn assess_stamps(edit helper: worker.Kept<Vocabulary>) {
  (sheet, own) = (@letters, saves.own_words)
  before = @last_seen
  hint = @latest_hint
  var found = await helper.run(words => Outlook(sheet, before, words, hint: hint))
  if sheet != @letters or own != saves.own_words { return }

  // The worker only has today's words, so it can't see what removing one has lost.
  if @assessed is some((last, old_words, earlier)) and last == before and old_words != own {
    found.count_losses_since(earlier)
  }

  @assessed = (sheet, own, found)
  @last_seen = sheet
  @is_news = true
}

fn find_ideas(edit helper: worker.Kept<Vocabulary>) {
  (asked, own) = (@request, saves.own_words)
  hint = @latest_hint
  found = await helper.run(words => advise(asked, words, hint: hint))
  @advised = (asked, own, found)
}
