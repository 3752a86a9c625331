// Asks a worker what's still possible and what to suggest, so that typing never waits for a search.
import worker
import ./game
import ./links
import ./rules/advice { Advice, Request, Suggestion, advise }
import ./rules/aim { Aim }
import ./rules/calendar { Month }
import ./rules/losses { Losses }
import ./rules/own_words { OwnWords }
import ./rules/prospects { Outlook }
import ./rules/sheet { Sheet, blank }
import ./rules/verdict { Stamp }
import ./rules/vocabulary { Vocabulary }
import ./saves
import ./words/english { english }

// What a search found, with what it was asked and the player's words at the time.
data Finding<Q, R> { question: Q, own_words: OwnWords, found: R }

// Gives what was found, unless the question or the words have changed since.
fn current<Q: Equal, R: Copy>(finding: Finding<Q, R>?, question: Q) -> R? {
  latest = try finding
  if latest.question != question or latest.own_words != saves.own_words { return none }
  latest.found
}

// Spaces have no say in what's possible, so typing one starts no search.
live unspaced_sheet = game.sheet.without_spaces()
live month = game.sheet.month
live pen_place = (game.pen.day, game.pen.direction)

var last_outlook: Finding<Sheet, Outlook>? = none

// This is none until the search is done.
pub live outlook = current(@last_outlook, @unspaced_sheet)

var losses = Losses(game.sheet.without_spaces())

// These are the stamps that the latest change ruled out, until the pen moves on.
pub live lost: List<Stamp> = if @outlook is none { [] } else { @losses.news }

task count_losses_from_each_opening {
  restart on @month, game.is_ready

  @losses = Losses(@unspaced_sheet, outlook: @outlook)
}

task drop_old_news {
  restart on @pen_place

  @losses.drop_news()
}

pub var switches = Aim {}
var wants_ideas = false

live is_choosing_mondays = game.pen.direction == :down and game.sheet.monday_text().has(blank)

pub live request = Request {
  sheet: game.sheet,
  switches: @switches,
  topic: if @is_choosing_mondays { :monday_word } else { :next_word },
}

var last_ideas: Finding<Request, Advice>? = none

// This is none until the search is done.
pub live ideas = current(@last_ideas, @request)

// This has the finished sheet that each month's latest suggestion was leading to.
var hints = Map<Month, Sheet>()
live latest_hint: Sheet? = @hints.get(@month)

pub fn set_switches(aim: Aim) { @switches = aim }

pub fn ask_for_ideas(is_wanted: Bool) { @wants_ideas = is_wanted }

pub fn accept(suggestion: Suggestion) {
  // A click may have been aimed at a button that was drawn for an earlier sheet.
  if not (@ideas is some(:offer(offered)) and offered.has(suggestion)) { return }
  @hints[@month] = suggestion.finish
  @losses.note_new_hint()
  game.take_suggestion(suggestion)
}

task run_searches {
  await until not links.has_message
  loop {
    var known = saves.own_words
    var helper = await worker.keep(() => vocabulary_with(known)) else {
      // Its script didn't load, which may be mended by the time of the next try.
      await sleep(2s)
      continue
    }

    loop {
      await until @outlook is none or (@wants_ideas and @ideas is none)
      if known != saves.own_words {
        known = saves.own_words
        await helper.run((edit words) => { words = vocabulary_with(known) })
      } else if @outlook is none {
        await fetch_outlook(edit helper)
      } else {
        await fetch_ideas(edit helper)
      }
    }
  }
}

fn vocabulary_with(own: OwnWords) -> Vocabulary { Vocabulary(own.added_to(english())) }

fn fetch_outlook(edit helper: worker.Kept<Vocabulary>) {
  (sheet, own_words, hint, earlier) = (@unspaced_sheet, saves.own_words, @latest_hint, @losses)
  (found, counted) = await helper.run(words => {
    now = Outlook(sheet, words, hint: hint)
    (now, earlier.after(sheet, now, words, hint: hint))
  })

  // A result that comes too late is dropped, and its losses are counted with the next one's.
  finding = Finding { question: sheet, own_words, found }
  if current(finding, @unspaced_sheet) is none { return }
  @last_outlook = finding
  @losses = counted
}

fn fetch_ideas(edit helper: worker.Kept<Vocabulary>) {
  (question, own_words, hint) = (@request, saves.own_words, @latest_hint)
  found = await helper.run(words => advise(question, words, hint: hint))
  @last_ideas = Finding { question, own_words, found }
}
