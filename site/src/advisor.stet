// Asks a worker what's still possible, so that typing never waits for a search. Each answer is
// kept with its question, and is only given out while that's still the question.
import worker
import ./game
import ./links
import ./rules/prospects { Outlook }
import ./rules/sheet { Sheet }
import ./rules/verdict { Stamp }
import ./rules/vocabulary { Vocabulary }
import ./words/english { english }

live letters = game.sheet.without_spaces()
live month = game.sheet.month
live pen_place = (game.pen.day, game.pen.direction)

var assessed: (Sheet, Outlook)? = none

// This is none until the search is done.
pub live outlook: Outlook? = if @assessed is some((sheet, found)) and sheet == @letters {
  found
} else {
  none
}

// Losses are counted from the last sheet that had an answer, so that fast typing hides none.
var last_seen = game.sheet.without_spaces()
var is_news = false

// These are the stamps that the latest change ruled out, until the pen moves on.
pub live lost: List<Stamp> = if @is_news and @outlook is some(found) { found.lost } else { [] }

task count_losses_from_each_opening {
  restart on @month

  @last_seen = @letters
}

task drop_old_news {
  restart on @pen_place

  @is_news = false
}

task advise {
  await until not links.has_message
  loop {
    var helper = await worker.keep(() => Vocabulary(english())) else {
      // Its script didn't load, which may be mended by the time of the next try.
      await sleep(2s)
      continue
    }

    loop {
      await until @outlook is none
      await assess_stamps(edit helper)
    }
  }
}

fn assess_stamps(edit helper: worker.Kept<Vocabulary>) {
  sheet = @letters
  before = @last_seen
  found = await helper.run(words => Outlook(sheet, before, words))
  if sheet != @letters { return }
  @assessed = (sheet, found)
  @last_seen = sheet
  @is_news = true
}
