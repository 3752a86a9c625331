// The stamps that the latest change lost: those that are ruled out now, and weren't before it.
import ./prospects { Outlook }
import ./sheet { Sheet }
import ./verdict { Stamp }
import ./vocabulary { Vocabulary }

pub type Losses {
  // They're counted from the last sheet that had a result, so that fast typing hides none.
  since: Sheet,
  // This is that result, which had the words of its time. Without it, the sheet is searched again.
  outlook: Outlook?,
  // These are the ones to tell of.
  pub readonly news: List<Stamp> = [],
}

pub fn Losses.new(take since: Sheet, take outlook: Outlook? = none) -> Losses {
  Losses { since, outlook }
}

// Counts what a change to the sheet or the words has lost. `now` is the outlook that it left.
pub fn Losses.after(
  self,
  sheet: Sheet,
  now: Outlook,
  words: Vocabulary,
  hint: Sheet? = none,
) -> Losses {
  claim every stamp in result.news { now.of(stamp) is :ruled_out(_) }
  claim if @outlook is some(before) {
    every stamp: Stamp {
      result.news.has(stamp)
        == (now.of(stamp) is :ruled_out(_) and before.of(stamp) is not :ruled_out(_))
    }
  }

  var news = Stamp.all.filter(stamp => now.of(stamp) is :ruled_out(_))
  if not news.is_empty() {
    before = @outlook else if @since == sheet { now } else { Outlook(@since, words, hint: hint) }
    news = news.filter(stamp => before.of(stamp) is not :ruled_out(_))
  }

  Losses { since: sheet, outlook: now, news }
}

pub fn Losses.drop_news(edit self) { @news.clear() }

// A new hint can settle a sheet whose search gave up, and show that a stamp was gone already.
pub fn Losses.note_new_hint(edit self) {
  if @outlook is some(known) and known.of(:delivered) == :unknown { @outlook = none }
}
