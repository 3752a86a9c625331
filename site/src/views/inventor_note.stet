// The inventor's note for this month, which gives way to her reply once a message is delivered.
import icons { Icon }
import ../advisor
import ../focus
import ../game
import ../links
import ../rules/calendar { Month }
import ../rules/puzzles { wanted_word }
import ../story
import ./stamps { Stamps }

pub view InventorNote() {
  month = game.sheet.month

  <section class="paper note" aria-label="From the inventor">
    <p class="message" role="status"><NoteText month={month}/></p>
    if game.verdict.secret == :hidden and not game.verdict.is_delivered() {
      <p class="aside">"She can read {wanted_word(month)}. Now finish the month."</p>
    } else if game.verdict.secret == :given_away {
      <p class="aside">
        "You wrote {wanted_word(month)} yourself. Split it with a Monday’s letter."
      </p>
    }
    <Stamps
      earned={game.verdict.stamps()}
      wanted={wanted_word(month)}
      is_unfinished={not game.sheet.is_full()}
      outlook={advisor.outlook}
    />
    <div class="actions" role="presentation" on.mousedown={focus.stay_put(event)}>
      if game.verdict.is_delivered() and month.next() is some(next) {
        <button
          class="primary small"
          on.click={
            game.open(next)
            focus.to_calendar()
          }
        >
          "On to {next.title}" <Icon name={icons.arrow_right}/>
        </button>
      }
      if game.message is some(message) {
        <button class="small" on.click={links.copy_link(message)}>
          <Icon name={icons.link}/>"Copy link"
        </button>
      }
      <a class="button ghost small" href={links.link_to_answer(month)}>
        <Icon name={icons.eye}/>"See an answer"
      </a>
    </div>
  </section>
}

view NoteText(month: Month) {
  if game.verdict.earns(:secret_word) {
    "“" <b>{wanted_word(month)}</b> "! {story.thanks(month)}”"
  } else if game.verdict.is_delivered() {
    "“Your message came, and I could read every word! I was still hoping for "
    <b>{wanted_word(month)}</b> ".”"
  } else {
    "“{story.note(month)} Send me the word " <b>{wanted_word(month)}</b> ", for my eyes only.”"
  }
}
