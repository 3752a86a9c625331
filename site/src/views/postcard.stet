// A message that came in a link. It can be read and folded, but it never touches the player's own.
import ../lexicon
import ../rules/puzzles { wanted_word }
import ../rules/sheet { Sheet }
import ../rules/verdict { judge }
import ./machine { Machine }
import ./month_grid { MonthGrid }
import ./month_heading { MonthHeading }
import ./readings { Readings }
import ./stamps { Stamps }

pub view Postcard(sheet: Sheet, is_answer: Bool) {
  var is_traveling = false
  live verdict = judge(sheet, lexicon.on_screen)

  <section class="paper">
    <MonthHeading month={sheet.month} is_delivered={@verdict.is_delivered()}>
      <Machine is_running={edit @is_traveling}/>
    </MonthHeading>
    <MonthGrid
      sheet={sheet}
      verdict={@verdict}
      viewer={if @is_traveling { :traveler } else { :writer }}
      pen={none}
    />
  </section>
  <div class="side">
    <Readings sheet={sheet} verdict={@verdict} is_editable={false}/>
    <section class="paper stack">
      <p>
        if is_answer {
          "This is one possible answer for {sheet.month.title}."
        } else {
          "Someone left this message for a time traveler."
        }
        " Pull the lever to see it as she does."
      </p>
      <Stamps earned={@verdict.stamps()} wanted={wanted_word(sheet.month)}/>
      <a class="button primary" href="?">"Write my own"</a>
    </section>
  </div>
}

pub view LostPostcard() {
  <section class="paper stack">
    <h2>"This message seems to have arrived on a Monday"</h2>
    <p>"Its link is damaged, so there’s nothing to read. Ask for it to be sent again."</p>
    <a class="button primary" href="?">"Write my own"</a>
  </section>
}
