// The calendar that the player writes on, with its tools.
import icons { Icon }
import ../advisor
import ../focus
import ../game
import ../keys
import ../lexicon
import ../rules/calendar { ordinal }
import ../rules/sheet { blank }
import ./idea_tray { IdeaTray }
import ./machine { Machine }
import ./month_grid { MonthGrid }
import ./month_heading { MonthHeading }
import ./stamps { names_of }

pub view Board(edit is_traveling: Bool, on.pick: Int) {
  var shows_ideas = false
  live has_tray = @shows_ideas and not game.verdict.is_delivered()

  task search_only_for_an_open_tray {
    restart on @has_tray

    advisor.ask_for_ideas(@has_tray)
  }

  // Nobody should write on a Monday that they can't see, so any writing switches the machine off.
  task stop_machine {
    restart on game.pen, game.sheet

    @is_traveling = false
  }

  <section class="paper board">
    <MonthHeading month={game.sheet.month} is_delivered={game.verdict.is_delivered()}>
      <Machine is_running={edit @is_traveling}/>
    </MonthHeading>
    <div
      id={focus.calendar_id}
      role="application"
      aria-label="Calendar"
      aria-describedby="pen"
      tabindex="0"
      autofocus
      on.keydown={keys.press_on_calendar(event)}
    >
      <MonthGrid
        sheet={game.sheet}
        verdict={game.verdict}
        viewer={if @is_traveling { :traveler } else { :writer }}
        pen={if @is_traveling { none } else { game.pen }}
        on.pick={on.pick(value)}
      />
    </div>
    <footer role="presentation" on.mousedown={focus.stay_put(event)}>
      <PenNote/>
      <button
        class="small"
        aria-pressed={@shows_ideas}
        disabled={game.verdict.is_delivered()}
        on.click={@shows_ideas = not @shows_ideas}
      >
        <Icon name={icons.lightbulb}/>"Ideas"
      </button>
      <button
        class="ghost small"
        disabled={not game.history.can_undo()}
        on.click={game.step_back()}
      >
        <Icon name={icons.undo_2}/>"Undo"
      </button>
      <button
        class="ghost small"
        disabled={not game.history.can_redo()}
        on.click={game.step_forward()}
      >
        <Icon name={icons.redo_2}/>"Redo"
      </button>
      <button class="ghost small" disabled={game.sheet.is_empty()} on.click={game.clear()}>
        <Icon name={icons.eraser}/>"Clear"
      </button>
    </footer>
    if @has_tray { <IdeaTray/> }
  </section>
}

view PenNote() {
  day = game.pen.day

  // She reads on past a blank Monday, into letters that the writer's reading hasn't come to.
  stops_on_monday = game.sheet.first_blank_day() is some(gap) and game.sheet.month.is_monday(gap)

  <p id="pen" role="status">
    if game.verdict.is_delivered() {
      <strong>"Delivered! You can both read every word."</strong>
    } else if lexicon.trie.is_stuck(game.verdict.writer) {
      "Those letters don’t make listed words. Go back and change one."
    } else if lexicon.trie.is_stuck(game.verdict.traveler) and stops_on_monday {
      "Without Mondays, she can’t read that."
    } else if lexicon.trie.is_stuck(game.verdict.traveler) {
      "You can read that, but without Mondays she can’t."
    } else if not advisor.lost.is_empty() and not game.sheet.is_full() {
      <span class="loss">"That rules out {names_of(advisor.lost)}."</span>
    } else if not game.sheet.month.has_day(day) {
      "That’s the end of the month. Pick a day to change it."
    } else if game.pen.direction == :down {
      "Type down the Mondays, from the {ordinal(day)}."
    } else if game.sheet.month.is_monday(day) {
      "Type a letter for Monday the {ordinal(day)}. She’ll skip it."
    } else {
      "Type a letter for the {ordinal(day)}."
    }
  </p>
  <p class="sr-only" role="status">
    if game.sheet.month.has_day(day) and game.sheet.at(day) != blank {
      "The {ordinal(day)} holds {Char(game.sheet.at(day))}."
    }
  </p>
}
