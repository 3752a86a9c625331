// The calendar that the player writes on, with its tools.
import icons { Icon }
import ../game
import ../rules/calendar { ordinal, year }
import ./month_grid { MonthGrid }

pub view Board() {
  <section class="paper board">
    <header>
      <h2>"{game.sheet.month.title} " <span>{year}</span></h2>
    </header>
    <div
      id="calendar"
      role="application"
      aria-label="Calendar"
      aria-describedby="pen"
      tabindex="0"
      autofocus
      on.keydown.space.prevent={game.strike([:space])}
      on.keydown.left.prevent={game.move_pen(-1)}
      on.keydown.right.prevent={game.move_pen(1)}
      on.keydown.up.prevent={game.move_pen(-7)}
      on.keydown.down.prevent={game.move_pen(7)}
    >
      <MonthGrid
        sheet={game.sheet}
        verdict={game.verdict}
        pen={game.pen}
        on.pick={game.place_pen(value, :across)}
      />
    </div>
    <footer>
      <PenNote/>
      <button
        class="ghost small"
        disabled={not game.history.can_undo()}
        on.click={game.step_back()}
      >
        <Icon name={icons.undo_2}/>"Undo"
      </button>
      <button class="ghost small" disabled={game.sheet.is_empty()} on.click={game.clear()}>
        <Icon name={icons.eraser}/>"Clear"
      </button>
    </footer>
  </section>
}

view PenNote() {
  day = game.pen.day

  <p id="pen" role="status">
    if game.verdict.is_delivered() {
      <strong>"Delivered! You can both read every word."</strong>
    } else if not game.sheet.month.has_day(day) {
      "That’s the end of the month. Pick a day to change it."
    } else if game.pen.direction == :down {
      "Type down the Mondays, from the {ordinal(day)}."
    } else if game.sheet.month.is_monday(day) {
      "Type a letter for Monday the {ordinal(day)}. She’ll skip it."
    } else {
      "Type a letter for the {ordinal(day)}."
    }
  </p>
}
