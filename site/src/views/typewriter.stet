// Keys for a touch screen. The calendar isn't a text field, so the device's own never appear.
import icons { Icon }
import page
import ../focus
import ../game
import ../rules/sheet { Letter }

// A press outside the box of My words takes its focus. If the keys came back then, the press would
// end on one of them, and what it began on would get no click.
pub action stay_away_for_this_press() {
  restart if running

  if page.exists("#new-word:focus") {
    // A disabled button swallows its mouseup, and a drag or a menu has none.
    await Window.wait_for(["mouseup", "pointerup", "pointercancel", "contextmenu"])
  }
}

pub view Typewriter() {
  <div
    class="typewriter"
    class.away={stay_away_for_this_press.running}
    role="group"
    aria-label="Typewriter"
    on.mousedown={focus.stay_put(event)}
  >
    <div class="keys"><LetterKeys letters="QWERTYUIOP"/></div>
    <div class="keys"><LetterKeys letters="ASDFGHJKL"/></div>
    <div class="keys">
      <button class="plain broad" aria-label="Space" on.click={game.strike([:space])}>
        <Icon name={icons.space}/>
      </button>
      <LetterKeys letters="ZXCVBNM"/>
      <button class="plain broad" aria-label="Backspace" on.click={game.strike([:backspace])}>
        <Icon name={icons.delete}/>
      </button>
    </div>
  </div>
}

view LetterKeys(letters: Str) {
  for index in 0..letters.size {
    letter = Letter(letters[index])
    <button class="plain" on.click={game.strike([:letter(letter)])}>"{Char(letter)}"</button>
  }
}
