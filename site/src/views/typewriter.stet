// Keys for a touch screen. The calendar isn't a text field, so the device's own never appear.
import icons { Icon }
import ../focus
import ../game
import ../rules/sheet { Letter }

// These keys write on the calendar, so they give way to the device's own while a word is typed.
pub view Typewriter(is_typing_a_word: Bool) {
  var is_mid_press = false

  // A press outside the word's box takes its focus. If the keys came back then, the press would end
  // on one of them, and what it began on would get no click.
  task outlast_the_press {
    loop {
      await Window.wait_for(["mousedown"])
      if not is_typing_a_word { continue }
      @is_mid_press = true

      // A disabled button swallows its mouseup, and a drag or a menu has none.
      await Window.wait_for(["mouseup", "pointerup", "pointercancel", "contextmenu"])
      @is_mid_press = false
    }
  }

  <div
    class="typewriter"
    class.away={is_typing_a_word or @is_mid_press}
    role="group"
    aria-label="Typewriter"
    on.mousedown={focus.stay_put(event)}
  >
    <div class="keys"><LetterKeys letters="QWERTYUIOP"/></div>
    <div class="keys"><LetterKeys letters="ASDFGHJKL"/></div>
    <div class="keys">
      <button class="plain broad" aria-label="Space" on.click={game.strike([:space])}>
        <Icon name={icons.space}/>
      </button>
      <LetterKeys letters="ZXCVBNM"/>
      <button class="plain broad" aria-label="Backspace" on.click={game.strike([:backspace])}>
        <Icon name={icons.delete}/>
      </button>
    </div>
  </div>
}

view LetterKeys(letters: Str) {
  for index in 0..letters.size {
    letter = Letter(letters[index])
    <button class="plain" on.click={game.strike([:letter(letter)])}>"{Char(letter)}"</button>
  }
}
