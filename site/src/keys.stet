// What each key and a paste do. Most work anywhere, but the arrows and Space need the calendar's
// focus.
import widgets/shortcuts
import widgets/toasts
import ./focus
import ./game
import ./rules/pen { Keystroke, keystrokes_for }

pub type Command = undo | redo

pub live commands = [
  shortcuts.Command { id: Command.undo, label: "Undo", keys: "mod+z" },
  shortcuts.Command { id: Command.redo, label: "Redo", keys: "mod+shift+z" },
]

var listener = shortcuts.Listener()

pub fn press(event: KeyEvent) {
  if @listener.press(event, @commands) is some(command) {
    match command {
      :undo => game.step_back()
      :redo => game.step_forward()
    }

    return
  }

  if is_for_the_browser(event) { return }
  match event.key {
    "Backspace" => game.strike([:backspace])
    "Delete" => game.strike([:delete])
    key if Keystroke.of_letter_key(key) is some(letter) => game.strike([letter])
    else => return
  }

  event.prevent_default()
  focus.to_calendar()
}

pub fn press_on_calendar(event: KeyEvent) {
  if is_for_the_browser(event) { return }
  match event.key {
    " " => game.strike([:space])
    "ArrowLeft" => game.move_pen(-1)
    "ArrowRight" => game.move_pen(1)
    "ArrowUp" => game.move_pen(-7)
    "ArrowDown" => game.move_pen(7)
    else => return
  }

  event.prevent_default()
}

// Meta, Ctrl or Alt makes a key one of the browser's shortcuts, unless it's typing an accent.
fn is_for_the_browser(event: KeyEvent) -> Bool {
  event.meta or ((event.ctrl or event.alt) and not types_an_accent(event))
}

// Many keyboards type an accent with Option or AltGr, but Alt with a digit's key picks a tab.
fn types_an_accent(event: KeyEvent) -> Bool {
  event.alt and not event.key.is_ascii() and not event.code.starts_with("Digit")
}

pub fn paste(text: Str) {
  game.strike(keystrokes_for(text)) catch other { say_why_not(other.letter) }
}

// Unlike a plain toast, one with a button goes when its action is stopped.
action say_why_not(letter: Char) {
  restart if running

  reason = "Nothing was written, since “{letter}” isn’t a letter from A to Z."
  _ = await toasts.show_with_button(reason, "OK", kind: :warning)
}

task drop_old_refusal {
  restart on game.sheet

  say_why_not.stop()
}
