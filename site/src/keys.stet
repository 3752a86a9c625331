// What each key does. Most work anywhere, but the arrows and Space need the calendar's focus.
import widgets/shortcuts
import ./game

pub type Command = undo | redo

pub live commands = [
  shortcuts.Command { id: Command.undo, label: "Undo", keys: "mod+z" },
  shortcuts.Command { id: Command.redo, label: "Redo", keys: "mod+shift+z" },
]

var listener = shortcuts.Listener()

pub fn press(event: KeyEvent) {
  if @listener.press(event, @commands) is some(command) {
    match command {
      :undo => game.step_back()
      :redo => game.step_forward()
    }

    return
  }

  if is_for_the_browser(event) { return }
  match event.key {
    "Backspace" => game.strike([:backspace])
    "Delete" => game.strike([:delete])
    key if key.size == 1 and key[0] is 'a'..='z' | 'A'..='Z' => game.write(key)
    else => return
  }

  event.prevent_default()
  Window.focus("calendar")
}

pub fn press_on_calendar(event: KeyEvent) {
  if is_for_the_browser(event) { return }
  match event.key {
    " " => game.strike([:space])
    "ArrowLeft" => game.move_pen(-1)
    "ArrowRight" => game.move_pen(1)
    "ArrowUp" => game.move_pen(-7)
    "ArrowDown" => game.move_pen(7)
    else => return
  }

  event.prevent_default()
}

// Shift makes no difference, since people hold it down to type in capitals.
fn is_for_the_browser(event: KeyEvent) -> Bool { event.ctrl or event.meta or event.alt }
