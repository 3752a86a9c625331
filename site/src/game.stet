// The state of the game, and every way to change it.
import extra/undo
import ./rules/pen { Direction, Keystroke, Pen }
import ./rules/sheet { Sheet }
import ./rules/verdict { judge }
import ./words/english { english }

// Undo brings the pen back along with the letters.
pub data Draft { sheet: Sheet, pen: Pen }

fn Draft.new(take sheet: Sheet) -> Draft { Draft { pen: Pen.at_first_blank(sheet), sheet } }

pub live dictionary = english()

var draft = Draft(Sheet.decode(:january, "HELLO-FRIEND") else panic("the greeting fits January"))
pub var history = undo.History<Draft>.new()

pub live sheet = @draft.sheet
pub live pen = @draft.pen
pub live verdict = judge(@sheet, @dictionary)

// The keystrokes are one step for Undo.
pub fn strike(keystrokes: [Keystroke]) {
  var next = @draft
  for keystroke in keystrokes { next.pen.strike(keystroke, edit next.sheet) }
  change_to(next)
}

// Anything but letters and spaces is left out.
pub fn write(text: Str) {
  var keystrokes = List<Keystroke>()
  for character in text.chars {
    if Keystroke.of(character) is some(keystroke) { keystrokes.push(keystroke) }
  }

  if not keystrokes.is_empty() { strike(keystrokes) }
}

pub fn clear() { change_to(Draft(Sheet(@sheet.month))) }

fn change_to(take next: Draft) {
  if next.sheet != @sheet { @history.record(@draft) }
  @draft = next
}

pub fn step_back() { @history.undo(edit @draft) }

pub fn step_forward() { @history.redo(edit @draft) }

pub fn place_pen(day: Int, direction: Direction) { @draft.pen = Pen(day, direction: direction) }

pub fn move_pen(days: Int) { @draft.pen.move_by(days, @sheet.month) }
