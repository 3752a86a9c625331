// The state of the game, and every way to change it.
import extra/undo
import ./almanac
import ./lexicon
import ./rules/advice { Suggestion }
import ./rules/album { Message }
import ./rules/calendar { Month }
import ./rules/pen { Direction, Keystroke, Pen }
import ./rules/sheet { Sheet }
import ./rules/verdict { judge }
import ./saves

// Undo brings the pen back along with the letters.
pub data Draft { sheet: Sheet, pen: Pen }

fn Draft.new(take sheet: Sheet) -> Draft { Draft { pen: Pen.at_first_blank(sheet), sheet } }

var draft = Draft(saves.sheet_in(saves.last_opened()))
pub var history = undo.History<Draft>.new()

// This is a month as it was when another was opened, with the steps that led to it.
data Shelved { sheet: Sheet, history: undo.History<Draft> }

var shelf = Map<Month, Shelved>()

pub live sheet = @draft.sheet
pub live pen = @draft.pen
pub live verdict = judge(@sheet, lexicon.dictionary)
pub live message = if @verdict.is_delivered() { almanac.message_of(@sheet) } else { none }

// This is the kept message that "Keep this one" would replace, if that's offered.
pub live replaceable = almanac.album_of(@sheet.month).rival_of(@message)

live saved = saves.sheet_in(@sheet.month)

// Whatever changes the sheet also saves it.
tested claim @saved == @sheet

// Until this is true, the save may be an older one, so the page shows none of it and takes no keys.
pub var is_ready = false

task resume {
  await saves.wait_for_recovery()
  start_from(saves.sheet_in(saves.last_opened()))
  @is_ready = true
}

pub fn open(month: Month) {
  if month == @sheet.month { return }
  @shelf[@sheet.month] = Shelved { sheet: @sheet, history: @history }
  start_from(saves.sheet_in(month))
  saves.note_opened(month)

  // If another tab has written on the month since, its old steps would erase that.
  if @shelf.get(month) is some(shelved) and shelved.sheet == @sheet { @history = shelved.history }
}

// Takes up what another tab has written on this month, so that the next key doesn't erase it.
task follow_other_tabs {
  restart on @saved

  if @saved != @sheet { start_from(@saved) }
}

fn start_from(take sheet: Sheet) {
  @draft = Draft(sheet)
  @history.clear()
}

// The keystrokes are one step for Undo.
pub fn strike(keystrokes: [Keystroke]) {
  var next = @draft
  for keystroke in keystrokes { next.pen.strike(keystroke, edit next.sheet) }
  change_to(next)
}

pub fn clear() { change_to(Draft(Sheet(@sheet.month))) }

pub fn take_suggestion(suggestion: Suggestion) { change_to(Draft(suggestion.next)) }

pub fn bring_back(kept: Message) { change_to(Draft(kept.sheet)) }

pub fn keep_this_one() {
  if @message is some(message) { almanac.replace_kept(message) }
}

fn change_to(take next: Draft) {
  if next.sheet == @sheet {
    @draft = next
  } else {
    @history.record(replace(edit @draft, next))
    save()
  }
}

fn save() { almanac.save(@sheet, @message) }

pub fn step_back() {
  if @history.undo(edit @draft) { save() }
}

pub fn step_forward() {
  if @history.redo(edit @draft) { save() }
}

pub fn place_pen(day: Int, direction: Direction) { @draft.pen = Pen(day, direction: direction) }

pub fn move_pen(days: Int) { @draft.pen.move_by(days, @sheet.month) }
