// Space and the arrows only work while the calendar has the focus, and on a button Space would
// press it again. So a control either gives the focus to the calendar, or doesn't take it.
import browser

pub const calendar_id = "calendar"

// This scrolls to the calendar if it's out of sight.
pub fn to_calendar() { Window.focus(calendar_id) }

// This is for a control that's pressed again and again, and has to stay under the finger.
pub fn to_calendar_without_scrolling() {
  calendar = document.get_element_by_id(calendar_id)?.as<HTMLElement>() else return
  calendar.focus(prevent_scroll: true)
}

// As a handler for mousedown, this keeps a click from moving the focus.
pub fn stay_put(event: PointerEvent) { event.prevent_default() }
