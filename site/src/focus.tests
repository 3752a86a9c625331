// Where the focus goes, and how the calendar shows that it has it.
import test_tabs { css, open_tab, role }
import ./helpers {
  click_and_wait, letters, open_phone, open_with, scroll_to, switches, type_keys, wait_for_results,
  words_of, write_in,
}

with test_tabs

test "the calendar shows that it has the focus with the lever pulled" {
  tab = open_tab("/")
  tab.click("See it her way")
  expect tab.is_focused("Calendar") and tab.is_visible(css(".focus-mark"))
}

test "the pen or a mark always shows the calendar's focus, and the mark goes with the focus" {
  tab = open_tab("/")
  steps = [
    "See it her way", "Bring back Mondays", "Write down from Monday the 28th", "a", "Clear",
    "a".repeat(31), "See it her way", css("[data-tile='9']"),
  ]

  for step in steps {
    if step.starts_with("a") { tab.paste("Calendar", step) } else { tab.click(step) }
    tab.focus("Calendar")
    expect tab.is_visible(css(".pen")) != tab.is_visible(css(".focus-mark"))
    tab.focus("How to play")
    expect not tab.is_visible(css(".focus-mark"))
  }
}

test "Space after a click on a tool goes on writing, and doesn't press the tool again" {
  tab = open_tab("/")
  type_keys(tab, "so")
  tab.click("Undo")
  type_keys(tab, " i")
  expect words_of(tab, "writer") == "HELLO FRIENDS I"
}

test "a click on any tool leaves the keys with the calendar" {
  tab = open_tab("/")
  tab.resize(700, 1400)
  write_in(tab, "may", "a".repeat(31))
  tools = [
    "Copy link",
    "Clear",
    "A ".repeat(31) + "Delivered",
    "Undo",
    "Redo",
    "Undo",
    "See it her way",
    "Ideas",
    "Other ideas",
    "Write down from Monday the 6th",
    "Q",
    "Space",
    "Backspace",
  ]

  var took_the_focus = List<Text>()
  for tool in tools {
    tab.focus("Calendar")
    wait_for_results(tab)
    tab.click(role(:button, tool))
    if not tab.is_focused("Calendar") { took_the_focus.push(tool) }
  }

  expect took_the_focus == []
}

test "a click on a switch or its label leaves the keys with the calendar" {
  tab = open_with("may")
  click_and_wait(tab, "Ideas")
  tab.resize(700, 1400)
  tab.focus("Calendar")
  tab.click(role(:switch, "Monday word"))
  tab.point_at(css("label.secret_word"), 90.0, 15.0)
  tab.pointer_down()
  tab.pointer_up()
  expect switches(tab) == [true, true] and tab.is_focused("Calendar")
}

test "picking a kept message scrolls to the calendar, if it's out of sight" {
  tab = open_phone(390, 500, month: "february")
  tab.paste("Calendar", "a".repeat(28))
  tab.tap("Clear")
  scroll_to(tab, css(".kept-message"), 0.0)
  hidden = tab.bounding_box("Calendar")
  expect hidden.y + hidden.height <= 0.0
  tab.tap(css(".kept-message"))
  expect letters(tab) == "A".repeat(28) and tab.is_focused("Calendar")
  shown = tab.bounding_box("Calendar")
  expect shown.y >= 0.0 and shown.y + shown.height <= 500.0
}
