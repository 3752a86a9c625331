import test_tabs { css, open_tab, role, wait }
import ./helpers {
  days_with, letters, open_month, open_phone, reaches, wait_for_results, words_of, write_in,
}

with test_tabs

test "the first screen shows a greeting that reads two ways" {
  tab = open_tab("/")
  expect words_of(tab, "writer") == "HELLO FRIEND" and words_of(tab, "traveler") == "HELLO FIEND"
  expect reaches(tab) == ["Words reach the 11th", "Words reach the 11th", "Extra credit for a word"]
  expect tab.texts(css(".slot")) == ["R", "", "", ""]
}

test "the calendar draws each word over its own days" {
  tab = open_tab("/")
  expect letters(tab) == "HELLOFRIEND"
  expect tab.texts(css(".monday .date")) == ["7", "14", "21", "28"]
  expect days_with(tab, ".ribbon.first") == [1, 6] and days_with(tab, ".ribbon.last") == [5, 11]
  expect days_with(tab, ".line") == [1, 2, 3, 4, 5, 6, 8, 9, 10, 11]
  expect days_with(tab, ".hop") == [7]
  expect days_with(tab, ".flag.writer") == [11] and days_with(tab, ".flag.traveler") == [11]
}

test "a hop is drawn only inside a word of hers, and Monday's letters are picked out" {
  tab = open_tab("/?month=january&message=MY-FRIEND-COME-TO-THE-COAST-TAKE-HEART")

  // Her COMET ends on the 13th, so there's nothing to hop on the 14th.
  expect days_with(tab, ".hop") == [7, 21, 28]
  expect tab.texts(css(".reading .skipped")) == ["N", "O", "S", "E"]
}

test "each day is drawn in its own week, under its own weekday" {
  tab = open_tab("/")
  open_month(tab, "march")
  expect tab.texts(css(".weekday")) == ["Sun", "Mon", "Tue", "Wed", "Thu", "Fri", "Sat"]
  tiles = tab.bounding_boxes(css(".tile"))
  (left, top, width, height) =
    (tiles[2].x, tiles[0].y, tiles[1].x - tiles[0].x, tiles[2].y - tiles[0].y)

  // March 1895 began on a Friday, five days into its first week.
  for index, tile in tiles {
    expect ((tile.x - left) / width).round() == F64((index + 5) % 7)
    expect ((tile.y - top) / height).round() == F64((index + 5) / 7)
  }
}

test "the lever closes up the Mondays and shows her words, until someone writes" {
  tab = open_tab("/")
  tab.paste("Calendar", " hot meat")
  tab.click("See it her way")
  wait(1s)
  expect days_with(tab, ".ribbon.first") == [1, 6, 12, 17]
    and days_with(tab, ".ribbon.writer") == []
  (sunday, tuesday) =
    (tab.bounding_box(css("[data-tile='6']")), tab.bounding_box(css("[data-tile='8']")))
  expect (sunday.x + sunday.width - tuesday.x).abs() < 2.0

  tab.press("s")
  expect days_with(tab, ".ribbon.writer.first") == [1, 6, 12, 15]
    and tab.is_visible("See it her way")
}

test "on a phone, Redo is beside Undo, and works while there's a step to redo" {
  tab = open_phone(360, 740)
  open_month(tab, "may")
  for key in ["N", "O", "T"] { tab.tap(role(:button, key)) }
  expect tab.is_disabled("Redo")
  tab.tap("Undo")
  expect letters(tab) == "NO"
  tab.tap("Redo")
  expect letters(tab) == "NOT" and tab.is_disabled("Redo")
  expect ["Ideas", "Redo", "Clear"].all(
    tool => tab.bounding_box(tool).y == tab.bounding_box("Undo").y
  )
}

test "no sequence of clicks and keys breaks the page" {
  set_time_limit(120s)
  open_tab("/").run_random_steps(80)
}

test "a click on any tool leaves the keys with the calendar" {
  tab = open_tab("/")
  tab.resize(700, 1400)
  write_in(tab, "may", "a".repeat(31))
  tools = [
    "Copy link",
    "Clear",
    "A ".repeat(31) + "Delivered",
    "Undo",
    "Redo",
    "Undo",
    "See it her way",
    "Ideas",
    "Other ideas",
    "Write down from Monday the 6th",
    "Q",
    "Space",
    "Backspace",
  ]

  var took_the_focus = List<Text>()
  for tool in tools {
    tab.focus("Calendar")
    wait_for_results(tab)
    tab.click(role(:button, tool))
    if not tab.is_focused("Calendar") { took_the_focus.push(tool) }
  }

  expect took_the_focus == []
}
