// The keys on the screen, and how they give way to the box of My words.
import test_tabs { BrowserTab, css, open_tab, role }
import ./helpers {
  add_word, days_with, letters, middle_of, my_words, open_phone, reaches, scroll_to, type_keys,
  typewriter, wait_for_results, word_box, words_of,
}

with test_tabs

test "on a phone, the page fits and the typewriter writes" {
  tab = open_phone(360, 740)
  for key in ["Space", "S", "O", "X", "Backspace"] { tab.tap(role(:button, key)) }
  expect words_of(tab, "writer") == "HELLO FRIEND SO"
  expect tab.texts(css(".keys button")).sorted().join("") == "ABCDEFGHIJKLMNOPQRSTUVWXYZ"
  tab.tap("Ideas")
  wait_for_results(tab)
  expect not tab.overflows_horizontally(css("html, .page"))
  expect not tab.bounding_box("Calendar").overlaps(tab.bounding_box(typewriter))
}

test "Space after a click on a typewriter key doesn't write its letter again" {
  tab = open_tab("/")
  tab.resize(700, 900)
  tab.click(role(:button, "S"))
  type_keys(tab, " i")
  expect words_of(tab, "writer") == "HELLO FRIENDS I"
}

test "on a phone, a word is added and removed by touch, and the keys give way to the box" {
  tab = open_phone(390, 800, month: "may")
  for key in "ZELDA".chars { tab.tap(role(:button, "{key}")) }
  expect reaches(tab)[..2] == ["Stuck from the start", "Stuck from the start"]
  expect tab.is_visible(typewriter)
  tab.tap(word_box)
  expect not tab.is_visible(typewriter)
  type_keys(tab, " zelda ")
  tab.tap("Add")
  expect my_words(tab) == ["ZELDA"] and words_of(tab, "traveler") == "ZELDA"
  tab.tap(css("[data-tile='6']"))
  expect tab.is_visible(typewriter)

  tab.reload()
  expect reaches(tab)[..2] == ["Words reach the 5th", "Words reach the 5th"]
  tab.tap("Remove ZELDA")
  expect my_words(tab) == [] and letters(tab) == "ZELDA"
  expect reaches(tab)[..2] == ["Stuck from the start", "Stuck from the start"]
}

test "the keys come back whichever way the focus leaves the box" {
  tab = open_tab("/?answer=may")
  tab.resize(700, 1400)
  tab.click("Write my own")
  tab.click(word_box)
  expect not tab.is_visible(typewriter)
  tab.press("tab")
  expect tab.is_visible(typewriter)

  tab.click(word_box)
  tab.click("How to play")
  expect tab.is_visible(typewriter)
  tab.press("escape")
  expect tab.is_focused(word_box) and not tab.is_visible(typewriter)

  tab.back()
  tab.click("Write my own")
  expect tab.is_visible(typewriter)
}

test "after a word is added, one tap picks a kept message where the keys had been" {
  tab = open_phone(390, 800, month: "february")
  tab.paste("Calendar", "a".repeat(28))
  tab.tap("Clear")
  add_word(tab, "ZELDA")
  scroll_to(tab, css(".kept-message"), 735.0)
  expect (middle_of(tab, css(".kept-message")) - 735.0).abs() < 1.0
  tab.tap(css(".kept-message"))
  expect letters(tab) == "A".repeat(28) and tab.is_visible(typewriter)
}

test "after a word is added, one tap or click picks a day where the keys had been" {
  is_by_touch = each(true, false)
  tab = open_phone(390, 500, month: "may")
  add_word(tab, "ZELDA")
  day = css("[data-tile='28']")
  scroll_to(tab, day, 500.0)
  expect tab.bounding_box(css(".page")).y == 0.0 and middle_of(tab, day) > 360.0
  if is_by_touch { tab.tap(day) } else { tab.click(day) }
  expect days_with(tab, ".pen") == [28] and letters(tab) == "" and tab.is_visible(typewriter)
}

// Adds a word, presses a control that's this far from the bottom, and gives all that then shows.
fn screen_after(tab: BrowserTab, control: Str, from_bottom: F64, is_by_touch: Bool) -> Text {
  for key in tab.stored_keys(:unsent) { tab.store(:unsent, key, none) }
  tab.resize(390, 2000)
  tab.visit("/")
  tab.paste("Calendar", "a".repeat(20))
  tab.click("Undo")
  tab.click("Ideas")
  add_word(tab, "ZELDA")
  wait_for_results(tab)
  tab.resize(390, (middle_of(tab, control) + from_bottom).to_int_clamped(0, 4000))
  if is_by_touch { tab.tap(control) } else { tab.click(control) }
  wait_for_results(tab)
  tab.screen()
}

test "after a word is added, each kind of control does the same where the keys had been" {
  set_time_limit(240s)
  is_by_touch = each(true, false)
  tab = open_phone(390, 800, month: "january")
  controls = [
    css("[data-month=may]"), "See it her way", css("[data-tile='20']"), "Clear",
    role(:switch, "Monday word"), css(".idea:first-of-type"), "Write down from Monday the 14th",
    "See an answer", "Remove ZELDA", css(".kept-message"),
  ]

  expect controls.filter(control => {
    screen_after(tab, control, 65.0, is_by_touch) != screen_after(tab, control, 300.0, is_by_touch)
  }) == []
}
