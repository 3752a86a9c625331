// On a phone, a tap goes to what was under the finger, and the ideas stay under it.
import random
import test_tabs { BrowserTab, css, role }
import ./helpers {
  add_word, days_with, letters, middle_of, open_phone, scroll_to, wait_for_results,
}

with test_tabs

const keys = ".typewriter"

test "after a word is added, one tap picks a kept message where the keys had been" {
  tab = open_phone(390, 800, month: "february")
  tab.paste("Calendar", "a".repeat(28))
  tab.tap("Clear")
  add_word(tab, "ZELDA")
  scroll_to(tab, css(".kept-message"), 735.0)
  expect (middle_of(tab, css(".kept-message")) - 735.0).abs() < 1.0
  tab.tap(css(".kept-message"))
  expect letters(tab) == "A".repeat(28) and tab.is_visible(css(keys))
}

test "after a word is added, one tap or click picks a day where the keys had been" {
  is_by_touch = each(true, false)
  tab = open_phone(390, 500, month: "may")
  add_word(tab, "ZELDA")
  day = css("[data-tile='28']")
  scroll_to(tab, day, 500.0)
  expect tab.bounding_box(css(".page")).y == 0.0 and middle_of(tab, day) > 360.0
  if is_by_touch { tab.tap(day) } else { tab.click(day) }
  expect days_with(tab, ".pen") == [28] and letters(tab) == "" and tab.is_visible(css(keys))
}

// Adds a word, presses a control that's this far from the bottom, and gives all that then shows.
fn screen_after(tab: BrowserTab, control: Str, from_bottom: F64, is_by_touch: Bool) -> Text {
  for key in tab.stored_keys(:unsent) { tab.store(:unsent, key, none) }
  tab.resize(390, 2000)
  tab.visit("/")
  tab.paste("Calendar", "a".repeat(20))
  tab.click("Undo")
  tab.click("Ideas")
  add_word(tab, "ZELDA")
  wait_for_results(tab)
  tab.resize(390, (middle_of(tab, control) + from_bottom).to_int_clamped(0, 4000))
  if is_by_touch { tab.tap(control) } else { tab.click(control) }
  wait_for_results(tab)
  tab.screen()
}

test "after a word is added, each kind of control does the same where the keys had been" {
  set_time_limit(240s)
  is_by_touch = each(true, false)
  tab = open_phone(390, 800, month: "january")
  controls = [
    css("[data-month=may]"), "See it her way", css("[data-tile='20']"), "Clear",
    role(:switch, "Monday word"), css(".idea:first-of-type"), "Write down from Monday the 14th",
    "See an answer", "Remove ZELDA", css(".kept-message"),
  ]

  expect controls.filter(control => {
    screen_after(tab, control, 65.0, is_by_touch) != screen_after(tab, control, 300.0, is_by_touch)
  }) == []
}

// Scrolls until the tray ends just above the keys.
fn show_tray_above_keys(tab: BrowserTab) {
  wait_for_results(tab)
  tray = css(".tray")
  scroll_to(tab, tray, tab.bounding_box(css(keys)).y - tab.bounding_box(tray).height / 2.0 - 4.0)
  expect not tab.bounding_box(tray).overlaps(tab.bounding_box(css(keys)))
}

fn expect_idea_to_leave_tray(tab: BrowserTab) {
  (tray, written) = (tab.bounding_box(css(".tray")), letters(tab).size)
  tab.tap(css(".idea:first-of-type"))
  expect tab.bounding_box(css(".tray")) == tray
  wait_for_results(tab)
  expect tab.bounding_box(css(".tray")) == tray and letters(tab).size > written
  expect tab.is_focused("Calendar")
}

test "on a short screen, taking an idea or a Monday word leaves the tray where it was" {
  set_time_limit(120s)
  (width, height, month, monday) = each((375, 553, "march", "25th"), (844, 390, "may", "27th"))
  tab = open_phone(width, height, month: month)
  tab.tap("Ideas")
  show_tray_above_keys(tab)
  for _ in 0..3 { expect_idea_to_leave_tray(tab) }

  tab.tap("Clear")
  tab.tap("Write down from Monday the {monday}")
  show_tray_above_keys(tab)
  expect tab.is_visible(role(:group, "Words that the Mondays could spell"))
  expect_idea_to_leave_tray(tab)
}

test "no control of the tray moves it, on any screen and however far it's scrolled" {
  set_time_limit(240s)
  (width, height) = each((320, 480), (390, 664), (390, 800), (667, 375), (844, 390), (1024, 600))
  var rng = random.new(width + height)
  tab = open_phone(width, height, month: "june")
  tab.tap("Ideas")
  wait_for_results(tab)
  tray = css(".tray")
  while letters(tab).size < 30 {
    half = tab.bounding_box(tray).height / 2.0
    room = tab.bounding_box(css(keys)).y - 2.0 * half
    scroll_to(tab, tray, half + 1.0 + rng.float() * (room - 2.0))
    before = tab.bounding_box(tray)
    ideas = tab.count(css(".idea"))
    tab.tap(match rng.below(5) {
      0 if tab.is_enabled("Other ideas") => "Other ideas"
      _ if ideas == 0 or rng.below(4) == 0 => css(".aims label:nth-child({rng.below(2) + 1}) input")
      else => css(".idea:nth-of-type({rng.below(ideas) + 1})")
    })

    // The last word delivers the month, which closes the tray.
    wait_for_results(tab)
    expect letters(tab).size == 30 or tab.bounding_box(tray) == before
  }
}
