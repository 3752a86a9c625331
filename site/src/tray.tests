// The Ideas tray: its next words, its switches, its Monday words, and its place on the screen.
import random
import test_tabs { BrowserTab, css, open_tab, role, wait }
import ./helpers {
  add_word, calendar_on_page, click_and_wait, days_with, ideas, letters, open_month, open_phone,
  open_with, pick_day, prospects, scroll_to, stamps_in, switches, type_and_wait, type_keys,
  typewriter, wait_for_results, words_of,
}
import ./rules/calendar { Month }
import ./samples { coast, heart }

with test_tabs

fn flip(tab: BrowserTab, name: Str) { click_and_wait(tab, role(:switch, name)) }

fn excuse(tab: BrowserTab) -> Text { tab.texts(css(".ideas p")).join("") }

// This goes through all five pages, or round fewer of them.
fn all_ideas(tab: BrowserTab) -> List<Text> {
  var words = ideas(tab)
  while tab.is_enabled("Other ideas") {
    tab.click("Other ideas")
    if words.has(ideas(tab)[0]) { break }
    words += ideas(tab)
  }

  words
}

test "an idea shows what she would read, and is written by a click" {
  tab = open_tab("/")
  expect tab.count(css(".idea")) == 0
  tab.click("Ideas")
  type_and_wait(tab, " spoo")
  expect ideas(tab).all(word => word.starts_with("SPOO"))
  expect tab.texts(css("[aria-label='Write SPOOKY'] .hers")) == ["FIENDS POKY"]
  tab.click("Write SPOOKY")
  expect words_of(tab, "writer") == "HELLO FRIEND SPOOKY"
  expect words_of(tab, "traveler") == "HELLO FIENDS POKY" and tab.is_focused("Calendar")
  tab.click("Undo")
  expect letters(tab) == "HELLOFRIENDSPOO"
}

test "taking the first idea each time delivers a month" {
  tab = open_tab("/")
  open_month(tab, "june")
  tab.click("Ideas")
  for _ in 0..30 {
    wait_for_results(tab)
    if tab.count(css(".idea")) == 0 { break }
    tab.click(css(".idea:first-of-type"))
  }

  expect tab.is_visible("Delivered! You can both read every word.") and letters(tab).size == 30
}

test "there are other ideas, until the sheet has no way on" {
  tab = open_tab("/")
  click_and_wait(tab, "Ideas")
  first = ideas(tab)
  tab.click("Other ideas")
  expect first.size == 8 and ideas(tab).count(word => not first.has(word)) == 8
  type_and_wait(tab, "qqq")
  expect tab.count(css(".idea")) == 0 and tab.has_text(css(".tray"), "No next word was found")
}

test "a blank March has these ideas, in this order" {
  tab = open_with("march")
  click_and_wait(tab, "Ideas")
  expect ideas(tab).join(" ") == "MOON WITHOUT EVEN FEEL WANT MEAN PART EVER"
  tab.click("Other ideas")
  expect ideas(tab).join(" ") == "MADE WEEK HEAD FROM HERE SEEN TOWN GOOD"
  click_and_wait(tab, "Write down from Monday the 4th")
  expect ideas(tab).join(" ") == "MAKE TURN GOOD NAME TRUE WEEK COLD DEAR"
}

test "a word that's typed after an idea doesn't run into it" {
  tab = open_tab("/")
  open_month(tab, "may")
  tab.click("Ideas")
  type_and_wait(tab, "su")
  tab.click("Write SUN")
  type_keys(tab, "day")
  expect words_of(tab, "writer") == "SUN DAY"
}

test "the ideas start again from the best after each letter" {
  tab = open_tab("/")
  click_and_wait(tab, "Ideas")
  first = ideas(tab)
  tab.click("Other ideas")
  type_keys(tab, "s")
  tab.press("backspace")
  wait_for_results(tab)
  expect ideas(tab) == first
}

test "a space doesn't hide the only ways to finish the month" {
  tab = open_with("february", "{heart} HEAR ")
  click_and_wait(tab, "Ideas")
  expect ideas(tab).has("HEART")
}

test "an idea shows the words that she goes on to read, even beside the one that she asked for" {
  tab = open_with("october", "tea with chale")
  click_and_wait(tab, "Ideas")
  shown = tab.texts(css("[aria-label='Write CHALETS'] .hers"))
  tab.click("Write CHALETS")
  expect words_of(tab, "traveler") == "TEA WITCH A LET" and shown == ["WITCH A LET"]
}

test "Ideas offers a word of mine, as a next word or for the Mondays, until it's removed" {
  (text, word) = each(("{heart} BLA", "BLAKE"), (heart, "DARA"))
  tab = open_with("february", text)
  wait_for_results(tab)
  if word == "DARA" { tab.click("Write down from Monday the 25th") }
  click_and_wait(tab, "Ideas")
  before = ideas(tab)
  add_word(tab, word)
  wait_for_results(tab)
  expect ideas(tab).has(word) and not before.has(word)
  tab.click("Remove {word}")
  expect ideas(tab) == []
  wait_for_results(tab)
  expect ideas(tab) == before
}

test "with both switches on, the first idea or the last each time earns every stamp" {
  set_time_limit(480s)
  which = each("first", "last")
  tab = open_with("january")
  click_and_wait(tab, "Ideas")
  expect switches(tab) == [false, false]
  flip(tab, "Monday word")
  flip(tab, "Her eyes only")
  for month in Month.all {
    open_month(tab, month.name)
    wait_for_results(tab)
    while letters(tab).size < month.days { click_and_wait(tab, css(".idea:{which}-of-type")) }
  }

  expect tab.is_visible("36 of 36 stamps")
}

test "ideas go on to the stamp, even from a sheet that a fresh search gives up on" {
  set_time_limit(120s)
  tab = open_with("september")
  click_and_wait(tab, "Ideas")
  pick_day(tab, 17)
  type_keys(tab, "deliberately")
  flip(tab, "Monday word")
  click_and_wait(tab, "Write ITS")

  // Another tab has the same sheet, but didn't come to it by an idea.
  fresh = open_with("september")
  click_and_wait(fresh, "Ideas")
  flip(fresh, "Monday word")
  expect excuse(fresh).starts_with("Can’t tell")
  fresh.close()

  expect prospects(tab)[1] == "Still possible"
  while letters(tab).size < 30 { click_and_wait(tab, css(".idea:last-of-type")) }
  expect stamps_in(tab, ".stamps").has(:monday_word)
}

test "stamps that are each possible may be ruled out together" {
  tab = open_with("february", coast)
  click_and_wait(tab, "Ideas")
  expect prospects(tab) == ["Still possible", "Still possible", "Still possible"]
  flip(tab, "Monday word")
  expect not ideas(tab).is_empty()
  flip(tab, "Her eyes only")
  expect ideas(tab) == []
  expect excuse(tab) == "This aim is ruled out. No way to finish the month earns it."
  flip(tab, "Monday word")
  expect not ideas(tab).is_empty() and excuse(tab) == ""
}

test "the tray gives the reason that an aim is ruled out, or says that it can't tell" {
  tab = open_with("december", "at home")
  click_and_wait(tab, "Ideas")
  flip(tab, "Her eyes only")
  expect ideas(tab) == [] and excuse(tab) == "This aim is ruled out. HOME is written out."
  tab.click("Clear")
  pick_day(tab, 22)
  type_and_wait(tab, "takes")
  expect ideas(tab) == [] and excuse(tab).starts_with("Can’t tell")
}

test "ideas that complete her word come first, with a key, and none writes it out" {
  tab = open_with("may", "dear friend ")
  click_and_wait(tab, "Ideas")
  plain = ideas(tab)
  expect tab.count(css(".idea .key")) == 0
  flip(tab, "Her eyes only")
  keyed = tab.texts(css(".idea:has(.key) .mine"))
  expect keyed.sorted() == ["ROUSE", "ROUSED", "ROUSES"] and ideas(tab)[..3] == keyed
  expect all_ideas(tab).size == 40 and not all_ideas(tab).has("PRIMROSE")
  flip(tab, "Her eyes only")
  expect ideas(tab) == plain
}

test "the switches stay as set from month to month, and aren't steps for Undo" {
  tab = open_with("may", "dear friend ")
  click_and_wait(tab, "Ideas")
  flip(tab, "Her eyes only")
  open_month(tab, "june")
  expect switches(tab) == [false, true] and tab.is_disabled("Undo")
  open_month(tab, "may")
  tab.click("Undo")
  expect switches(tab) == [false, true] and letters(tab) == "" and tab.is_disabled("Undo")
}

test "a Monday word fills just the blank Mondays, as one step, and the pen goes back across" {
  tab = open_with("february", "{heart} G")
  click_and_wait(tab, "Ideas")
  click_and_wait(tab, "Write down from Monday the 25th")
  expect ideas(tab).sorted() == ["DARE", "DARN"] and tab.is_disabled("Other ideas")
  click_and_wait(tab, "Write DARN down the Mondays")
  expect letters(tab) == "SENDTHEBREADMYHEARTDEARGN" and days_with(tab, ".pen") == [26]
  click_and_wait(tab, "Write GNASH")
  expect stamps_in(tab, ".stamps").size == 3 and tab.is_visible("3 of 36 stamps")
  tab.click("Undo")
  tab.click("Undo")
  expect letters(tab) == "SENDTHEBREADMYHEARTDEARG"
}

test "Monday words keep to Her eyes only if it's on, and give way once no Monday is blank" {
  tab = open_with("february", coast)
  click_and_wait(tab, "Ideas")
  click_and_wait(tab, "Write down from Monday the 25th")
  expect ideas(tab) == ["DASH"]
  flip(tab, "Her eyes only")
  expect ideas(tab) == [] and excuse(tab).starts_with("This aim is ruled out.")
  flip(tab, "Her eyes only")
  type_and_wait(tab, "h")
  expect not ideas(tab).is_empty() and tab.count(css(".ideas.next_word")) == 1
}

test "the tray says so if no Monday word is left" {
  tab = open_with("february", "a".repeat(23))
  click_and_wait(tab, "Ideas")
  click_and_wait(tab, "Write down from Monday the 25th")
  expect excuse(tab) == "Monday word is ruled out. No listed word fits the Monday letters."
}

test "a Monday word for a blank month leaves the pen on the 1st" {
  tab = open_with("june")
  click_and_wait(tab, "Ideas")
  click_and_wait(tab, "Write down from Monday the 17th")
  word = ideas(tab)[0]
  click_and_wait(tab, "Write {word} down the Mondays")
  expect letters(tab) == word and days_with(tab, ".letter") == [3, 10, 17, 24]
  type_keys(tab, "a")
  expect days_with(tab, ".pen") == [2]
}

test "ideas for another sheet or aim are never shown, however soon the next change comes" {
  tab = open_with("february", coast)
  click_and_wait(tab, "Ideas")
  flip(tab, "Monday word")
  for pause in 0..35 by 4 {
    // Neither a second switch nor a Q leaves any idea.
    for change in ["switch", "key"] {
      if change == "key" { tab.press("q") } else { tab.click(role(:switch, "Her eyes only")) }
      for _ in 0..=pause {
        expect ideas(tab) == []
        wait(1ms)
      }

      if change == "key" { tab.click("Undo") } else { tab.click(role(:switch, "Her eyes only")) }
      expect not excuse(tab).contains("ruled out")
      wait(Duration.from_ms(pause))
      expect not excuse(tab).contains("ruled out")
    }
  }

  wait_for_results(tab)
  expect not ideas(tab).is_empty()
}

fn expect_tray_to_fit(tab: BrowserTab) {
  expect not tab.overflows_horizontally(css("html, .page, .tray, .idea, .stamps li"))
  tray = tab.bounding_box(css(".tray"))
  boxes = tab.bounding_boxes(css(".tray label, .idea, .more"))
  for index, box in boxes {
    expect box.height >= 30.0 and tray.x <= box.x and box.x + box.width <= tray.x + tray.width + 0.5
    expect not boxes[..index].any(other => other.overlaps(box))
  }

  // Other ideas is never on a row of its own.
  (more, first) = (boxes[boxes.size - 1], boxes[0])
  expect more.y < first.y + first.height
}

test "by touch, on a phone or a desk, the tray fits and nothing moves as results come" {
  set_time_limit(240s)
  (width, height) = each((390, 800), (900, 700), (1280, 720))
  tab = open_phone(width, height, month: "february")
  calendar = calendar_on_page(tab)
  tab.paste("Calendar", "{heart} ")
  tab.tap("Ideas")
  page_height = tab.bounding_box(css(".page")).height
  steps = [
    (role(:button, "S"), "Still possible"),
    (role(:button, "P"), "Ruled out"),
    (role(:switch, "Monday word"), "Ruled out"),
    ("Undo", "Still possible"),
    (role(:switch, "Her eyes only"), "Still possible"),
    ("Undo", "Still possible"),
    (role(:button, "G"), "Still possible"),
    ("Write down from Monday the 25th", "Still possible"),
    ("Write DARN down the Mondays", "Still possible"),
  ]

  for (target, monday_word) in steps {
    tab.tap(target)
    expect tab.bounding_box(css(".page")).height == page_height
    wait_for_results(tab)
    expect prospects(tab)[1] == monday_word and calendar_on_page(tab) == calendar
    expect tab.bounding_box(css(".page")).height == page_height
    expect_tray_to_fit(tab)
  }

  tab.tap("Write GNASH")
  expect tab.is_visible("3 of 36 stamps") and calendar_on_page(tab) == calendar
}

test "on a phone, the longest ideas fit their buttons" {
  tab = open_phone(390, 800, month: "february")
  tab.paste("Calendar", "a conversat")
  tab.tap("Ideas")
  wait_for_results(tab)
  expect ideas(tab).has("CONVERSATIONS")
  expect_tray_to_fit(tab)
}

// Scrolls until the tray ends just above the keys.
fn show_tray_above_keys(tab: BrowserTab) {
  wait_for_results(tab)
  tray = css(".tray")
  scroll_to(tab, tray, tab.bounding_box(typewriter).y - tab.bounding_box(tray).height / 2.0 - 4.0)
  expect not tab.bounding_box(tray).overlaps(tab.bounding_box(typewriter))
}

fn expect_idea_to_leave_tray(tab: BrowserTab) {
  (tray, written) = (tab.bounding_box(css(".tray")), letters(tab).size)
  tab.tap(css(".idea:first-of-type"))
  expect tab.bounding_box(css(".tray")) == tray
  wait_for_results(tab)
  expect tab.bounding_box(css(".tray")) == tray and letters(tab).size > written
  expect tab.is_focused("Calendar")
}

test "on a short screen, taking an idea or a Monday word leaves the tray where it was" {
  set_time_limit(120s)
  (width, height, month, monday) = each((375, 553, "march", "25th"), (844, 390, "may", "27th"))
  tab = open_phone(width, height, month: month)
  tab.tap("Ideas")
  show_tray_above_keys(tab)
  for _ in 0..3 { expect_idea_to_leave_tray(tab) }

  tab.tap("Clear")
  tab.tap("Write down from Monday the {monday}")
  show_tray_above_keys(tab)
  expect tab.is_visible(role(:group, "Words that the Mondays could spell"))
  expect_idea_to_leave_tray(tab)
}

test "no control of the tray moves it, on any screen and however far it's scrolled" {
  set_time_limit(240s)
  (width, height) = each((320, 480), (390, 664), (390, 800), (667, 375), (844, 390), (1024, 600))
  var rng = random.new(width + height)
  tab = open_phone(width, height, month: "june")
  tab.tap("Ideas")
  wait_for_results(tab)
  tray = css(".tray")
  while letters(tab).size < 30 {
    half = tab.bounding_box(tray).height / 2.0
    room = tab.bounding_box(typewriter).y - 2.0 * half
    scroll_to(tab, tray, half + 1.0 + rng.float() * (room - 2.0))
    before = tab.bounding_box(tray)
    ideas = tab.count(css(".idea"))
    tab.tap(match rng.below(5) {
      0 if tab.is_enabled("Other ideas") => "Other ideas"
      _ if ideas == 0 or rng.below(4) == 0 => css(".aims label:nth-child({rng.below(2) + 1}) input")
      else => css(".idea:nth-of-type({rng.below(ideas) + 1})")
    })

    // The last word delivers the month, which closes the tray.
    wait_for_results(tab)
    expect letters(tab).size == 30 or tab.bounding_box(tray) == before
  }
}
