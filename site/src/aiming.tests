// The Ideas tray's switches, and its Monday words.
import test_tabs { BrowserTab, css, open_tab, role, wait }
import ./helpers {
  days_with, ideas, letters, open_month, pick_day, prospects, stamps_in, type_keys,
  wait_for_results,
}
import ./rules/calendar { Month }

with test_tabs

const heart = "send the bread my heart dear"
const coast = "send the bread my coast dear"

fn open_ideas(month: Str, text: Str) -> BrowserTab {
  tab = open_tab("/")
  open_month(tab, month)
  tab.paste("Calendar", text)
  press(tab, "Ideas")
  tab
}

fn press(tab: BrowserTab, target: Str) {
  tab.click(target)
  wait_for_results(tab)
}

fn flip(tab: BrowserTab, name: Str) { press(tab, role(:switch, name)) }

fn switches(tab: BrowserTab) -> List<Bool> {
  ["Monday word", "Her eyes only"].map(name => tab.is_checked(role(:switch, name)))
}

fn excuse(tab: BrowserTab) -> Text { tab.texts(css(".ideas p")).join("") }

// This goes through all five pages, or round fewer of them.
fn all_ideas(tab: BrowserTab) -> List<Text> {
  var words = ideas(tab)
  while tab.is_enabled("Other ideas") {
    tab.click("Other ideas")
    if words.has(ideas(tab)[0]) { break }
    words += ideas(tab)
  }

  words
}

test "with both switches on, the first idea or the last each time earns every stamp" {
  set_time_limit(480s)
  which = each("first", "last")
  tab = open_ideas("january", "")
  expect switches(tab) == [false, false]
  flip(tab, "Monday word")
  flip(tab, "Her eyes only")
  for month in Month.all {
    open_month(tab, month.name)
    wait_for_results(tab)
    while letters(tab).size < month.days { press(tab, css(".idea:{which}-of-type")) }
  }

  expect tab.is_visible("36 of 36 stamps")
}

test "stamps that are each possible may be ruled out together" {
  tab = open_ideas("february", coast)
  expect prospects(tab) == ["Still possible", "Still possible", "Still possible"]
  flip(tab, "Monday word")
  expect not ideas(tab).is_empty()
  flip(tab, "Her eyes only")
  expect ideas(tab) == []
  expect excuse(tab) == "This aim is ruled out. No way to finish the month earns it."
  flip(tab, "Monday word")
  expect not ideas(tab).is_empty() and excuse(tab) == ""
}

test "the tray gives the reason that an aim is ruled out, or says that it can't tell" {
  tab = open_ideas("december", "at home")
  flip(tab, "Her eyes only")
  expect ideas(tab) == [] and excuse(tab) == "This aim is ruled out. HOME is written out."
  tab.click("Clear")
  pick_day(tab, 22)
  type_keys(tab, "takes")
  wait_for_results(tab)
  expect ideas(tab) == [] and excuse(tab).starts_with("Can’t tell")
}

test "ideas that complete her word come first, with a key, and none writes it out" {
  tab = open_ideas("may", "dear friend ")
  plain = ideas(tab)
  expect tab.count(css(".idea .key")) == 0
  flip(tab, "Her eyes only")
  keyed = tab.texts(css(".idea:has(.key) .mine"))
  expect keyed.sorted() == ["ROUSE", "ROUSED", "ROUSES"] and ideas(tab)[..3] == keyed
  expect all_ideas(tab).size == 40 and not all_ideas(tab).has("PRIMROSE")
  flip(tab, "Her eyes only")
  expect ideas(tab) == plain
}

test "the switches stay as set from month to month, and aren't steps for Undo" {
  tab = open_ideas("may", "dear friend ")
  flip(tab, "Her eyes only")
  open_month(tab, "june")
  expect switches(tab) == [false, true] and tab.is_disabled("Undo")
  open_month(tab, "may")
  tab.click("Undo")
  expect switches(tab) == [false, true] and letters(tab) == "" and tab.is_disabled("Undo")
}

test "a Monday word fills just the blank Mondays, as one step, and the pen goes back across" {
  tab = open_ideas("february", "{heart} g")
  press(tab, "Write down from Monday the 25th")
  expect ideas(tab).sorted() == ["DARE", "DARN"] and tab.is_disabled("Other ideas")
  press(tab, "Write DARN down the Mondays")
  expect letters(tab) == "SENDTHEBREADMYHEARTDEARGN" and days_with(tab, ".pen") == [26]
  press(tab, "Write GNASH")
  expect stamps_in(tab, ".stamps").size == 3 and tab.is_visible("3 of 36 stamps")
  tab.click("Undo")
  tab.click("Undo")
  expect letters(tab) == "SENDTHEBREADMYHEARTDEARG"
}

test "Monday words keep to Her eyes only if it's on, and give way once no Monday is blank" {
  tab = open_ideas("february", coast)
  press(tab, "Write down from Monday the 25th")
  expect ideas(tab) == ["DASH"]
  flip(tab, "Her eyes only")
  expect ideas(tab) == [] and excuse(tab).starts_with("This aim is ruled out.")
  flip(tab, "Her eyes only")
  type_keys(tab, "h")
  wait_for_results(tab)
  expect not ideas(tab).is_empty() and tab.count(css(".ideas.next_word")) == 1
}

test "the tray says so if no Monday word is left" {
  tab = open_ideas("february", "a".repeat(23))
  press(tab, "Write down from Monday the 25th")
  expect excuse(tab) == "Monday word is ruled out. No listed word fits the Monday letters."
}

test "a Monday word for a blank month leaves the pen on the 1st" {
  tab = open_ideas("june", "")
  press(tab, "Write down from Monday the 17th")
  word = ideas(tab)[0]
  press(tab, "Write {word} down the Mondays")
  expect letters(tab) == word and days_with(tab, ".letter") == [3, 10, 17, 24]
  type_keys(tab, "a")
  expect days_with(tab, ".pen") == [2]
}

test "ideas for another sheet or aim are never shown, however soon the next change comes" {
  tab = open_ideas("february", coast)
  flip(tab, "Monday word")
  for pause in 0..35 by 4 {
    // Neither a second switch nor a Q leaves any idea.
    for change in ["switch", "key"] {
      if change == "key" { tab.press("q") } else { tab.click(role(:switch, "Her eyes only")) }
      for _ in 0..=pause {
        expect ideas(tab) == []
        wait(1ms)
      }

      if change == "key" { tab.click("Undo") } else { tab.click(role(:switch, "Her eyes only")) }
      expect not excuse(tab).contains("ruled out")
      wait(Duration.from_ms(pause))
      expect not excuse(tab).contains("ruled out")
    }
  }

  wait_for_results(tab)
  expect not ideas(tab).is_empty()
}

test "a click on a switch or its label leaves the keys with the calendar" {
  tab = open_ideas("may", "")
  tab.resize(700, 1400)
  tab.focus("Calendar")
  tab.click(role(:switch, "Monday word"))
  tab.point_at(css("label.secret_word"), 90.0, 15.0)
  tab.pointer_down()
  tab.pointer_up()
  expect switches(tab) == [true, true] and tab.is_focused("Calendar")
}
