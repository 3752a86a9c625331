// What a month keeps: its stamps, and the messages that earned them.
import random
import test_tabs { BrowserTab, css, open_tab }
import ./helpers {
  add_word, calendar_on_page, kept_messages, letters, my_words, open_month, open_phone, open_with,
  pick_day, pick_kept, reaches, stamp_names, stamps_in, type_keys, words_of, write_afresh, write_in,
}
import ./rules/verdict { Stamp }
import ./samples { coast_paint, dear_blake, dear_heart, dear_paint, dear_spoon, heart, heat_heart }
import ./save_helpers { store_sheets, stored_sheets }

with test_tabs

test "stamps outlast changes and a reload, and a kept message can be brought back" {
  tab = open_with("february", dear_heart)
  pick_day(tab, 24)
  type_keys(tab, " spoon")
  expect stamp_names(tab) == ["Delivered", "Her eyes only"]

  tab.reload()
  expect tab.is_visible("3 of 36 stamps")
  pick_kept(tab, dear_heart)
  expect words_of(tab, "writer") == dear_heart
  tab.click("Undo")
  expect words_of(tab, "writer") == dear_spoon
}

test "of two sheets with the same stamps, the first is kept" {
  tab = open_with("february", coast_paint)
  pick_day(tab, 25)
  type_keys(tab, "o")
  expect stamp_names(tab) == ["Delivered"]

  tab.click("Clear")
  tab.reload()
  expect kept_messages(tab) == [coast_paint]
}

test "a sheet with more stamps is kept too, and each month keeps its own" {
  tab = open_with("february", dear_spoon)
  pick_day(tab, 24)
  tab.paste("Calendar", " heart")
  write_in(tab, "may", "a".repeat(31))
  tab.click("Clear")
  expect tab.is_visible("4 of 36 stamps")
  expect tab.count(css("[data-month=february] .earned")) == 3
  expect tab.count(css("[data-month=may] .earned")) == 1

  tab.click(css(".kept-message"))
  expect letters(tab) == "A".repeat(31)
}

test "a worse sheet in another tab takes no stamp away" {
  first = open_with("february", dear_heart)
  second = open_tab("/")
  pick_day(second, 24)
  type_keys(second, " spoon")
  expect stamp_names(first) == ["Delivered", "Her eyes only"]
  expect first.is_visible("3 of 36 stamps") and second.is_visible("3 of 36 stamps")
}

test "a message with the Monday stamp doesn't take away Her eyes only" {
  tab = open_with("february", dear_spoon)
  write_afresh(tab, heat_heart)
  tab.reload()
  expect tab.count(css("[data-month=february] .earned")) == 3 and tab.is_visible("3 of 36 stamps")
  expect stamp_names(tab) == ["Delivered", "Monday word"]
  expect kept_messages(tab) == [heat_heart, dear_spoon]
}

test "typing over a finished message doesn't throw it away" {
  tab = open_with("february")
  type_keys(tab, dear_spoon.lower_ascii())
  pick_day(tab, 1)
  type_keys(tab, "be good")
  tab.reload()
  expect kept_messages(tab) == [dear_spoon] and tab.is_visible("Keep this one")
  pick_kept(tab, dear_spoon)
  expect words_of(tab, "writer") == dear_spoon and not tab.is_visible("Keep this one")
  tab.click("Undo")
  expect words_of(tab, "writer") == "BE GO ODE BREAD MY HEART DEAR SPOON"
}

test "Keep this one replaces the message with the same stamps, and no other" {
  tab = open_with("february", heat_heart)
  write_afresh(tab, dear_spoon)
  pick_day(tab, 1)
  type_keys(tab, "b")
  expect tab.texts(css(".replaceable")) == [dear_spoon]
  tab.click("Keep this one")
  expect not tab.is_visible("Keep this one") and tab.is_focused("Calendar")
  tab.reload()
  expect kept_messages(tab) == [heat_heart, "BEND THE BREAD MY HEART DEAR SPOON"]
  expect tab.is_visible("3 of 36 stamps")
}

test "a message is kept with its spaces, and other spaces make another message" {
  tab = open_with("february", dear_spoon)
  pick_day(tab, 17)
  type_keys(tab, " ")
  expect kept_messages(tab) == [dear_spoon]
  tab.click("Keep this one")
  tab.click("Clear")
  tab.reload()
  tab.click(css(".kept-message"))
  expect words_of(tab, "writer") == "SEND THE BREAD MY HE ART DEAR SPOON"
}

test "a month keeps four messages, which fit a phone or a desk and leave the calendar in place" {
  (width, height) = each((390, 800), (1280, 720))
  tab = open_phone(width, height)
  open_month(tab, "february")
  before = calendar_on_page(tab)
  all_as = "A ".repeat(27) + "A"
  for text in [all_as, dear_spoon, heat_heart, dear_heart] { write_afresh(tab, text) }
  expect kept_messages(tab) == [all_as, heat_heart, dear_spoon, dear_heart]
    and tab.is_visible("3 of 36 stamps")
  expect [1, 2, 3, 4].map(place => stamps_in(tab, ".kept li:nth-child({place})")) == [
    [:delivered],
    [:delivered, :monday_word],
    [:delivered, :secret_word],
    [:delivered, :monday_word, :secret_word],
  ]

  for text in [all_as, heat_heart, dear_spoon, dear_heart] {
    tab.tap(css(".kept-message", text: text))
    expect words_of(tab, "writer") == text and tab.texts(css(".kept [aria-current=true]")) == [text]
  }

  expect not tab.overflows_horizontally(css("html, .page, .kept-message"))
  expect calendar_on_page(tab) == before
}

// Each of these changes the sheet once at most, so a test that looks after each sees every sheet.
fn play_at_random(tab: BrowserTab, edit rng: random.Rng) {
  match rng.below(13) {
    0..=4 => {
      pick_day(tab, 1)
      tab.paste("Calendar", [coast_paint, heat_heart, dear_spoon, dear_heart][rng.below(4)])
    }
    5 | 6 => {
      pick_day(tab, 1)
      type_keys(tab, ["b", "m", "q"][rng.below(3)])
    }
    7 => if tab.is_enabled("Clear") { tab.click("Clear") }
    8 => tab.press("ctrl+z")
    9 => tab.press("ctrl+shift+z")
    10 => {
      open_month(tab, "march")
      open_month(tab, "february")
    }
    11 => if kept_messages(tab).last() is some(words) { pick_kept(tab, words) }
    else => tab.reload()
  }
}

test "whatever a player does, a month has just the stamps that its sheets have ever earned" {
  set_time_limit(120s)
  var rng = random.new(each(1, 2, 3, 4))
  var earned = Set<Stamp>()
  tab = open_with("february")
  for _ in 0..20 {
    play_at_random(tab, edit rng)
    for stamp in stamps_in(tab, ".stamps") { earned.add(stamp) }
    expect stamps_in(tab, "[data-month=february]") == Stamp.all.filter(stamp => earned.has(stamp))
    expect tab.texts(css(".tally")) == ["{earned.size} of 36 stamps"]
  }
}

test "whichever of two tabs is used, a kept message changes only by Keep this one" {
  set_time_limit(120s)
  var rng = random.new(each(1, 2, 3, 4))
  var model = Map<List<Stamp>, Text>()
  tabs = [open_with("february"), open_with("february")]
  for _ in 0..20 {
    tab = tabs[rng.below(2)]
    play_at_random(tab, edit rng)
    (earned, words) = (stamps_in(tab, ".stamps"), words_of(tab, "writer"))
    if not earned.is_empty() { _ = model.get_or_insert(earned, words) }
    is_offered = not earned.is_empty() and model.get(earned) != words
    expect tab.is_visible("Keep this one") == is_offered
    if is_offered and rng.below(2) == 0 {
      tab.click("Keep this one")
      model[earned] = words
    }

    for shown in tabs {
      expect kept_messages(shown).sorted() == model.values().sorted()
    }
  }

  tabs[0].reload()
  expect kept_messages(tabs[0]).sorted() == model.values().sorted()
}

test "removing a word takes away no stamp and no kept message" {
  tab = open_with("february", dear_blake)
  add_word(tab, "BLAKE")
  tab.click("Remove BLAKE")
  expect stamps_in(tab, ".stamps") == [] and tab.is_visible("2 of 36 stamps")
  write_afresh(tab, dear_spoon)
  tab.reload()
  expect kept_messages(tab) == [dear_blake] and tab.is_visible("2 of 36 stamps")

  pick_kept(tab, dear_blake)
  expect words_of(tab, "writer") == heart and my_words(tab) == []
  expect tab.is_visible("This one was kept with BLAKE, which is no longer in My words.")
  add_word(tab, "BLAKE")
  expect words_of(tab, "writer") == dear_blake
    and tab.is_visible("Pick one to put it on the calendar.")
}

test "a word delivers a month that isn't open, for good" {
  tab = open_with("february", dear_blake)
  open_month(tab, "may")
  add_word(tab, "BLAKE")
  expect tab.is_visible("2 of 36 stamps")

  // A tab that was asleep may write over the month without having heard of the word.
  if each(false, true) { store_sheets(tab, []) }
  tab.click("Remove BLAKE")
  tab.reload()
  open_month(tab, "february")
  expect kept_messages(tab) == [dear_blake] and tab.is_visible("2 of 36 stamps")
}

test "one word delivers two months that aren't open, and both outlast it" {
  tab = open_with("february", dear_blake)
  write_in(tab, "may", "BLAKE " + "A".repeat(26))
  open_month(tab, "july")
  expect tab.is_visible("0 of 36 stamps")
  add_word(tab, "BLAKE")
  expect tab.is_visible("3 of 36 stamps")
  tab.click("Remove BLAKE")
  tab.reload()
  expect tab.is_visible("July 1895") and tab.is_visible("3 of 36 stamps")
  open_month(tab, "february")
  expect kept_messages(tab) == [dear_blake]
  open_month(tab, "may")
  expect kept_messages(tab) == ["BLAKE" + " A".repeat(26)]
  expect reaches(tab)[..2] == ["Stuck from the start", "Stuck from the start"]
}

test "a word that lifts a kept message's sheet to another set displaces nothing" {
  tab = open_with("february")
  for text in [dear_heart, dear_paint] { write_afresh(tab, text) }
  add_word(tab, "DARA")
  tab.reload()
  expect kept_messages(tab) == [dear_paint, dear_heart]
    and tab.texts(css(".replaceable")) == [dear_heart]
  tab.click("Keep this one")
  tab.click("Remove DARA")
  tab.click("Clear")
  tab.reload()
  expect kept_messages(tab) == [dear_paint, dear_paint] and tab.is_visible("3 of 36 stamps")
}

test "as two tabs write and change the words, no letter moves and no kept message is lost" {
  set_time_limit(240s)
  var rng = random.new(each(1, 2, 3))
  var model = Map<List<Stamp>, Text>()
  tabs = [open_with("february"), open_with("february")]
  for _ in 0..20 {
    tab = tabs[rng.below(2)]
    match rng.below(7) {
      0..=2 => write_afresh(tab, [dear_blake, dear_paint, heat_heart][rng.below(3)])
      3 => tab.press("ctrl+z")
      else => {
        (saved, shown) = (stored_sheets(tab), letters(tab))
        word = ["BLAKE", "DARA", "DARL"][rng.below(3)]
        if my_words(tab).has(word) { tab.click("Remove {word}") } else { add_word(tab, word) }
        expect stored_sheets(tab) == saved and letters(tab) == shown
      }
    }

    earned = stamps_in(tab, ".stamps")
    if not earned.is_empty() { _ = model.get_or_insert(earned, words_of(tab, "writer")) }
    count = Stamp.all.count(stamp => model.any((set, _) => set.has(stamp)))
    for shown in tabs {
      expect kept_messages(shown).sorted() == model.values().sorted()
      expect shown.is_visible("{count} of 36 stamps")
    }
  }

  tabs[0].reload()
  expect kept_messages(tabs[0]).sorted() == model.values().sorted()
}
