// What a month keeps: its stamps, and the messages that earned them.
import random
import test_tabs { BrowserTab, css }
import ./helpers {
  add_word, calendar_on_page, kept_messages, letters, my_words, open_month, open_phone, open_with,
  pick_day, pick_kept, stamps_in, type_keys, words_of, write_afresh,
}
import ./rules/verdict { Stamp }

with test_tabs

const spoon = "SEND THE BREAD MY HEART DEAR SPOON"
const heat = "SEND THE BREAD MY HEART HEAT HEART"
const heart = "SEND THE BREAD MY HEART DEAR HEART"
const paint = "SEND THE BREAD MY COAST DEAR PAINT"
const blake = "SEND THE BREAD MY HEART DEAR BLAKE"

// Its Mondays spell DARA.
const dara = "SEND THE BREAD MY HEART DEAR PAINT"

test "a message with the Monday stamp doesn't take away Her eyes only" {
  tab = open_with("february", spoon)
  write_afresh(tab, heat)
  tab.reload()
  expect tab.count(css("[data-month=february] .earned")) == 3 and tab.is_visible("3 of 36 stamps")
  expect tab.texts(css(".stamps .earned strong")) == ["Delivered", "Monday word"]
  expect kept_messages(tab) == [heat, spoon]
}

test "typing over a finished message doesn't throw it away" {
  tab = open_with("february")
  type_keys(tab, spoon.lower_ascii())
  pick_day(tab, 1)
  type_keys(tab, "be good")
  tab.reload()
  expect kept_messages(tab) == [spoon] and tab.is_visible("Keep this one")
  pick_kept(tab, spoon)
  expect words_of(tab, "writer") == spoon and not tab.is_visible("Keep this one")
  tab.click("Undo")
  expect words_of(tab, "writer") == "BE GO ODE BREAD MY HEART DEAR SPOON"
}

test "Keep this one replaces the message with the same stamps, and no other" {
  tab = open_with("february", heat)
  write_afresh(tab, spoon)
  pick_day(tab, 1)
  type_keys(tab, "b")
  expect tab.texts(css(".replaceable")) == [spoon]
  tab.click("Keep this one")
  expect not tab.is_visible("Keep this one") and tab.is_focused("Calendar")
  tab.reload()
  expect kept_messages(tab) == [heat, "BEND THE BREAD MY HEART DEAR SPOON"]
  expect tab.is_visible("3 of 36 stamps")
}

test "a message is kept with its spaces, and other spaces make another message" {
  tab = open_with("february", spoon)
  pick_day(tab, 17)
  type_keys(tab, " ")
  expect kept_messages(tab) == [spoon]
  tab.click("Keep this one")
  tab.click("Clear")
  tab.reload()
  tab.click(css(".kept-message"))
  expect words_of(tab, "writer") == "SEND THE BREAD MY HE ART DEAR SPOON"
}

test "a month keeps four messages, which fit a phone or a desk and leave the calendar in place" {
  (width, height) = each((390, 800), (1280, 720))
  tab = open_phone(width, height)
  open_month(tab, "february")
  before = calendar_on_page(tab)
  all_as = "A ".repeat(27) + "A"
  for text in [all_as, spoon, heat, heart] { write_afresh(tab, text) }
  expect kept_messages(tab) == [all_as, heat, spoon, heart] and tab.is_visible("3 of 36 stamps")
  expect [1, 2, 3, 4].map(place => stamps_in(tab, ".kept li:nth-child({place})")) == [
    [:delivered],
    [:delivered, :monday_word],
    [:delivered, :secret_word],
    [:delivered, :monday_word, :secret_word],
  ]

  for text in [all_as, heat, spoon, heart] {
    tab.tap(css(".kept-message", text: text))
    expect words_of(tab, "writer") == text and tab.texts(css(".kept [aria-current=true]")) == [text]
  }

  expect not tab.overflows_horizontally(css("html, .page, .kept-message"))
  expect calendar_on_page(tab) == before
}

// Each of these changes the sheet once at most, so a test that looks after each sees every sheet.
fn play_at_random(tab: BrowserTab, edit rng: random.Rng) {
  match rng.below(13) {
    0..=4 => {
      pick_day(tab, 1)
      tab.paste("Calendar", [paint, heat, spoon, heart][rng.below(4)])
    }
    5 | 6 => {
      pick_day(tab, 1)
      type_keys(tab, ["b", "m", "q"][rng.below(3)])
    }
    7 => if tab.is_enabled("Clear") { tab.click("Clear") }
    8 => tab.press("ctrl+z")
    9 => tab.press("ctrl+shift+z")
    10 => {
      open_month(tab, "march")
      open_month(tab, "february")
    }
    11 => if kept_messages(tab).last() is some(words) { pick_kept(tab, words) }
    else => tab.reload()
  }
}

test "whatever a player does, a month has just the stamps that its sheets have ever earned" {
  set_time_limit(120s)
  var rng = random.new(each(1, 2, 3, 4))
  var earned = Set<Stamp>()
  tab = open_with("february")
  for _ in 0..20 {
    play_at_random(tab, edit rng)
    for stamp in stamps_in(tab, ".stamps") { earned.add(stamp) }
    expect stamps_in(tab, "[data-month=february]") == Stamp.all.filter(stamp => earned.has(stamp))
    expect tab.texts(css(".tally")) == ["{earned.size} of 36 stamps"]
  }
}

test "whichever of two tabs is used, a kept message changes only by Keep this one" {
  set_time_limit(120s)
  var rng = random.new(each(1, 2, 3, 4))
  var model = Map<List<Stamp>, Text>()
  tabs = [open_with("february"), open_with("february")]
  for _ in 0..20 {
    tab = tabs[rng.below(2)]
    play_at_random(tab, edit rng)
    (earned, words) = (stamps_in(tab, ".stamps"), words_of(tab, "writer"))
    if not earned.is_empty() { _ = model.get_or_insert(earned, words) }
    is_offered = not earned.is_empty() and model.get(earned) != words
    expect tab.is_visible("Keep this one") == is_offered
    if is_offered and rng.below(2) == 0 {
      tab.click("Keep this one")
      model[earned] = words
    }

    for shown in tabs {
      expect kept_messages(shown).sorted() == model.values().sorted()
    }
  }

  tabs[0].reload()
  expect kept_messages(tabs[0]).sorted() == model.values().sorted()
}

test "removing a word takes away no stamp and no kept message" {
  tab = open_with("february", blake)
  add_word(tab, "BLAKE")
  tab.click("Remove BLAKE")
  expect stamps_in(tab, ".stamps") == [] and tab.is_visible("2 of 36 stamps")
  write_afresh(tab, spoon)
  tab.reload()
  expect kept_messages(tab) == [blake] and tab.is_visible("2 of 36 stamps")

  pick_kept(tab, blake)
  expect words_of(tab, "writer") == "SEND THE BREAD MY HEART DEAR" and my_words(tab) == []
  expect tab.is_visible("This one was kept with BLAKE, which is no longer in My words.")
  add_word(tab, "BLAKE")
  expect words_of(tab, "writer") == blake and tab.is_visible("Pick one to put it on the calendar.")
}

test "a word delivers a month that isn't open, for good" {
  tab = open_with("february", blake)
  open_month(tab, "may")
  add_word(tab, "BLAKE")
  expect tab.is_visible("2 of 36 stamps")

  // A tab that was asleep may write over the month without having heard of the word.
  if each(false, true) { tab.store(:unsent, "drafts", `{"by_month": {}}`) }
  tab.click("Remove BLAKE")
  tab.reload()
  open_month(tab, "february")
  expect kept_messages(tab) == [blake] and tab.is_visible("2 of 36 stamps")
}

test "a word that lifts a kept message's sheet to another set displaces nothing" {
  tab = open_with("february")
  for text in [heart, dara] { write_afresh(tab, text) }
  add_word(tab, "DARA")
  tab.reload()
  expect kept_messages(tab) == [dara, heart] and tab.texts(css(".replaceable")) == [heart]
  tab.click("Keep this one")
  tab.click("Remove DARA")
  tab.click("Clear")
  tab.reload()
  expect kept_messages(tab) == [dara, dara] and tab.is_visible("3 of 36 stamps")
}

test "a sheet that an earlier release left delivered keeps its place when a word lifts it" {
  tab = open_with("february")
  tab.store(:unsent, "drafts", `{"by_month": {"february": "SEND-THE-BREAD-MY-HEART-DEAR-PAINT"}}`)
  add_word(tab, "DARA")
  expect stamps_in(tab, ".kept li:first-child") == [:delivered, :secret_word]
  expect stamps_in(tab, ".kept li:last-child") == [:delivered, :monday_word, :secret_word]
}

test "as two tabs write and change the words, no letter moves and no kept message is lost" {
  set_time_limit(240s)
  var rng = random.new(each(1, 2, 3))
  var model = Map<List<Stamp>, Text>()
  tabs = [open_with("february"), open_with("february")]
  for _ in 0..20 {
    tab = tabs[rng.below(2)]
    match rng.below(7) {
      0..=2 => write_afresh(tab, [blake, dara, heat][rng.below(3)])
      3 => tab.press("ctrl+z")
      else => {
        (drafts, shown) = (tab.stored(:unsent, "drafts"), letters(tab))
        word = ["BLAKE", "DARA", "DARL"][rng.below(3)]
        if my_words(tab).has(word) { tab.click("Remove {word}") } else { add_word(tab, word) }
        expect tab.stored(:unsent, "drafts") == drafts and letters(tab) == shown
      }
    }

    earned = stamps_in(tab, ".stamps")
    if not earned.is_empty() { _ = model.get_or_insert(earned, words_of(tab, "writer")) }
    count = Stamp.all.count(stamp => model.any((set, _) => set.has(stamp)))
    for shown in tabs {
      expect kept_messages(shown).sorted() == model.values().sorted()
      expect shown.is_visible("{count} of 36 stamps")
    }
  }

  tabs[0].reload()
  expect kept_messages(tabs[0]).sorted() == model.values().sorted()
}
