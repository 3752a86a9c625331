// The player's own words: the list, its box, and how a sheet reads with them.
import test_tabs { BrowserTab, css, open_tab, wait }
import ./helpers {
  add_word, calendar_on_page, letters, my_words, open_month, open_phone, open_with, reaches,
  stamps_in, type_keys, word_box, words_of, write_in,
}
import ./samples { dear_blake, dear_paint }
import ./save_helpers { all_stored, sheets_json, store_words, stored_sheets }

with test_tabs

fn refusal(tab: BrowserTab) -> Text { tab.texts(css(".refusal")).join("") }

test "a word is read as soon as it's added, outlasts a reload, and counts until it's removed" {
  tab = open_tab("/")
  open_month(tab, "may")
  type_keys(tab, "zelda")
  expect reaches(tab)[..2] == ["Stuck from the start", "Stuck from the start"]
  add_word(tab, " zelda ")
  expect tab.value(word_box) == ""
  for _ in 0..2 {
    expect my_words(tab) == ["ZELDA"] and letters(tab) == "ZELDA"
    expect words_of(tab, "writer") == "ZELDA" and words_of(tab, "traveler") == "ZELDA"
    expect reaches(tab)[..2] == ["Words reach the 5th", "Words reach the 5th"]
    tab.reload()
  }

  tab.click("Remove ZELDA")
  for _ in 0..2 {
    expect my_words(tab) == [] and letters(tab) == "ZELDA"
    expect reaches(tab)[..2] == ["Stuck from the start", "Stuck from the start"]
    tab.reload()
  }
}

test "she still skips a Monday in a word of mine, and a word that's begun isn't stuck" {
  tab = open_tab("/")
  add_word(tab, "ZELDA")
  write_in(tab, "may", "DEAR ZELD")
  expect reaches(tab)[0] == "Words reach the 4th"
  type_keys(tab, "a")
  expect words_of(tab, "writer") == "DEAR ZELDA"
  expect reaches(tab)[..2] == ["Words reach the 9th", "Stuck after the 4th"]
  type_keys(tab, "s")
  expect words_of(tab, "writer") == "DEAR ZELDA"
}

test "adding a word can deliver the open month" {
  tab = open_with("february", dear_blake)
  expect reaches(tab)[0] == "Stuck after the 23rd" and tab.is_visible("0 of 36 stamps")
  add_word(tab, "BLAKE")
  expect stamps_in(tab, ".stamps") == [:delivered, :secret_word]
  expect tab.is_visible("2 of 36 stamps")
}

test "a friend reads my link as I do, and gains nothing from it" {
  tab = open_with("february", dear_blake)
  for word in ["BLAKE", "ZELDA"] { add_word(tab, word) }
  tab.click("Copy link")
  query = (tab.copied() else "").cut('?').1 else panic("no link was copied")
  expect query == "month=february&message=SEND-THE-BREAD-MY-HEART-DEAR-BLAKE&words=BLAKE"

  friend = open_tab("/?{query}", browser: "friend")
  expect words_of(friend, "writer") == dear_blake
  expect words_of(friend, "traveler") == words_of(tab, "traveler")
  expect stamps_in(friend, ".stamps") == [:delivered, :secret_word]
  friend.click("Write my own")
  expect my_words(friend) == [] and friend.is_visible("0 of 36 stamps") and all_stored(friend) == []
}

test "my words have no say in an answer, or in someone else's link" {
  set_time_limit(120s)
  query = each(
    "answer=february",
    "month=february&message=SEND-THE-BREAD-MY-HEART-DEAR-PAINT",
    "month=february&message=SEND-THE-BREAD-MY-HEART-DEAR-BLAKE",
    "month=february&message=SEND-THE-BREAD-MY-HEART-DEAR-BLAKE&words=BLAKE",
    "month=may&message=ZELD",
  )
  tab = open_tab("/?{query}")
  before = tab.screen()
  tab.click("Write my own")
  for word in ["DARA", "BLAKE", "ZELDA", "SENTHE"] { add_word(tab, word) }
  tab.visit("/?{query}")
  expect tab.screen() == before
}

test "the Mondays can spell a word of mine" {
  tab = open_tab("/")
  add_word(tab, "DARA")
  write_in(tab, "february", dear_paint)
  expect tab.texts(css(".slot")).join("") == "DARA" and reaches(tab)[2] == "A word of their own"
  expect stamps_in(tab, ".stamps") == [:delivered, :monday_word, :secret_word]
  expect tab.is_visible("3 of 36 stamps")
}

test "a word that's refused is told why, stays in the box, and changes nothing" {
  set_time_limit(120s)
  tab = open_tab("/")
  for word in ["Zelda", "Christabella"] { add_word(tab, word) }
  saved = all_stored(tab)
  only_letters = "Use only the letters A to Z, with no spaces."
  for (word, reason) in [
    ("", "Type a word first."),
    ("X", "A word needs at least 2 letters."),
    ("Wolfeschlegel", "A word can have 12 letters at most."),
    ("O'Neil", only_letters),
    ("Zoë", only_letters),
    ("Mary Ann", only_letters),
    ("bread", "The game already lists that word."),
    ("ZELDA", "That’s already one of your words."),
  ] {
    add_word(tab, word)
    expect refusal(tab) == reason and tab.value(word_box) == word
    expect my_words(tab) == ["CHRISTABELLA", "ZELDA"] and all_stored(tab) == saved
  }

  for letter in "ABCDEFGHIJKLMNOPQR".chars { add_word(tab, "QQ{letter}") }
  add_word(tab, "BLAKE")
  expect refusal(tab) == "The list holds 20 words at most. Remove one first."
  expect my_words(tab).size == 20 and not my_words(tab).has("BLAKE")
  tab.click("Remove ZELDA")
  expect refusal(tab) == ""
  tab.click("Add")
  expect my_words(tab)[0] == "BLAKE"
}

test "no key or paste in the box reaches the calendar" {
  tab = open_tab("/")
  type_keys(tab, "s")
  tab.focus(word_box)
  type_keys(tab, "zelx")
  tab.press("backspace")
  tab.paste(word_box, "da")
  tab.press("enter")
  expect my_words(tab) == ["ZELDA"] and tab.is_focused(word_box)
  for key in ["space", "left", "delete", "ctrl+z"] { tab.press(key) }
  expect stored_sheets(tab) == sheets_json([("january", "HELLO FRIENDS")])
}

test "neither change is a step for Undo, or loses one" {
  tab = open_tab("/")
  open_month(tab, "may")
  type_keys(tab, "ab")
  tab.click("Undo")
  for word in ["ZELDA", "BLAKE"] { add_word(tab, word) }
  tab.click("Remove BLAKE")
  tab.click("Redo")
  expect letters(tab) == "AB"
  for _ in 0..2 { tab.click("Undo") }
  expect letters(tab) == "" and tab.is_disabled("Undo") and my_words(tab) == ["ZELDA"]
}

test "tabs share the list, and one that missed a word doesn't drop it" {
  (first, second) = (open_tab("/"), open_tab("/"))
  write_in(first, "may", "ZELDA")
  add_word(second, "ZELDA")
  expect words_of(first, "writer") == "ZELDA"
  store_words(first, ["DARA", "ZELDA"], is_heard: false)
  add_word(first, "BLAKE")
  expect my_words(first) == ["BLAKE", "DARA", "ZELDA"]
  store_words(first, ["AL", "BLAKE", "DARA", "ZELDA"], is_heard: false)
  first.click("Remove DARA")
  expect my_words(second) == ["AL", "BLAKE", "ZELDA"]
}

test "the list works when its save is damaged, or nothing can be saved" {
  set_time_limit(120s)
  tab = open_tab("/")
  if each(false, true) { store_words(tab, ["O'NEIL"]) } else { tab.store(:unsent, "words", "[") }
  tab.reload()
  tab.set_storage_full(each(false, true))
  for word in ["ZELDA", "BLAKE"] { add_word(tab, word) }
  expect my_words(tab) == ["BLAKE", "ZELDA"]
}

test "twenty of the longest words fit a phone or a desk, and each can be read and removed" {
  set_time_limit(240s)
  (width, height) = each((390, 800), (1280, 720))
  tab = open_phone(width, height)
  calendar = calendar_on_page(tab)
  words = "ABCDEFGHIJKLMNOPQRST".bytes.map(letter => "{Char(letter)}{"W".repeat(11)}")
  store_words(tab, words)
  add_word(tab, "BLAKE")
  expect my_words(tab) == words and calendar_on_page(tab) == calendar
  expect not tab.overflows_horizontally(css("html, .page, .my-words, .my-words li"))
  buttons = tab.bounding_boxes(css(".my-words li button"))
  for index, word in tab.bounding_boxes(css(".own-word")) {
    expect word.x + word.width <= buttons[index].x + 0.5 and buttons[index].height >= 28.0
  }

  tab.tap(css("[data-tile='12']"))
  for index, word in words {
    tab.tap("Remove {word}")
    expect my_words(tab) == words[index + 1..]

    // The next word takes its place, and is safe from the second half of a double tap.
    wait(600ms)
  }

  expect letters(tab) == "HELLOFRIEND"
}
