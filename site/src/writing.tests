import random
import test_tabs { BrowserTab, css, open_tab }
import ./helpers { days_with, letters, open_month, pick_day, reaches, type_keys, words_of }
import ./save_helpers { store_sheets, stored_sheets }

with test_tabs

test "typing fills one day at a time, and spaces and stray keys take none" {
  tab = open_tab("/")
  type_keys(tab, " a, 2 Spot")
  expect letters(tab) == "HELLOFRIENDASPOT" and days_with(tab, ".pen") == [17]
  expect words_of(tab, "writer") == "HELLO FRIEND A SPOT"
  expect words_of(tab, "traveler") == "HELLO FIEND A SOT"
}

test "each reader's flag stays on the farthest day that their words reach" {
  tab = open_tab("/")
  type_keys(tab, " big dog")
  expect words_of(tab, "traveler") == "HELLO FIEND BID"
  expect tab.texts(css(".leftover")) == ["", "OG"]
  expect days_with(tab, ".flag.writer") == [17] and days_with(tab, ".flag.traveler") == [15]
  expect reaches(tab)[..2] == ["Words reach the 17th", "Words reach the 15th"]
}

test "a reader who is stuck is told apart from one who is partway through a word" {
  tab = open_tab("/")
  type_keys(tab, " quic")
  expect reaches(tab)[..2] == ["Words reach the 11th", "Stuck after the 11th"]
  expect days_with(tab, ".squiggle") == [12, 13, 15] and days_with(tab, ".blot") == []
  expect tab.is_visible("You can read that, but without Mondays she can’t.")
  type_keys(tab, "x")
  expect reaches(tab)[0] == "Stuck after the 11th"
    and days_with(tab, ".blot") == [12, 13, 14, 15, 16]
}

test "a day is changed or rubbed out where it is" {
  tab = open_tab("/")
  pick_day(tab, 1)
  type_keys(tab, "c")
  expect words_of(tab, "writer") == "CELLO FRIEND"
  tab.press("down")
  tab.press("left")
  tab.press("left")
  expect tab.is_visible("Type a letter for Monday the 7th. She’ll skip it.")
  tab.press("backspace")
  expect words_of(tab, "writer") == "CELL OF" and words_of(tab, "traveler") == "CELLO FIEND"
}

test "each arrow moves the pen its own way, and any day can be picked" {
  tab = open_tab("/")
  for (key, day) in [("up", 5), ("right", 6), ("down", 13), ("left", 12)] {
    tab.press(key)
    expect days_with(tab, ".pen") == [day]
  }

  for day in 1..=31 {
    pick_day(tab, day)
    expect days_with(tab, ".pen") == [day]
  }
}

test "Delete never goes back a day, and Clear works while any day has a letter" {
  tab = open_tab("/")
  tab.press("delete")
  expect letters(tab) == "HELLOFRIEND"
  pick_day(tab, 1)
  tab.press("delete")
  expect letters(tab) == "ELLOFRIEND"
  tab.click("Clear")
  expect letters(tab) == "" and tab.is_disabled("Clear")
}

test "picking a day goes back to writing across" {
  tab = open_tab("/")
  tab.click("Write down from Monday the 14th")
  pick_day(tab, 20)
  type_keys(tab, "at")
  expect days_with(tab, ".pen") == [22]
}

test "moving the pen brings the Mondays back, so that it's never on a hidden day" {
  tab = open_tab("/")
  tab.click("See it her way")
  expect days_with(tab, ".pen") == []
  tab.press("right")
  expect days_with(tab, ".pen") == [13] and tab.is_visible("See it her way")
}

test "picking the Monday that the pen is already on brings the Mondays back too" {
  tab = open_tab("/")
  tab.click("Write down from Monday the 14th")
  tab.click("See it her way")
  tab.click("Write down from Monday the 14th")
  expect days_with(tab, ".pen") == [14]
}

test "every way of picking a day shows the pen there, wherever it was before" {
  tab = open_tab("/")
  places = [7, 28].map(day => (day, css(".slot[aria-label$=' {day}th']")))
    + [1, 8].map(day => (day, css("[data-tile='{day}']")))
  for (_, earlier) in places {
    for (day, target) in places {
      tab.click(earlier)
      tab.click("See it her way")
      tab.click(target)
      expect days_with(tab, ".pen") == [day] and tab.count(css(".folded")) == 0
    }
  }
}

test "the Monday word can be written first, down its column" {
  tab = open_tab("/")
  tab.click("Write down from Monday the 14th")
  type_keys(tab, "osx")
  expect reaches(tab)[2] == "Not a listed word"
  tab.press("backspace")
  type_keys(tab, "ezz")
  expect tab.texts(css(".slot")) == ["R", "O", "S", "E"] and letters(tab) == "HELLOFRIENDOSE"
  expect reaches(tab)[2] == "A word of their own"
}

test "a paste and a Clear are each one step for Undo" {
  tab = open_tab("/")
  expect tab.is_disabled("Undo")
  tab.paste("Calendar", " it's")
  tab.click("Clear")
  expect letters(tab) == "" and reaches(tab)[..2] == ["No whole word yet", "No whole word yet"]
  tab.click("Undo")
  expect letters(tab) == "HELLOFRIENDITS" and days_with(tab, ".pen") == [15]
  tab.press("ctrl+z")
  expect letters(tab) == "HELLOFRIEND"
  tab.press("ctrl+shift+z")
  expect letters(tab) == "HELLOFRIENDITS"
}

test "Space after a click on a tool goes on writing, and doesn't press the tool again" {
  tab = open_tab("/")
  type_keys(tab, "so")
  tab.click("Undo")
  type_keys(tab, " i")
  expect words_of(tab, "writer") == "HELLO FRIENDS I"
}

test "the browser's own shortcuts write nothing" {
  tab = open_tab("/")
  for key in ["ctrl+c", "meta+c", "alt+c"] { tab.press(key) }
  expect letters(tab) == "HELLOFRIEND"
}

test "Space divides words that are typed with Shift held down" {
  tab = open_tab("/")
  tab.click("Clear")
  for key in ["s", "u", "n", "space", "d", "a", "y"] { tab.press("shift+{key}") }
  expect words_of(tab, "writer") == "SUN DAY"
}

test "Alt with the left arrow is the browser's Back, and doesn't move the pen" {
  tab = open_tab("/")
  tab.press("alt+left")
  expect days_with(tab, ".pen") == [12]
}

// This presses a key on the N of a fresh HELLO FRIEND, and gives what's saved and the pen's day.
fn after_pressing(tab: BrowserTab, key: Str) -> (Text?, List<Int>) {
  tab.store(:unsent, "drafts", none)
  pick_day(tab, 10)
  tab.press(key)
  (stored_sheets(tab), days_with(tab, ".pen"))
}

test "every key does the same with Shift, and is left to the browser with Ctrl, Alt or Meta" {
  key = each("b", "space", "backspace", "delete", "left", "right", "up", "down")
  tab = open_tab("/")
  (untouched, plain) = (after_pressing(tab, "escape"), after_pressing(tab, key))
  expect plain != untouched and after_pressing(tab, "shift+{key}") == plain
  for modifier in ["ctrl", "alt", "meta"] {
    expect after_pressing(tab, "{modifier}+{key}") == untouched
  }
}

test "words that are pasted on separate lines stay apart" {
  tab = open_tab("/")
  tab.click("Clear")
  tab.paste("Calendar", "sun\nday")
  expect words_of(tab, "writer") == "SUN DAY"
}

test "nonsense after a blank Monday isn't said to be readable" {
  tab = open_tab("/")
  tab.click("Clear")
  type_keys(tab, "hello i")
  pick_day(tab, 8)
  type_keys(tab, "qqq")
  expect tab.texts(css("#pen")) == ["Without Mondays, she can’t read that."]
}

test "whichever day is left blank, the note never says that the writer can read a QQ after it" {
  tab = open_tab("/")
  for gap in 1..=29 {
    store_sheets(tab, [("january", "A".repeat(gap - 1) + "_QQ")])
    expect letters(tab).size == gap + 1 and not tab.has_text(css("#pen"), "You can read")
  }
}

test "the calendar shows that it has the focus with the lever pulled" {
  tab = open_tab("/")
  tab.click("See it her way")
  expect tab.is_focused("Calendar") and tab.is_visible(css(".focus-mark"))
}

test "the pen or a mark always shows the calendar's focus, and the mark goes with the focus" {
  tab = open_tab("/")
  steps = [
    "See it her way", "Bring back Mondays", "Write down from Monday the 28th", "a", "Clear",
    "a".repeat(31), "See it her way", css("[data-tile='9']"),
  ]

  for step in steps {
    if step.starts_with("a") { tab.paste("Calendar", step) } else { tab.click(step) }
    tab.focus("Calendar")
    expect tab.is_visible(css(".pen")) != tab.is_visible(css(".focus-mark"))
    tab.focus("How to play")
    expect not tab.is_visible(css(".focus-mark"))
  }
}

test "WORKBENCH, from her June note, is one word" {
  tab = open_tab("/")
  open_month(tab, "june")
  type_keys(tab, "workbench")
  expect words_of(tab, "writer") == "WORKBENCH"
}

test "a letter with an accent, pasted or typed, is written as the plain letter" {
  tab = open_tab("/")
  open_month(tab, "may")
  tab.paste("Calendar", each("a naïve café", "a nai\u{308}ve cafe\u{301}"))
  expect letters(tab) == "ANAIVECAFE" and words_of(tab, "writer") == "A NAIVE CAFE"
  expect reaches(tab)[0] == "Words reach the 10th"
  tab.click("Undo")
  expect letters(tab) == ""
  tab.paste("Calendar", "ÉCLAIR piñata")
  expect letters(tab) == "ECLAIRPINATA"
  tab.click("Clear")
  type_keys(tab, "café")
  expect letters(tab) == "CAFE"
}

test "an accent can be typed with Option or AltGr, and no other odd key writes" {
  tab = open_tab("/")
  open_month(tab, "may")
  for key in ["alt+ç", "ctrl+alt+ą", "ctrl+é", "meta+é", "alt+meta+ç", "ß", "Ж", "f2", "home"] {
    tab.press(key)
  }

  expect letters(tab) == "CA"
}

test "a paste with any other letter writes nothing, and the page says why" {
  (pasted, letter) = each(("Straße", "ß"), ("my Жук", "Ж"))
  tab = open_tab("/")
  open_month(tab, "may")
  type_keys(tab, "dear")
  tab.paste("Calendar", pasted)
  expect letters(tab) == "DEAR" and days_with(tab, ".pen") == [5]
  expect tab.texts(css(".toast")).size == 1
  expect tab.has_text(
    css(".toast"),
    "Nothing was written, since “{letter}” isn’t a letter from A to Z.",
  )
  tab.click("Undo")
  expect letters(tab) == "DEA"

  tab.click("Clear")
  tab.paste("Calendar", "It's 4 o'clock, dear!")
  expect letters(tab) == "ITSOCLOCKDEAR" and tab.count(css(".toast")) == 0
}

// Each row begins with the plain letter that the rest are written as.
const accented: [Str] = [
  "AÀáâãäÅāăąǎạấằ", "Bḃḅ", "CçĆĉċč", "Dďḍ", "EèÉêëēĕėęěẹếệ", "Fḟ", "GĝğġĢ", "Hĥḥ", "IìíÎïĩīįİ",
  "Jĵǰ", "Kķ", "LĺļĽ", "Mḿṃ", "NÑńņň", "OòóôõÖōőơờ", "Pṕ", "Rŕŗř", "SśŝşŠș", "Tţťț",
  "UùúûÜũūŭůűųưǖự", "Vṽ", "Wŵẁ", "Xẍ", "YýÿŶỳ", "ZźżŽ",
]

const other_letters = "ßẞæŒøŁđðþıŋǽﬁａªαέЖйёאبकก한あ中𝐀"
const not_letters = "7٤½'’,!¿—€©😀\u{301}\u{200d}"

fn pick_from(text: Str, edit rng: random.Rng) -> Text {
  var characters = List<Text>()
  for character in text.chars { characters.push("{character}") }
  characters[rng.below(characters.size)]
}

test "a paste writes every one of its letters, or else none, and then names one that it can't" {
  set_time_limit(120s)
  var rng = random.new(26)
  tab = open_tab("/")
  for _ in 0..80 {
    store_sheets(tab, [("january", "I")])
    pick_day(tab, 2)
    var pasted = "", plain = "I", first_other: Text? = none
    for _ in 0..8 {
      row = accented[rng.below(accented.size)]
      match rng.below(12) {
        0 => {
          other = pick_from(other_letters, edit rng)
          pasted += other
          if first_other is none { first_other = other }
        }
        1..=3 => pasted += pick_from(not_letters, edit rng)
        else => {
          pasted += pick_from(row, edit rng)
          plain += row[..1]
        }
      }
    }

    tab.paste("Calendar", pasted)
    if first_other is some(other) {
      expect letters(tab) == "I" and tab.has_text(css(".toast"), "“{other}”")
    } else {
      expect letters(tab) == plain and tab.count(css(".toast")) == 0
    }
  }
}
