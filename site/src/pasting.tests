// What a paste writes, and when it's refused.
import random
import test_tabs { css, open_tab }
import ./helpers {
  days_with, letters, open_month, open_with, pick_day, reaches, type_keys, words_of,
}
import ./save_helpers { store_sheets }

with test_tabs

test "words that are pasted on separate lines stay apart" {
  tab = open_tab("/")
  tab.click("Clear")
  tab.paste("Calendar", "sun\nday")
  expect words_of(tab, "writer") == "SUN DAY"
}

test "a letter with an accent, pasted or typed, is written as the plain letter" {
  tab = open_tab("/")
  open_month(tab, "may")
  tab.paste("Calendar", each("a naïve café", "a nai\u{308}ve cafe\u{301}"))
  expect letters(tab) == "ANAIVECAFE" and words_of(tab, "writer") == "A NAIVE CAFE"
  expect reaches(tab)[0] == "Words reach the 10th"
  tab.click("Undo")
  expect letters(tab) == ""
  tab.paste("Calendar", "ÉCLAIR piñata")
  expect letters(tab) == "ECLAIRPINATA"
  tab.click("Clear")
  type_keys(tab, "café")
  expect letters(tab) == "CAFE"
}

test "a paste with no letter writes nothing, says nothing, and isn't a step for Undo" {
  tab = open_with("may", "123!")
  expect letters(tab) == "" and tab.count(css(".toast")) == 0 and tab.is_disabled("Undo")
}

test "a letter past the month's end refuses a paste too, and the notice lasts as the sheet does" {
  tab = open_with("may", "A".repeat(31) + "ß")
  expect letters(tab) == "" and tab.has_text(css(".toast"), "“ß”")
  tab.press("right")
  expect days_with(tab, ".pen") == [2] and tab.has_text(css(".toast"), "“ß”")
  open_month(tab, "june")
  expect tab.count(css(".toast")) == 0
  tab.paste("Calendar", "søß")
  expect letters(tab) == "" and tab.has_text(css(".toast"), "“ø”")
}

test "a paste with any other letter writes nothing, and the page says why" {
  (pasted, letter) = each(("Straße", "ß"), ("my Жук", "Ж"))
  tab = open_tab("/")
  open_month(tab, "may")
  type_keys(tab, "dear")
  tab.paste("Calendar", pasted)
  expect letters(tab) == "DEAR" and days_with(tab, ".pen") == [5]
  expect tab.texts(css(".toast")).size == 1
  expect tab.has_text(
    css(".toast"),
    "Nothing was written, since “{letter}” isn’t a letter from A to Z.",
  )
  tab.click("Undo")
  expect letters(tab) == "DEA"

  tab.click("Clear")
  tab.paste("Calendar", "It's 4 o'clock, dear!")
  expect letters(tab) == "ITSOCLOCKDEAR" and tab.count(css(".toast")) == 0
}

// Each row begins with the plain letter that the rest are written as.
const accented: [Str] = [
  "AÀáâãäÅāăąǎạấằ", "Bḃḅ", "CçĆĉċč", "Dďḍ", "EèÉêëēĕėęěẹếệ", "Fḟ", "GĝğġĢ", "Hĥḥ", "IìíÎïĩīįİ",
  "Jĵǰ", "Kķ", "LĺļĽ", "Mḿṃ", "NÑńņň", "OòóôõÖōőơờ", "Pṕ", "Rŕŗř", "SśŝşŠș", "Tţťț",
  "UùúûÜũūŭůűųưǖự", "Vṽ", "Wŵẁ", "Xẍ", "YýÿŶỳ", "ZźżŽ",
]

const other_letters = "ßẞæŒøŁđðþıŋǽﬁａªαέЖйёאبकก한あ中𝐀"
const not_letters = "7٤½'’,!¿—€©😀\u{301}\u{200d}"

fn pick_from(text: Str, edit rng: random.Rng) -> Text {
  var characters = List<Text>()
  for character in text.chars { characters.push("{character}") }
  characters[rng.below(characters.size)]
}

test "a paste writes every one of its letters, or else none, and then names one that it can't" {
  set_time_limit(120s)
  var rng = random.new(26)
  tab = open_tab("/")
  for _ in 0..80 {
    store_sheets(tab, [("january", "I")])
    pick_day(tab, 2)
    var pasted = "", plain = "I", first_other: Text? = none
    for _ in 0..8 {
      row = accented[rng.below(accented.size)]
      match rng.below(12) {
        0 => {
          other = pick_from(other_letters, edit rng)
          pasted += other
          if first_other is none { first_other = other }
        }
        1..=3 => pasted += pick_from(not_letters, edit rng)
        else => {
          pasted += pick_from(row, edit rng)
          plain += row[..1]
        }
      }
    }

    tab.paste("Calendar", pasted)
    if first_other is some(other) {
      expect letters(tab) == "I" and tab.has_text(css(".toast"), "“{other}”")
    } else {
      expect letters(tab) == plain and tab.count(css(".toast")) == 0
    }
  }
}
