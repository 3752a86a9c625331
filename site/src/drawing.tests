// What the calendar draws. No claim says that, so the last test compares it with the proved
// verdict.
import random
import test_tabs { BrowserTab, css, open_tab, wait }
import ./helpers { days_with, letters, open_month, reaches, type_keys, words_of }
import ./rules/calendar { Month, Reader }
import ./rules/puzzles { sample_answer }
import ./rules/reading { Reading }
import ./rules/samples { sheet_of }
import ./rules/sheet { Cell, Sheet, blank }
import ./rules/verdict { Stamp, Verdict, judge }
import ./save_helpers { store_sheets }
import ./words/english { english }

with test_tabs

test "the calendar draws each word over its own days" {
  tab = open_tab("/")
  expect letters(tab) == "HELLOFRIEND"
  expect tab.texts(css(".monday .date")) == ["7", "14", "21", "28"]
  expect days_with(tab, ".ribbon.first") == [1, 6] and days_with(tab, ".ribbon.last") == [5, 11]
  expect days_with(tab, ".line") == [1, 2, 3, 4, 5, 6, 8, 9, 10, 11]
  expect days_with(tab, ".hop") == [7]
  expect days_with(tab, ".flag.writer") == [11] and days_with(tab, ".flag.traveler") == [11]
}

test "a hop is drawn only inside a word of hers, and Monday's letters are picked out" {
  tab = open_tab("/?month=january&message=MY-FRIEND-COME-TO-THE-COAST-TAKE-HEART")

  // Her COMET ends on the 13th, so there's nothing to hop on the 14th.
  expect days_with(tab, ".hop") == [7, 21, 28]
  expect tab.texts(css(".reading .skipped")) == ["N", "O", "S", "E"]
}

test "each day is drawn in its own week, under its own weekday" {
  tab = open_tab("/")
  open_month(tab, "march")
  expect tab.texts(css(".weekday")) == ["Sun", "Mon", "Tue", "Wed", "Thu", "Fri", "Sat"]
  tiles = tab.bounding_boxes(css(".tile"))
  (left, top, width, height) =
    (tiles[2].x, tiles[0].y, tiles[1].x - tiles[0].x, tiles[2].y - tiles[0].y)

  // March 1895 began on a Friday, five days into its first week.
  for index, tile in tiles {
    expect ((tile.x - left) / width).round() == F64((index + 5) % 7)
    expect ((tile.y - top) / height).round() == F64((index + 5) / 7)
  }
}

test "the lever closes up the Mondays and shows her words, until someone writes" {
  tab = open_tab("/")
  tab.paste("Calendar", " hot meat")
  tab.click("See it her way")
  wait(1s)
  expect days_with(tab, ".ribbon.first") == [1, 6, 12, 17]
    and days_with(tab, ".ribbon.writer") == []
  (sunday, tuesday) =
    (tab.bounding_box(css("[data-tile='6']")), tab.bounding_box(css("[data-tile='8']")))
  expect (sunday.x + sunday.width - tuesday.x).abs() < 2.0

  tab.press("s")
  expect days_with(tab, ".ribbon.writer.first") == [1, 6, 12, 15]
    and tab.is_visible("See it her way")
}

test "with the lever pulled, the only flag is on her own farthest day" {
  tab = open_tab("/")
  type_keys(tab, " big dog")
  tab.click("See it her way")
  expect days_with(tab, ".flag.traveler") == [15] and days_with(tab, ".flag.writer") == []
  tab.click("Bring back Mondays")
  expect days_with(tab, ".flag.traveler") == [15] and days_with(tab, ".flag.writer") == [17]
}

test "with the lever pulled, the blots are on the letters that she can't read" {
  tab = open_tab("/")
  type_keys(tab, " quic")
  tab.click("See it her way")
  expect days_with(tab, ".blot") == [12, 13, 15] and days_with(tab, ".squiggle") == [12, 13, 15]
}

test "a reader who can't begin has no flag" {
  tab = open_tab("/?month=april&message=AQQ")
  expect reaches(tab)[..2] == ["Stuck after the 1st", "Stuck from the start"]
  expect days_with(tab, ".flag.writer") == [1] and days_with(tab, ".flag.traveler") == []
}

// This is a month's answer with up to three days rubbed out or changed.
fn damaged_answer(month: Month, edit rng: random.Rng) -> Sheet {
  var sheet = sheet_of(month, sample_answer(month))
  for _ in 0..rng.below(4) {
    sheet.set(1 + rng.below(month.days), Cell("_AQS"[rng.below(4)]))
  }

  sheet
}

fn expect_words_drawn(tab: BrowserTab, selector: Str, reading: Reading) {
  spans = reading.words().map(word => word.days)
  longer = spans.filter(days => days.size > 1)
  expect days_with(tab, "{selector}.alone")
    == spans.filter(days => days.size == 1).map(days => days[0])
  expect days_with(tab, "{selector}.first") == longer.map(days => days[0])
  expect days_with(tab, "{selector}.middle") == longer.flat_map(days => days[1..days.size - 1])
  expect days_with(tab, "{selector}.last") == longer.map(days => days[days.size - 1])
}

fn flagged_days(reading: Reading) -> List<Int> {
  covered = reading.words().flat_map(word => word.days)
  if covered.is_empty() or covered == reading.days { [] } else { [covered[covered.size - 1]] }
}

fn expect_calendar_drawn(tab: BrowserTab, sheet: Sheet, verdict: Verdict, viewer: Reader) {
  written = sheet.month.all_days().filter(day => sheet.at(day) != blank)
  expect days_with(tab, ".letter") == written
  expect tab.texts(css(".letter")) == written.map(day => "{Char(sheet.at(day))}")

  shown = if viewer == :writer { verdict.writer } else { verdict.traveler }
  expect_words_drawn(tab, ".ribbon.{viewer.name}", shown)
  expect_words_drawn(tab, ".line", verdict.traveler)
  expect days_with(tab, ".hop") == sheet.month.mondays().filter(monday => {
    verdict.traveler.words().any(word => word.days.has(monday - 1) and word.days.has(monday + 1))
  })

  expect days_with(tab, ".flag.traveler") == flagged_days(verdict.traveler)
  expect days_with(tab, ".flag.writer") == if viewer == :writer { flagged_days(shown) } else { [] }
}

test "every month is drawn as it was judged, with the lever either way" {
  set_time_limit(480s)
  var rng = random.new(1895)
  dictionary = english()
  tab = open_tab("/")
  for month in Month.all {
    sheet = damaged_answer(month, edit rng)
    verdict = judge(sheet, dictionary)
    store_sheets(tab, [(month.name, sheet.encode())])
    open_month(tab, month.name)
    for reader in Reader.all {
      reading = verdict.reading(reader)
      expect words_of(tab, reader.name) == reading.words().map(word => word.text).join(" ")
      expect tab.texts(css(".reading.{reader.name} .leftover")) == [reading.leftover().text]
    }

    expect tab.texts(css(".slot")).join("") == sheet.monday_text().utf8_lossy().replace("_", "")
    expect Stamp.all.filter(stamp => tab.count(css(".stamps .earned.{stamp.name}")) == 1)
      == verdict.stamps()
    expect_calendar_drawn(tab, sheet, verdict, :writer)
    tab.click("See it her way")
    expect_calendar_drawn(tab, sheet, verdict, :traveler)
  }
}
