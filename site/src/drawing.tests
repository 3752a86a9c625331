// The verdict is proved, and no claim says what a view draws. So these compare the two.
import random
import test_tabs { BrowserTab, css, open_tab }
import ./helpers { days_with, open_month, reaches, type_keys, words_of }
import ./rules/calendar { Month, Reader }
import ./rules/reading { Reading }
import ./rules/requests { sample_answer }
import ./rules/samples { sheet_of }
import ./rules/sheet { Cell, Sheet, blank }
import ./rules/verdict { Stamp, Verdict, judge }
import ./save_helpers { store_sheets }
import ./words/english { english }

with test_tabs

test "with the lever pulled, the only flag is on her own farthest day" {
  tab = open_tab("/")
  type_keys(tab, " big dog")
  tab.click("See it her way")
  expect days_with(tab, ".flag.traveler") == [15] and days_with(tab, ".flag.writer") == []
  tab.click("Bring back Mondays")
  expect days_with(tab, ".flag.traveler") == [15] and days_with(tab, ".flag.writer") == [17]
}

test "with the lever pulled, the blots are on the letters that she can't read" {
  tab = open_tab("/")
  type_keys(tab, " quic")
  tab.click("See it her way")
  expect days_with(tab, ".blot") == [12, 13, 15] and days_with(tab, ".squiggle") == [12, 13, 15]
}

test "a reader who can't begin has no flag" {
  tab = open_tab("/?month=april&message=AQQ")
  expect reaches(tab)[..2] == ["Stuck after the 1st", "Stuck from the start"]
  expect days_with(tab, ".flag.writer") == [1] and days_with(tab, ".flag.traveler") == []
}

// This is a month's answer with up to three days rubbed out or changed.
fn damaged_answer(month: Month, edit rng: random.Rng) -> Sheet {
  var sheet = sheet_of(month, sample_answer(month))
  for _ in 0..rng.below(4) {
    sheet.set(1 + rng.below(month.days), Cell("_AQS"[rng.below(4)]))
  }

  sheet
}

fn expect_words_drawn(tab: BrowserTab, selector: Str, reading: Reading) {
  spans = reading.words().map(word => word.days)
  longer = spans.filter(days => days.size > 1)
  expect days_with(tab, "{selector}.alone")
    == spans.filter(days => days.size == 1).map(days => days[0])
  expect days_with(tab, "{selector}.first") == longer.map(days => days[0])
  expect days_with(tab, "{selector}.middle") == longer.flat_map(days => days[1..days.size - 1])
  expect days_with(tab, "{selector}.last") == longer.map(days => days[days.size - 1])
}

fn flagged_days(reading: Reading) -> List<Int> {
  covered = reading.words().flat_map(word => word.days)
  if covered.is_empty() or covered == reading.days { [] } else { [covered[covered.size - 1]] }
}

fn expect_calendar_drawn(tab: BrowserTab, sheet: Sheet, verdict: Verdict, viewer: Reader) {
  written = sheet.month.all_days().filter(day => sheet.at(day) != blank)
  expect days_with(tab, ".letter") == written
  expect tab.texts(css(".letter")) == written.map(day => "{Char(sheet.at(day))}")

  shown = if viewer == :writer { verdict.writer } else { verdict.traveler }
  expect_words_drawn(tab, ".ribbon.{viewer.name}", shown)
  expect_words_drawn(tab, ".line", verdict.traveler)
  expect days_with(tab, ".hop") == sheet.month.mondays().filter(monday => {
    verdict.traveler.words().any(word => word.days.has(monday - 1) and word.days.has(monday + 1))
  })

  expect days_with(tab, ".flag.traveler") == flagged_days(verdict.traveler)
  expect days_with(tab, ".flag.writer") == if viewer == :writer { flagged_days(shown) } else { [] }
}

test "every month is drawn as it was judged, with the lever either way" {
  set_time_limit(480s)
  var rng = random.new(1895)
  dictionary = english()
  tab = open_tab("/")
  for month in Month.all {
    sheet = damaged_answer(month, edit rng)
    verdict = judge(sheet, dictionary)
    store_sheets(tab, [(month.name, sheet.encode())])
    open_month(tab, month.name)
    for reader in Reader.all {
      reading = verdict.reading(reader)
      expect words_of(tab, reader.name) == reading.words().map(word => word.text).join(" ")
      expect tab.texts(css(".reading.{reader.name} .leftover")) == [reading.leftover().text]
    }

    expect tab.texts(css(".slot")).join("") == sheet.monday_text().utf8_lossy().replace("_", "")
    expect Stamp.all.filter(stamp => tab.count(css(".stamps .earned.{stamp.name}")) == 1)
      == verdict.stamps()
    expect_calendar_drawn(tab, sheet, verdict, :writer)
    tab.click("See it her way")
    expect_calendar_drawn(tab, sheet, verdict, :traveler)
  }
}
