// What earlier releases saved still opens.
import test_tabs { open_blank_tab, open_tab }
import ./helpers { add_word, kept_messages, letters, open_month, open_with, pick_day, stamps_in }
import ./samples { dear_heart, dear_paint, dear_spoon, heat_heart }
import ./save_helpers { crash_and_recover, store_best, store_open_month, store_sheets, stored_kept }

with test_tabs

test "all that the first release saved is still there, before and after the next save" {
  tab = open_blank_tab()
  store_open_month(tab, "june", area: :local)
  store_sheets(tab, [("june", "SUN"), ("july", "TEA")], area: :local)
  store_best(tab, "february", dear_heart, area: :local)
  tab.visit("/")
  expect tab.is_visible("June 1895") and letters(tab) == "SUN" and tab.is_visible("3 of 36 stamps")

  tab.click("Clear")
  tab.paste("Calendar", "a".repeat(30))
  crash_and_recover(tab)
  open_month(tab, "july")
  expect letters(tab) == "TEA" and tab.is_visible("4 of 36 stamps")
}

test "a best from the last release is the kept message for its set, and stays so" {
  tab = open_tab("/")
  store_open_month(tab, "february")
  store_sheets(tab, [("february", "")])
  store_best(tab, "february", dear_spoon)
  tab.reload()
  expect kept_messages(tab) == [dear_spoon]
    and letters(tab) == ""
    and tab.is_visible("2 of 36 stamps")
  expect stamps_in(tab, "[data-month=february]") == [:delivered, :secret_word]

  tab.paste("Calendar", "bend the bread my heart dear spoon")
  crash_and_recover(tab)
  expect kept_messages(tab) == [dear_spoon]
}

test "a delivered sheet that the last release left beside a better one is kept too" {
  both: List<Text> = [dear_spoon, dear_heart]
  tab = open_tab("/")
  store_sheets(tab, [("february", dear_spoon)])
  store_best(tab, "february", dear_heart)
  tab.reload()
  open_month(tab, "february")
  expect kept_messages(tab) == both and stored_kept(tab) is none

  // One of these leaves it delivered, with the same stamps.
  pick_day(tab, 1)
  tab.press(each("b", "delete"))
  tab.reload()
  expect kept_messages(tab) == both
}

test "a sheet that an earlier release left delivered keeps its place when a word lifts it" {
  tab = open_with("february")
  store_sheets(tab, [("february", dear_paint)])
  add_word(tab, "DARA")
  expect stamps_in(tab, ".kept li:first-child") == [:delivered, :secret_word]
  expect stamps_in(tab, ".kept li:last-child") == [:delivered, :monday_word, :secret_word]
}

test "the first release's best and its sheet both stay kept, as a word comes and goes" {
  tab = open_blank_tab()
  store_open_month(tab, "february", area: :local)
  store_sheets(tab, [("february", dear_paint)], area: :local)
  store_best(tab, "february", heat_heart, area: :local)
  tab.visit("/")
  expect kept_messages(tab) == [heat_heart, dear_paint] and tab.is_visible("3 of 36 stamps")

  add_word(tab, "DARA")
  for control in ["Remove DARA", "Clear"] { tab.click(control) }
  tab.reload()
  expect tab.is_visible("February 1895") and letters(tab) == ""
  expect kept_messages(tab) == [heat_heart, dear_paint, dear_paint]
  expect [1, 2, 3].map(place => stamps_in(tab, ".kept li:nth-child({place})")) == [
    [:delivered, :monday_word],
    [:delivered, :secret_word],
    [:delivered, :monday_word, :secret_word],
  ]
}
