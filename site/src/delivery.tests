import test_tabs { BrowserTab, css, open_tab }
import ./helpers { days_with, kept_messages, letters, open_with, pick_day, pick_kept, reaches, type_keys, words_of, write_in }
import ./samples { coast_paint, dear_heart, dear_spoon, heart }

with test_tabs

fn stamps(tab: BrowserTab) -> List<Text> { tab.texts(css(".stamps .earned strong")) }

test "the last letter delivers the message and earns its stamps" {
  tab = open_with("february", "{heart} HEAR")
  expect stamps(tab) == [] and tab.is_visible("0 of 36 stamps")
  expect tab.is_visible("She can read HEAT. Now finish the month.")

  type_keys(tab, "t")
  expect words_of(tab, "traveler") == "SENT HE BRED MY HEAT DEAR HART"
  expect reaches(tab) == ["Words all the way", "Words all the way", "A word of their own"]
  expect tab.texts(css(".slot")) == ["D", "A", "R", "E"] and days_with(tab, ".flag") == []
  expect stamps(tab) == ["Delivered", "Monday word", "Her eyes only"]
  expect tab.has_text(css(".message"), "HEAT! I can feel my fingers again.")
  expect tab.is_visible("3 of 36 stamps") and tab.count(css("[data-month=february] .earned")) == 3

  expect tab.count(css(".postmark")) == 1

  tab.click("On to March")
  expect tab.count(css(".postmark")) == 0
  expect tab.is_visible("March 1895") and stamps(tab) == [] and letters(tab) == ""
}

test "a message can be delivered without the extra credit" {
  tab = open_with("february", coast_paint)
  expect words_of(tab, "traveler") == "SENT HE BRED MY COAT DEAR PINT"
  expect stamps(tab) == ["Delivered"] and tab.is_visible("1 of 36 stamps")
  expect tab.has_text(css(".message"), "I was still hoping for HEAT.")
}

test "a month's tab shows just the stamps that it earned" {
  tab = open_with("february", dear_spoon)
  expect tab.count(css(".dot.earned")) == 2
  expect tab.count(css("[data-month=february] .earned.secret_word")) == 1
}

test "a month that only the writer can read isn't delivered" {
  tab = open_with("february", "{heart} CHAIR")
  expect reaches(tab)[..2] == ["Words all the way", "Stuck after the 23rd"]
  expect days_with(tab, ".flag") == [23] and stamps(tab) == []
  expect not tab.is_visible("On to March")
}

test "nothing on the page calls a month delivered while one of them can't read it" {
  (text, note) = each(
    ("{heart} CHAIR", "You can read that, but without Mondays she can’t."),
    (
      "senq the bread my heart dear heart",
      "Those letters don’t make listed words. Go back and change one.",
    ),
  )
  tab = open_with("february", text)
  expect reaches(tab).count(reach => reach == "Words all the way") == 1
  expect tab.texts(css("#pen")) == [note]
  expect tab.has_text(css(".message"), "Send me the word HEAT")
  expect tab.count(css(".postmark")) == 0 and stamps(tab) == [] and tab.is_visible("0 of 36 stamps")
  expect not tab.is_visible("Copy link") and not tab.is_visible("On to March")
}

test "writing her word out in full gives it away" {
  tab = open_with("february", "send heat")
  expect tab.is_visible("You wrote HEAT yourself. Split it with a Monday’s letter.")
}

test "stamps outlast changes and a reload, and a kept message can be brought back" {
  tab = open_with("february", dear_heart)
  pick_day(tab, 24)
  type_keys(tab, " spoon")
  expect stamps(tab) == ["Delivered", "Her eyes only"]

  tab.reload()
  expect tab.is_visible("3 of 36 stamps")
  pick_kept(tab, dear_heart)
  expect words_of(tab, "writer") == dear_heart
  tab.click("Undo")
  expect words_of(tab, "writer") == dear_spoon
}

test "of two sheets with the same stamps, the first is kept" {
  tab = open_with("february", coast_paint)
  pick_day(tab, 25)
  type_keys(tab, "o")
  expect stamps(tab) == ["Delivered"]

  tab.click("Clear")
  tab.reload()
  expect kept_messages(tab) == [coast_paint]
}

test "a sheet with more stamps is kept too, and each month keeps its own" {
  tab = open_with("february", dear_spoon)
  pick_day(tab, 24)
  tab.paste("Calendar", " heart")
  write_in(tab, "may", "a".repeat(31))
  tab.click("Clear")
  expect tab.is_visible("4 of 36 stamps")
  expect tab.count(css("[data-month=february] .earned")) == 3
  expect tab.count(css("[data-month=may] .earned")) == 1

  tab.click(css(".kept-message"))
  expect letters(tab) == "A".repeat(31)
}

test "a worse sheet in another tab takes no stamp away" {
  first = open_with("february", dear_heart)
  second = open_tab("/")
  pick_day(second, 24)
  type_keys(second, " spoon")
  expect stamps(first) == ["Delivered", "Her eyes only"]
  expect first.is_visible("3 of 36 stamps") and second.is_visible("3 of 36 stamps")
}
