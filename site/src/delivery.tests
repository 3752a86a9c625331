// What the page shows when a month is delivered, and when it nearly is.
import test_tabs { css }
import ./helpers { days_with, letters, line, open_with, reaches, stamp_names, type_keys, words_of }
import ./samples { coast_paint, dear_spoon, heart }

with test_tabs

test "the last letter delivers the message and earns its stamps" {
  tab = open_with("february", "{heart} HEAR")
  expect stamp_names(tab) == [] and tab.is_visible("0 of 36 stamps")
  expect tab.is_visible("She can read HEAT. Now finish the month.")

  type_keys(tab, "t")
  expect words_of(tab, "traveler") == "SENT HE BRED MY HEAT DEAR HART"
  expect reaches(tab) == ["Words all the way", "Words all the way", "A word of their own"]
  expect tab.texts(css(".slot")) == ["D", "A", "R", "E"] and days_with(tab, ".flag") == []
  expect stamp_names(tab) == ["Delivered", "Monday word", "Her eyes only"]
  expect tab.has_text(css(".message"), "HEAT! I can feel my fingers again.")
  expect tab.is_visible("3 of 36 stamps") and tab.count(css("[data-month=february] .earned")) == 3

  expect tab.count(css(".postmark")) == 1

  tab.click("On to March")
  expect tab.count(css(".postmark")) == 0
  expect tab.is_visible("March 1895") and stamp_names(tab) == [] and letters(tab) == ""
}

test "a message can be delivered without the extra credit" {
  tab = open_with("february", coast_paint)
  expect words_of(tab, "traveler") == "SENT HE BRED MY COAT DEAR PINT"
  expect stamp_names(tab) == ["Delivered"] and tab.is_visible("1 of 36 stamps")
  expect tab.has_text(css(".message"), "I was still hoping for HEAT.")
}

test "a month's tab shows just the stamps that it earned" {
  tab = open_with("february", dear_spoon)
  expect tab.count(css(".dot.earned")) == 2
  expect tab.count(css("[data-month=february] .earned.secret_word")) == 1
}

test "a month that only the writer can read isn't delivered" {
  tab = open_with("february", "{heart} CHAIR")
  expect reaches(tab)[..2] == ["Words all the way", "Stuck after the 23rd"]
  expect days_with(tab, ".flag") == [23] and stamp_names(tab) == []
  expect not tab.is_visible("On to March")
}

test "nothing on the page calls a month delivered while one of them can't read it" {
  (text, note) = each(
    ("{heart} CHAIR", "You can read that, but without Mondays she can’t."),
    (
      "senq the bread my heart dear heart",
      "Those letters don’t make listed words. Go back and change one.",
    ),
  )
  tab = open_with("february", text)
  expect reaches(tab).count(reach => reach == "Words all the way") == 1
  expect line(tab) == note
  expect tab.has_text(css(".message"), "Send me the word HEAT")
  expect tab.count(css(".postmark")) == 0
    and stamp_names(tab) == []
    and tab.is_visible("0 of 36 stamps")
  expect not tab.is_visible("Copy link") and not tab.is_visible("On to March")
}

test "writing her word out in full gives it away" {
  tab = open_with("february", "send heat")
  expect tab.is_visible("You wrote HEAT yourself. Split it with a Monday’s letter.")
}
