// Undo and Redo, of which each month has its own.
import random
import test_tabs { open_tab, role }
import ./helpers { days_with, letters, open_month, open_phone, reaches, type_keys }

with test_tabs

test "a paste and a Clear are each one step for Undo" {
  tab = open_tab("/")
  expect tab.is_disabled("Undo")
  tab.paste("Calendar", " it's")
  tab.click("Clear")
  expect letters(tab) == "" and reaches(tab)[..2] == ["No whole word yet", "No whole word yet"]
  tab.click("Undo")
  expect letters(tab) == "HELLOFRIENDITS" and days_with(tab, ".pen") == [15]
  tab.press("ctrl+z")
  expect letters(tab) == "HELLOFRIEND"
  tab.press("ctrl+shift+z")
  expect letters(tab) == "HELLOFRIENDITS"
}

test "on a phone, Redo is beside Undo, and works while there's a step to redo" {
  tab = open_phone(360, 740)
  open_month(tab, "may")
  for key in ["N", "O", "T"] { tab.tap(role(:button, key)) }
  expect tab.is_disabled("Redo")
  tab.tap("Undo")
  expect letters(tab) == "NO"
  tab.tap("Redo")
  expect letters(tab) == "NOT" and tab.is_disabled("Redo")
  expect ["Ideas", "Redo", "Clear"].all(
    tool => tab.bounding_box(tool).y == tab.bounding_box("Undo").y
  )
}

test "Undo is saved too, and doesn't reach into another month" {
  tab = open_tab("/")
  type_keys(tab, "so")
  tab.click("Undo")
  open_month(tab, "may")
  expect tab.is_disabled("Undo")
  open_month(tab, "january")
  expect letters(tab) == "HELLOFRIENDS"
}

test "picking the month that's already open keeps its Undo" {
  tab = open_tab("/")
  type_keys(tab, "s")
  open_month(tab, "january")
  expect tab.is_enabled("Undo")
}

test "Redo is saved too" {
  tab = open_tab("/")
  type_keys(tab, "so")
  tab.press("ctrl+z")
  tab.press("ctrl+z")
  tab.press("ctrl+shift+z")
  tab.reload()
  expect letters(tab) == "HELLOFRIENDS"
}

test "a Clear can still be undone after a look at another month" {
  tab = open_tab("/")
  tab.click("Clear")
  open_month(tab, "may")
  open_month(tab, "january")
  tab.press("ctrl+z")
  expect letters(tab) == "HELLOFRIEND"
}

// These are all of a month's versions, oldest first, and which of them is showing.
data Versions { all: List<Text> = [""], at: Int = 0 }

test "each month steps through its own versions, however the player moves between months" {
  var rng = random.new(1895)
  months: List<Text> = ["march", "april", "may"]
  var model = months.map(_ => Versions {})
  tab = open_tab("/")
  for _ in 0..60 {
    index = rng.below(months.size)
    edit versions = model[index]
    open_month(tab, months[index])
    match rng.below(4) {
      0 => {
        tab.press("ctrl+z")
        versions.at = max(versions.at - 1, 0)
      }
      1 => {
        tab.press("ctrl+shift+z")
        versions.at = min(versions.at + 1, versions.all.size - 1)
      }
      else => {
        letter = "{Char("ABCDE"[rng.below(5)])}"
        type_keys(tab, letter)
        versions.all = versions.all[..versions.at + 1] + [versions.all[versions.at] + letter]
        versions.at += 1
      }
    }

    expect letters(tab) == versions.all[versions.at]
  }
}

test "Undo can't erase what another tab wrote while this one was on another month" {
  (first, second) = (open_tab("/"), open_tab("/"))
  type_keys(first, "s")
  open_month(first, "may")
  type_keys(second, "o")
  open_month(first, "january")
  expect letters(first) == "HELLOFRIENDSO" and first.is_disabled("Undo")
}
