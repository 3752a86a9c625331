import ./calendar { Month }
import ./samples { sheet_of }

fn read(month: Month, text: Str, reader: Reader) -> Reading {
  dictionary = Dictionary.of("a at fiend friend hello home hot meat stop top")
  Reading(sheet_of(month, text), reader, dictionary, Taste {})
}

test "a word of the traveler's steps over the Monday" {
  expect read(:january, "HELLOFRIEND", :traveler).words() == [
    Word { text: "HELLO", days: [1, 2, 3, 4, 5] },
    Word { text: "FIEND", days: [6, 8, 9, 10, 11] },
  ]
}

test "the two readings can divide at different places" {
  expect read(:february, "AHOTMEAT", :writer).words().map(word => word.text) == ["A", "HOT", "MEAT"]
  expect read(:february, "AHOTMEAT", :traveler).words().map(word => word.text)
    == ["A", "HOME", "AT"]
}

test "the farthest day is a date, and not a count of letters" {
  reading = read(:april, "STOPHOMEQZ_AT", :traveler)
  expect reading.farthest_day() == 4 and not reading.is_whole()
  expect reading.leftover() == Word { text: "HOMQZ", days: [5, 6, 7, 9, 10] }
  expect read(:april, "STOPHOMEQZ_AT", :writer).farthest_day() == 8
}

expect read(:may, "", :writer).farthest_day() is none
expect read(:may, "QAT", :traveler).farthest_day() is none

test "a blank Monday stops the writer, but not the traveler" {
  expect read(:january, "HELLOF_IEND", :writer).farthest_day() == 5
  expect read(:january, "HELLOF_IEND", :traveler).farthest_day() == 11
}

test "the traveler can finish a month whose last day is a Monday" {
  reading = read(:september, "A".repeat(29), :traveler)
  expect reading.is_whole() and reading.farthest_day() == 29
}
