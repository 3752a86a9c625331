import ./calendar { Month }
import ./samples { sheet_of }

fn places(month: Month, text: Str) -> List<List<Int>> {
  hiding_places(sheet_of(month, text)).map(place => place.days)
}

test "a Monday can split her word after any letter but the last" {
  expect places(:february, "A".repeat(21)) == [[22, 23, 24, 26], [23, 24, 26, 27], [24, 26, 27, 28]]
  expect places(:february, "A".repeat(22) + "HE") == [[23, 24, 26, 27]]
  expect places(:february, "A".repeat(24)) == []
}

test "her word stays inside the month" {
  expect places(:april, "_".repeat(5) + "A".repeat(20)) == [[26, 27, 28, 30]]
}

test "a Monday's letter that would write her word out doesn't split it" {
  expect places(:february, "A".repeat(23) + "HI").size == 1
  expect places(:february, "A".repeat(23) + "HH") == []
}
