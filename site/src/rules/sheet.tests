import ./samples { sheet_of }

test "the traveler misses the letters on the 7th, 14th, 21st and 28th of January" {
  sheet = sheet_of(:january, "ABCDEFGHIJKLMNOPQRSTUVWXYZABCDE")
  expect sheet.text_for(:writer) == "ABCDEFGHIJKLMNOPQRSTUVWXYZABCDE".bytes
  expect sheet.text_for(:traveler) == "ABCDEFHIJKLMOPQRSTVWXYZACDE".bytes
  expect sheet.monday_text() == "GNUB".bytes
}

test "a month can begin on a Monday, and a blank day stays a gap" {
  sheet = sheet_of(:april, "STOP_IT")
  expect sheet.text_for(:traveler).starts_with("TOP_IT_")
  expect sheet.monday_text() == "S____".bytes
}

test "a space takes no day" {
  sheet = sheet_of(:january, "HELLO-FRIEND")
  expect sheet.at(6) == 'F' and sheet.spaces() == [5] and sheet.first_blank_day() == 12
}

test "a sheet reads back as it was saved" (month: Month, changes: List<(u8, u8, Bool)>) {
  var sheet = Sheet(month)
  for (place, letter, follows_space) in changes {
    sheet.set(
      Int(place) % month.days + 1,
      Cell("ABZ_"[Int(letter) % 4]),
      follows_space: follows_space,
    )
  }

  expect Sheet.decode(month, sheet.encode()) == sheet
}

expect Sheet.decode(:february, "A".repeat(28)) is not none
expect Sheet.decode(:february, "A".repeat(29)) is none
expect Sheet.decode(:may, "CAFÉ") is none and Sheet.decode(:may, "A B") is none
