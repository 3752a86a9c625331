fn sheet_of(month: Month, text: Str) -> Sheet {
  var sheet = Sheet(month)
  for index, byte in text.bytes { sheet.set(index + 1, Cell(byte)) }
  sheet
}

test "the traveler misses the letters on the 7th, 14th, 21st and 28th of January" {
  sheet = sheet_of(:january, "ABCDEFGHIJKLMNOPQRSTUVWXYZABCDE")
  expect sheet.text_for(:writer) == "ABCDEFGHIJKLMNOPQRSTUVWXYZABCDE".bytes
  expect sheet.text_for(:traveler) == "ABCDEFHIJKLMOPQRSTVWXYZACDE".bytes
  expect sheet.monday_text() == "GNUB".bytes
}

test "a month can begin on a Monday, and a blank day stays a gap" {
  sheet = sheet_of(:april, "STOP_IT")
  expect sheet.text_for(:traveler).starts_with("TOP_IT_")
  expect sheet.monday_text() == "S____".bytes
}
