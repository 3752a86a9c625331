fn forms(entry: Str, kind: Kind) -> Text { Entry.parse(entry).inflections(kind).join(" ") }

expect ["cat", "fox", "church", "city", "day", "man/men"].map(entry => forms(entry, :noun))
  == ["cats", "foxes", "churches", "cities", "days", "men"]

test "verbs" {
  expect forms("walk", :verb) == "walked walks walking"
  expect forms("stop", :verb) == "stopped stops stopping"
  expect forms("rain", :verb) == "rained rains raining"
  expect forms("fix", :verb) == "fixed fixes fixing"
  expect forms("visit", :verb) == "visited visits visiting"
  expect forms("admit+", :verb) == "admitted admits admitting"
  expect forms("carry", :verb) == "carried carries carrying"
  expect forms("tie", :verb) == "tied ties tying"
  expect forms("agree", :verb) == "agreed agrees agreeing"
  expect forms("take/took/taken", :verb) == "took taken takes taking"
}

expect ["big", "late", "happy"].map(entry => forms(entry, :adjective))
  == ["bigger biggest", "later latest", "happier happiest"]

expect forms("always", :other) == ""
