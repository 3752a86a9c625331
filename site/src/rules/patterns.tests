fn has_match(pattern: Str) -> Bool {
  PatternIndex(Dictionary.of("a dare darn quiz")).has_match(pattern)
}

expect has_match("DAR_") and has_match("___Z") and has_match("DARN") and has_match("_")
expect not has_match("DARP") and not has_match("D__Z") and not has_match("__Q_")

// No word has these lengths.
expect not has_match("") and not has_match("__") and not has_match("DARE_")

type Key = a | b | gap

test "a pattern has a match just when some listed word fits it" (keys: [Key; 4], cut: u8) {
  words = ["A", "AB", "BB", "ABA", "BAA", "BAAB", "ABBA"]
  pattern = keys[cut % 4..].map(key => ["A", "B", "_"][Int(key)]).join("")
  expect PatternIndex(Dictionary.of(words.join(" "))).has_match(pattern)
    == words.any(word => fits_pattern(word, pattern))
}
