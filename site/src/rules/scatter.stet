// Mixes words of about the same merit, so that the suggestions don't all begin with A.

// Gives a number from 0 to 49, which is always the same for the same word and seed.
pub fn scatter(word: [u8], seed: Int) -> Int {
  var hash = seed
  for letter in word { hash = (hash * 131 + letter) % 1009 }
  hash % 50
}
