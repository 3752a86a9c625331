test "every word is made of capitals, and only A and I stand alone" {
  dictionary = english()
  expect dictionary.entries.size > 25_000
  for word, _ in dictionary.entries {
    expect word.all(letter => letter is 'A'..='Z')
    expect word.size > 1 or word == "A".bytes or word == "I".bytes
  }
}

test "ordinary words are listed in their ordinary forms, and misspellings aren't" {
  dictionary = english()
  for word in "ELSE FRIENDS TRAVELING STOPPED WROTE CHILDREN HAPPIEST MONDAYS GOES WENT ECHOES".words() {
    expect dictionary.has(word)
  }

  for word in "WRITED CHILDS STOPING HAPPYER TEH GOS ECHOS QUIZES".words() {
    expect not dictionary.has(word)
  }

  expect dictionary.familiarity("THE") == :everyday
}

test "TRANSMIT and UNPLUG double their last letter" {
  dictionary = english()
  for word in "TRANSMITTED TRANSMITTING UNPLUGGED UNPLUGGING".words() {
    expect dictionary.has(word)
  }

  for word in "TRANSMITED TRANSMITING UNPLUGED UNPLUGING".words() {
    expect not dictionary.has(word)
  }
}
