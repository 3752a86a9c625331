import ./dictionary { Dictionary }
import ./samples { sheet_of }

fn is_readable(text: Str, reader: Reader, set_apart: [Int] = []) -> Bool {
  patterns = PatternIndex(Dictionary.of("a quiz zoo"))
  Track(sheet_of(:february, text), reader, patterns, set_apart: set_apart).is_readable()
}

// The 4th is a Monday, so she sees QIZ.
expect is_readable("__QUIZ", :writer) and not is_readable("__QUIZ", :traveler)
expect not is_readable("__QUAIZ", :writer) and is_readable("_QUAIZ", :traveler)

// A word may begin in the blank days before a letter, but it can't run past the month's end.
expect is_readable("_".repeat(27) + "Z", :writer) and not is_readable("_".repeat(27) + "Q", :writer)

test "days that are set apart needn't be read, and no word crosses them" {
  expect is_readable("XX", :writer, set_apart: [1, 2])
  expect is_readable("QU_Z", :writer) and not is_readable("QU_Z", :writer, set_apart: [3])
}

// This is the slow way: some word fits the start of the text, and the rest can be read too.
fn could_be_words(text: Str, words: [Text]) -> Bool {
  text.is_empty() or words.any(word => {
    word.size <= text.size
      and List.filled_by(word.size, at => text[at] == blank or text[at] == word[at]).all(it => it)
      and could_be_words(text[word.size..], words)
  })
}

type Key = a | b | gap

test "a reader can read a month just when its blanks can be filled to make words" (
  keys: [Key; 9],
  reader: Reader,
) {
  words: List<Text> = ["Z", "AB", "ABA", "BAAB", "BBB"]
  dictionary = Dictionary.of(words.join(" "))
  ending = keys.map(key => ["A", "B", "_"][Int(key)]).join("")
  sheet = sheet_of(:december, "Z".repeat(22) + ending)
  var track = Track(sheet, reader, PatternIndex(dictionary))
  expect track.is_readable() == could_be_words(sheet.text_for(reader).utf8_lossy(), words)
  if not track.is_readable() { return }

  // A reader who follows the track never comes to a dead end, and ends between words.
  trie = Trie(dictionary)
  var node = root
  for day, cell in sheet.cells {
    letters = "ABZ".bytes.filter(letter => cell == blank or cell == letter)
    node = letters.flat_map(letter => track.after(day, node, letter, trie)).last()
      else panic("the track ends on day {day + 1}")
  }

  expect node == root
}
