import test_tabs { open_tab }
import ./helpers { open_month, type_keys, words_of }
import ./words/english { english }

test "every word that she writes is listed, unless it has an apostrophe" {
  dictionary = english()
  var unlisted = List<Text>()
  for month in Month.all {
    text = "{note(month)} {thanks(month)}".upper_ascii()
    for piece in text.words() {
      word = piece.bytes.filter(byte => byte is 'A'..='Z')
      if not piece.contains("’") and not dictionary.has(word) { unlisted.push(piece) }
    }
  }

  expect unlisted == []
}

test "WORKBENCH, from her June note, is one word" with test_tabs {
  tab = open_tab("/")
  open_month(tab, "june")
  type_keys(tab, "workbench")
  expect words_of(tab, "writer") == "WORKBENCH"
}
