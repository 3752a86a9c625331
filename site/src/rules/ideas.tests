import ../words/english { english }
import ./calendar { Month }
import ./samples { sheet_of }
import ./verdict { judge }

// February has 28 days, and its last Monday is the 25th.
fn ideas_from_day_23(ending: Str) -> List<Text> {
  trie = Trie(Dictionary.of("a at boat bat boats bats coat hope hoe hopes heart heat"))
  sheet = sheet_of(:february, "A".repeat(22) + ending)
  find_ideas(sheet, trie, 99).map(idea => idea.word.utf8_lossy()).sorted()
}

// She would read BOT for BOAT, COT for COAT and HOES for HOPES, and none of those is listed.
expect ideas_from_day_23("") == ["A", "AT", "HOPE"]

test "an idea finishes the word that's begun, and fits the letters that are planned" {
  expect ideas_from_day_23("A-B") == ["BOAT", "BOATS"]
  expect ideas_from_day_23("A-B___S") == ["BOATS"]
  expect ideas_from_day_23("A-B___A") == ["BOAT"]
}

expect ideas_from_day_23("Q") == [] and ideas_from_day_23("_____Q") == []
expect ideas_from_day_23("AAAAAA") == []

test "following any ideas delivers the month, and never changes a letter" {
  set_time_limit(120s)
  dictionary = english()
  trie = Trie(dictionary)
  for month in Month.all {
    // The Monday word is planned first.
    var sheet = Sheet(month)
    for index, day in month.mondays() { sheet.set(day, Letter("STARS"[index])) }

    while sheet.first_blank_day() is some(day) {
      ideas = find_ideas(sheet, trie, 8)
      expect not ideas.is_empty()
      next = ideas[day % ideas.size].written_on(sheet)
      expect month.all_days()
        .all(other => sheet.at(other) == blank or sheet.at(other) == next.at(other))
      sheet = next
    }

    expect judge(sheet, dictionary).earns(:monday_word)
  }
}

test "the search gives up on a sheet that's doomed weeks ahead" {
  expect find_ideas(sheet_of(:may, "_".repeat(28) + "QQQ"), Trie(english()), 8).is_empty()
}
