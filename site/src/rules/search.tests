import ../words/english { english }
import ./dictionary { Dictionary }
import ./samples { sheet_of }
import ./worlds { every_aim, stamp_world }

test "in a small world, a search finds a way to meet an aim just when there is one" (seed: u64) {
  set_time_limit(120s)
  world = stamp_world(seed)
  (words, deliveries) = (Vocabulary(world.dictionary()), world.deliveries())
  for aim in every_aim {
    ways = deliveries.filter(delivery => delivery.meets(aim))
    var search = Search(world.sheet, aim, 1_000_000)
    match search.finish([], words) {
      :found(letters) => expect ways.any(way => way.sheet.text_for(:writer) == letters)
      :impossible => expect ways.is_empty()
      :gave_up => panic("a small world takes few steps")
    }
  }
}

test "each aim can be met in plenty of small worlds, and can't in plenty" {
  set_time_limit(120s)
  deliveries = List.filled_by(100, seed => stamp_world(u64(seed)).deliveries())
  for aim in every_aim {
    expect 15 <= deliveries.count(ways => ways.any(way => way.meets(aim))) <= 90
  }
}

test "a search that's short of steps gives up, and is never wrong" (seed: u64, steps: u8) {
  set_time_limit(120s)
  world = stamp_world(seed)
  words = Vocabulary(world.dictionary())
  for aim in every_aim {
    var hurried = Search(world.sheet, aim, steps), patient = Search(world.sheet, aim, 1_000_000)
    match hurried.finish([], words) {
      :found(_) => expect patient.finish([], words) is :found(_)
      :impossible => expect patient.finish([], words) is :impossible
      :gave_up => expect world.sheet.cells.count(cell => cell == blank) > 5
    }
  }
}

fn finish_february(ending: Str, aim: Aim, listed: Str, max_steps: Int = 1_000) -> Outcome {
  var search = Search(sheet_of(:february, "I".repeat(28 - ending.size) + ending), aim, max_steps)
  search.finish([], Vocabulary(Dictionary.of(listed)))
}

test "it takes six blank days for a search to give up" {
  expect finish_february("_____", Aim {}, "i", max_steps: 0) == :found("I".repeat(28).bytes)
  expect finish_february("______", Aim {}, "i", max_steps: 0) == :gave_up
}

test "her word can't be split by a letter that writes it out, or be written out elsewhere" {
  aim = Aim { secret_word: true }
  expect finish_february("H_EAT", aim, "i hi eat heat") is :found(_)
  expect finish_february("H_EAT", aim, "i h heat") == :impossible
  expect finish_february("HH___HIEAT", aim, "i h hh hi eat heat") is :found(_)
  expect finish_february("HHEA_HIEAT", aim, "i h hi eat heat") == :impossible
}

test "a search gives up on letters that doom the month weeks ahead, unless one reader is to blame" {
  words = Vocabulary(english())
  var search = Search(sheet_of(:december, "_".repeat(21) + "TAKES"), Aim {}, 2_000)
  expect search.finish([], words) == :gave_up and search.steps < 4_000
  search = Search(sheet_of(:may, "_".repeat(28) + "QQQ"), Aim {}, 2_000)
  expect search.finish([], words) == :impossible
}
