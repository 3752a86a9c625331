import sim
import tasks

fn is_refused(word: Str) -> Bool {
  tasks.isolated(() => Dictionary.of(word).entries.is_empty()) catch _ { true }
}

test "a word list that holds anything but letters is refused as it loads" {
  sim.allow_panics(1)
  expect not is_refused("Heat")
  expect is_refused(each("he_t", "_", "it's", "café", "b4"))
}
