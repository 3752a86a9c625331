import ./dictionary { Dictionary }
import ./samples { sheet_of }

fn vocabulary(more: Str) -> Vocabulary { Vocabulary(Dictionary.of("a t hi eat heat {more}")) }

// The answer is the same whether or not the sheet before had its result.
fn lost(before: Str, after: Str) -> List<Stamp> {
  (since, sheet, words) =
    (sheet_of(:february, before), sheet_of(:february, after), vocabulary("aaai"))
  now = Outlook(sheet, words)
  news = Losses(since).after(sheet, now, words).news
  expect Losses(since, outlook: Outlook(since, words)).after(sheet, now, words).news == news
  news
}

test "a change loses the stamps that it rules out, and not those that were gone" {
  expect lost("", "HEAT") == [:monday_word, :secret_word]
  expect lost("HEAT", "HEATT") == [] and lost("HEAT", "HEA") == []
  expect lost("HEAT", "HEATQ") == [:delivered]
}

expect lost("HEAT", "HEAT") == []

test "removing a word loses the stamps that needed it, and only once" {
  (sheet, words) = (sheet_of(:february, "AAAA"), vocabulary(""))
  now = Outlook(sheet, words)
  losses = Losses(sheet, outlook: Outlook(sheet, vocabulary("aaaa"))).after(sheet, now, words)
  expect losses.news.has(:monday_word) and losses.after(sheet, now, words).news == []
}
