// The lemmas behind the claim that words which a sheet doesn't use have no say in its stamps.
part of own_words

spec fn is_used(word: [u8], sheet: Sheet, verdict: Verdict) -> Bool {
  includes(verdict.writer.cuts, sheet.text_for(:writer), word)
    or includes(verdict.traveler.cuts, sheet.text_for(:traveler), word)
    or word == sheet.monday_text()
}

// The second dictionary has each word that the verdict uses, and no new word that stands in the
// sheet.
spec fn can_stand_in(
  second: Dictionary,
  first: Dictionary,
  sheet: Sheet,
  verdict: Verdict,
) -> Bool {
  (every word: List<u8> {
    if first.has(word) and is_used(word, sheet, verdict) { second.has(word) }
  })
    and first.misses_none_of(second, sheet.text_for(:writer), sheet.text_for(:writer).size + 1)
    and first.misses_none_of(second, sheet.text_for(:traveler), sheet.text_for(:traveler).size + 1)
    and (first.has(sheet.monday_text()) or not second.has(sheet.monday_text()))
}

proof fn stand_ins_earn_the_same(sheet: Sheet, first: Dictionary, verdict: Verdict) {
  require judge(sheet, first) returns _ and verdict == judge(sheet, first)
  claim every second: Dictionary {
    if can_stand_in(second, first, sheet, verdict) { earns_just(verdict, sheet, second) }
  }

  prove every second: Dictionary {
    if can_stand_in(second, first, sheet, verdict) { earns_just(verdict, sheet, second) }
  } by {
    if can_stand_in(second, first, sheet, verdict) {
      if judge(sheet, second) returns other {
        keeps_its_words(verdict.writer.cuts, sheet.text_for(:writer), first, second)
        keeps_its_words(verdict.traveler.cuts, sheet.text_for(:traveler), first, second)
        finds_its_words(other.writer.cuts, sheet.text_for(:writer), second, first)

        // So each reader's division with either dictionary is one with the other too.
        finds_its_words(other.traveler.cuts, sheet.text_for(:traveler), second, first)
        earns_the_same(sheet, first, second)
      }
    }
  }
}

proof fn keeps_its_words(cuts: [Int], text: [u8], first: Dictionary, second: Dictionary) {
  require is_division(cuts, text, first)
  require every word: List<u8> {
    if first.has(word) and includes(cuts, text, word) { second.has(word) }
  }

  claim is_division(cuts, text, second)
}

proof fn finds_its_words(cuts: [Int], text: [u8], first: Dictionary, second: Dictionary) {
  require is_division(cuts, text, first) and second.misses_none_of(first, text, text.size + 1)
  claim is_division(cuts, text, second)
}

// The dictionary has every word that either of them reads, and the Monday word if there's one.
spec fn has_words_of(dictionary: Dictionary, sheet: Sheet, verdict: Verdict) -> Bool {
  is_division(verdict.writer.cuts, sheet.text_for(:writer), dictionary)
    and is_division(verdict.traveler.cuts, sheet.text_for(:traveler), dictionary)
    and (not verdict.spells_monday_word or dictionary.has(sheet.monday_text()))
}

proof fn earns_the_same(sheet: Sheet, first: Dictionary, second: Dictionary) {
  require judge(sheet, first) returns _ and judge(sheet, second) returns _
  require has_words_of(second, sheet, judge(sheet, first))
  require has_words_of(first, sheet, judge(sheet, second))
  claim every stamp: Stamp {
    judge(sheet, first).earns(stamp) == judge(sheet, second).earns(stamp)
  }
}
