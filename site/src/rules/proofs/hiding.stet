// The lemmas behind the claim that no place for her word is missed.
part of hiding

// This is the day for a letter of her word, if the word begins on `first`.
spec fn day_for(at: Int, first: Int, monday: Int) -> Int {
  first + at + if first + at < monday { 0 } else { 1 }
}

spec fn holds_word(finish: Sheet, first: Int, monday: Int) -> Bool {
  wanted = wanted_word(finish.month)
  finish.month.has_day(monday)
    and finish.month.is_monday(monday)
    and monday - wanted.size < first < monday
    and every at in 0..wanted.size {
      finish.month.has_day(day_for(at, first, monday))
        and finish.at(day_for(at, first, monday)) == wanted[at]
    }
}

pub spec fn hides(finish: Sheet, sheet: Sheet, first: Int, monday: Int) -> Bool {
  finish.keeps_letters_of(sheet)
    and not finish.spells_out(wanted_word(sheet.month))
    and holds_word(finish, first, monday)
}

pub spec fn can_hide(sheet: Sheet) -> Bool {
  any finish: Sheet {
    any monday in 1..=31 {
      any first in 1..=31 { hides(finish, sheet, first, monday) }
    }
  }
}

pub spec fn reads_at(finish: Sheet, at: Int) -> Bool {
  text = finish.text_for(:traveler)
  wanted = wanted_word(finish.month)
  0 <= at and at + wanted.size <= text.size and text[at..at + wanted.size] == wanted.bytes
}

pub proof fn has_a_place(sheet: Sheet, finish: Sheet, at: Int) {
  require finish.keeps_letters_of(sheet)
    and not finish.spells_out(wanted_word(sheet.month))
    and reads_at(finish, at)
  claim can_hide(sheet)

  month = finish.month
  days = month.days_seen_by(:traveler)
  size = wanted_word(month).size
  first = days[at]
  monday = first + month.days_until_monday(first)
  prove 0 <= at and at + size <= days.size and 3 <= size <= 5
  prove month.has_day(first)
    and not month.is_monday(first)
    and first < monday
    and month.is_monday(monday)
  prove every i in 0..size { days[at + i] == day_for(i, first, monday) } by {
    her_days_run_on(month, at, i)
  }

  prove every i in 0..size {
    month.has_day(day_for(i, first, monday))
      and finish.at(day_for(i, first, monday)) == wanted_word(month)[i]
  }

  prove if monday >= first + size {
    finish.text_for(:writer)[first - 1..first - 1 + size] == wanted_word(month).bytes
  }

  prove monday < first + size
  prove hides(finish, sheet, first, monday)
}

spec fn cannot_split(sheet: Sheet, monday: Int, before: Int) -> Bool {
  every first in 1..before {
    every finish: Sheet { not hides(finish, sheet, first, monday) }
  }
}

pub proof fn stays_written_out(sheet: Sheet, finish: Sheet) {
  require finish.keeps_letters_of(sheet)
  claim if sheet.spells_out(wanted_word(sheet.month)) {
    finish.spells_out(wanted_word(sheet.month))
  }
}

spec fn next_day_for_her(day: Int, month: Month) -> Int {
  if month.is_monday(day + 1) { day + 2 } else { day + 1 }
}

// Among the first days of a month, each that she lives through leads to the next.
proof fn her_days_follow(month: Month, all: [Int], last: Int) {
  require 0 <= last <= all.size <= 31 and every i, day in all { day == i + 1 }

  spec days = all[..last].filter(day => not month.is_monday(day))
  claim every at in 1..days.size { days[at] == next_day_for_her(days[at - 1], month) }
  claim days.size == 0
    or next_day_for_her(days[days.size - 1], month) == next_day_for_her(last, month)

  decreases last

  if last > 0 { her_days_follow(month, all, last - 1) }
}

proof fn her_days_run_on(month: Month, at: Int, count: Int) {
  spec days = month.days_seen_by(:traveler)

  require 0 <= at and 0 <= count < 5 and at + count < days.size

  claim days[at + count] == day_for(count, days[at], days[at] + month.days_until_monday(days[at]))

  decreases count

  if count > 0 {
    her_days_run_on(month, at, count - 1)
    her_days_follow(month, month.all_days(), month.days)
    prove month.all_days()[..month.days] == month.all_days()
  }
}
