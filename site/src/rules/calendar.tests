import time

test "every month has the length and the weekdays that it had in 1895" (month: Month) {
  number = Int(month) + 1
  expect month.days == time.days_in_month(1895, number)
  for day in month.all_days() {
    date = time.Date.of(1895, number, day) else panic("the month has this day")
    expect month.weekday(day) == date.weekday() % 7
    expect month.is_monday(day) == (date.weekday() == 1)
  }
}

expect Month.january.mondays() == [7, 14, 21, 28]
expect [1, 7, 8].map(day => Month.january.days_until_monday(day)) == [6, 0, 6]
expect Month.april.mondays() == [1, 8, 15, 22, 29]
expect Month.april.days_seen_by(:traveler)[..8] == [2, 3, 4, 5, 6, 7, 9, 10]

// March begins on a Friday, so its 31st has a sixth row to itself.
expect [1, 2, 3, 30, 31].map(day => Month.march.week(day)) == [0, 0, 1, 4, 5]
expect Month.march.weeks() == 6 and Month.january.weeks() == 5

expect Month.november.next() == :december and Month.december.next() is none

expect [1, 2, 3, 4, 11, 12, 13, 21, 22, 23, 31].map(ordinal).join(" ")
  == "1st 2nd 3rd 4th 11th 12th 13th 21st 22nd 23rd 31st"
