// The calendar of 1895, the year of the machine, and which of its days each reader lives through.

pub const year = 1895

pub table Month | title: Str  | days: Int | first_monday: Int {
  january       | "January"   | 31        | 7
  february      | "February"  | 28        | 4
  march         | "March"     | 31        | 4
  april         | "April"     | 30        | 1
  may           | "May"       | 31        | 6
  june          | "June"      | 30        | 3
  july          | "July"      | 31        | 1
  august        | "August"    | 31        | 5
  september     | "September" | 30        | 2
  october       | "October"   | 31        | 7
  november      | "November"  | 30        | 4
  december      | "December"  | 31        | 2
}

// The writer lives through every day, and the traveler through all but Mondays.
pub type Reader = writer | traveler

pub fn Month.has_day(self, day: Int) -> Bool { 1 <= day <= @days }

// Counts from 0 for Sunday, as the columns of the calendar do.
pub fn Month.weekday(self, day: Int) -> Int { (day - @first_monday + 1).floor_mod(7) }

pub fn Month.is_monday(self, day: Int) -> Bool { @weekday(day) == 1 }

pub fn Month.days_until_monday(self, day: Int) -> Int { (@first_monday - day).floor_mod(7) }

// Counts from 0 for the row that holds the 1st.
pub fn Month.week(self, day: Int) -> Int { (day - 1 + @weekday(1)) / 7 }

pub fn Month.weeks(self) -> Int { @week(@days) + 1 }

pub fn Month.all_days(self) -> List<Int> {
  claim result == range_list(1, @days + 1)

  List.filled_by(@days, index => index + 1)
}

pub fn Month.mondays(self) -> List<Int> { @all_days().filter(day => @is_monday(day)) }

pub fn Month.days_seen_by(self, reader: Reader) -> List<Int> {
  match reader {
    :writer => @all_days()
    :traveler => @all_days().filter(day => not @is_monday(day))
  }
}

pub fn Month.next(self) -> Month? { Month.all.get(Int(self) + 1) }

pub fn ordinal(day: Int) -> Text {
  match day {
    1 | 21 | 31 => "{day}st"
    2 | 22 => "{day}nd"
    3 | 23 => "{day}rd"
    else => "{day}th"
  }
}
