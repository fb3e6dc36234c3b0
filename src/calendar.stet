// Converts between dates and working days, which are Monday to Friday.
import time { Date }

const weekday_names = ["Mon", "Tue", "Wed", "Thu", "Fri", "Sat", "Sun"]

// Day numbers count from a Thursday, so this many days earlier was a Monday.
const days_since_monday = 3

// Counts the working days before a day, from a fixed Monday. It's negative for earlier days.
fn working_days_before(day_number: Int) -> Int {
  days = day_number + days_since_monday
  days.floor_div(7) * 5 + min(days.floor_mod(7), 5)
}

// Counts the working days from `first` to `last`, including both. If `last` is the earlier one, the
// count is zero or negative.
pub fn working_days(first: Date, last: Date) -> Int {
  working_days_before(last.day_number() + 1) - working_days_before(first.day_number())
}

// Returns the date of a working day, where day 0 is the first one on or after `start`. Returns none
// if that's past the end of the calendar.
pub fn date_of_day(start: Date, day: Size) -> Date? {
  count = working_days_before(start.day_number()) + day
  day_number = count.floor_div(5) * 7 + count.floor_mod(5) - days_since_monday
  Date.from_day_number(try time.DayNumber.of(day_number))
}

// As in "Fri 19 Feb 2027".
pub fn date_text(date: Date) -> Text {
  "{weekday_names[date.weekday() - 1]} {day_and_month(date)} {date.year}"
}

pub fn day_and_month(date: Date) -> Text {
  "{date.day} {time.month_names[date.month - 1].first_bytes(3)}"
}

pub fn days_text(days: Int) -> Text { days.with_noun("working day", "working days") }
