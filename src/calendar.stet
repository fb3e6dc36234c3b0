// Converts between dates and weekdays, which here are Monday to Friday.
import time { Date }

const weekday_names = ["Mon", "Tue", "Wed", "Thu", "Fri", "Sat", "Sun"]

const last_date = Date { year: 9999, month: 12, day: 31 }

// Day numbers count from a Thursday, so this many days earlier was a Monday.
const days_since_monday = 3

// Counts the Mondays to Fridays among the day numbers `from..to`, by looking at each.
pub spec fn weekdays_in(from: Int, to: Int) -> Int {
  range_list(from, to).count(day => time.weekday_of(time.date_of_epoch_day(day)) <= 5)
}

// The same for the dates from `first` to `last`, including both.
pub spec fn weekdays_through(first: Date, last: Date) -> Int {
  weekdays_in(time.epoch_day(first), time.epoch_day(last) + 1)
}

// `date` is the Monday to Friday that has `day` others before it, from `start` on.
pub spec fn is_date_of_weekday(start: Date, day: Int, date: Date) -> Bool {
  start <= date and time.weekday_of(date) <= 5 and weekdays_through(start, date) == day + 1
}

// The day number of that date, which may be past the end of the calendar.
pub spec fn nth_weekday(start: Date, nth: Int) -> Int {
  claim if nth >= 0 { result >= time.epoch_day(start) }

  count = weekdays_before(time.epoch_day(start)) + nth
  count.floor_div(5) * 7 + count.floor_mod(5) - days_since_monday
}

// Counts the weekdays before a day, from a fixed Monday. It's negative for earlier days.
fn weekdays_before(day_number: Int) -> Int {
  days = day_number + days_since_monday
  days.floor_div(7) * 5 + min(days.floor_mod(7), 5)
}

// Counts the weekdays from `first` to `last`, including both. If `last` is the earlier one, the
// count is zero or negative.
pub fn count_weekdays(first: Date, last: Date) -> Int {
  claim if first <= last { result == weekdays_through(first, last) }

  proof counts_dates(first, last)
  weekdays_before(last.day_number() + 1) - weekdays_before(first.day_number())
}

// Returns the date of a weekday, where day 0 is the first one on or after `start`. Returns none
// if that's past the end of the calendar.
pub fn date_of_weekday(start: Date, day: Size) -> Date? {
  claim if result is some(date) { is_date_of_weekday(start, day, date) }
  claim (result is none) == (weekdays_through(start, last_date) <= day)

  count = weekdays_before(start.day_number()) + day
  day_number = count.floor_div(5) * 7 + count.floor_mod(5) - days_since_monday
  proof counts_dates(start, last_date)
  date = Date.from_day_number(try time.DayNumber.of(day_number))
  proof time.date_round_trip_from_day(day_number)
  proof counts_dates(start, date)
  date
}

// Each weekday from the start on has one number, and no other date has any.
pub proof fn numbers_weekdays(start: Date, date: Date) {
  claim every nth: Size {
    is_date_of_weekday(start, nth, date) == (nth_weekday(start, nth) == time.epoch_day(date))
  }

  claim if start <= date and time.weekday_of(date) <= 5 { weekdays_through(start, date) >= 1 }

  counts_dates(start, date)
}

proof fn counts_dates(first: Date, last: Date) {
  claim (first <= last) == (time.epoch_day(first) <= time.epoch_day(last))
  claim if first <= last {
    weekdays_through(first, last)
      == weekdays_before(time.epoch_day(last) + 1) - weekdays_before(time.epoch_day(first))
  }

  time.epoch_day_round_trip(first)
  if first <= last { counts_days(time.epoch_day(first), time.epoch_day(last) + 1) }
}

proof fn counts_days(from: Int, to: Int) {
  require -719_528 <= from <= to <= 2_932_897
  decreases to - from
  claim weekdays_in(from, to) == weekdays_before(to) - weekdays_before(from)

  if from < to {
    counts_days(from, to - 1)
    time.date_round_trip_from_day(to - 1)
  }
}

// As in "Fri 19 Feb 2027".
pub fn date_text(date: Date) -> Text {
  "{weekday_names[date.weekday() - 1]} {short_date_text(date)}"
}

pub fn short_date_text(date: Date) -> Text { "{day_and_month(date)} {date.year}" }

pub fn day_and_month(date: Date) -> Text {
  "{date.day} {time.month_names[date.month - 1].first_bytes(3)}"
}

pub fn days_text(days: Int) -> Text { days.with_noun("working day", "working days") }
