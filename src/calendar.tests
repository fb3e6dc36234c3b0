import zone
import ./samples { date }

expect count_weekdays(date("2027-01-11"), date("2027-02-19")) == 30
expect count_weekdays(date("2027-01-09"), date("2027-01-10")) == 0
expect date_of_weekday(date("2027-01-09"), 0) == date("2027-01-11")
expect date_of_weekday(date("2027-01-08"), 1) == date("2027-01-11")
expect date_of_weekday(date("9999-12-31"), 1) is none
expect date_text(date("2027-02-19")) == "Fri 19 Feb 2027"

test "the arithmetic agrees with walking through the calendar" (start: Date, length: u8) {
  last = start.plus_days(length) else return
  weekdays = start.through(last).filter(day => day.weekday() <= 5)
  expect count_weekdays(start, last) == weekdays.size
  for day, expected in weekdays { expect date_of_weekday(start, day) == expected }
}

test "a date is written as std's formatter writes it" (written: Date) {
  expected = zone.format("%a %-d %b", written.start_of_day())
  expect date_text(written) == "{expected} {written.year}"
}
