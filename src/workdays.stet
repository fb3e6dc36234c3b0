// A project's working days, which are the Mondays to Fridays from its start on, except those when
// "Everyone" is away. The first is day 0.
import time { Date, epoch_day }
import ./calendar
import ./days_off { DaysOff }
import ./listing
import ./team

// `names` are those of who is away.
pub data Absence { names: List<Text>, listed: listing.Absence }

// Whether the absence is on this day number.
pub spec fn covers(absence: listing.Absence, day: Int) -> Bool {
  epoch_day(absence.from) <= day <= epoch_day(absence.to else absence.from)
    and any weekday in absence.on {
      Int(weekday) + 1 == time.weekday_of(time.date_of_epoch_day(day))
    }
}

spec fn is_working_day(away: [Absence], day: Int) -> Bool {
  time.weekday_of(time.date_of_epoch_day(day)) <= 5 and not any absence in away {
    team.is_named(absence.names, "Everyone") and covers(absence.listed, day)
  }
}

// Counts the working days among the day numbers `from..to`, by looking at each.
spec fn working_days_in(away: [Absence], from: Int, to: Int) -> Int {
  range_list(from, to).count(day => is_working_day(away, day))
}

// The same for the dates from the start to `last`, including both.
pub spec fn working_days_through(workdays: Workdays, last: Date) -> Int {
  working_days_in(workdays.away, epoch_day(workdays.start), epoch_day(last) + 1)
}

// The same for the dates after `first`, up to and including `last`. It's 0 if there are none.
pub spec fn working_days_after(workdays: Workdays, first: Date, last: Date) -> Int {
  working_days_in(workdays.away, epoch_day(first) + 1, epoch_day(last) + 1)
}

// `date` is the working day that has `day` others before it.
pub spec fn is_date_of_day(workdays: Workdays, day: Int, date: Date) -> Bool {
  workdays.start <= date
    and is_working_day(workdays.away, epoch_day(date))
    and working_days_through(workdays, date) == day + 1
}

// Someone whom a task with these names needs is away on this date. If it's for "Everyone", that's
// anybody at all.
pub spec fn is_away(away: [Absence], names: [Text], date: Date) -> Bool {
  any absence in away {
    team.overlap(absence.names, names) and covers(absence.listed, epoch_day(date))
  }
}

// `off` has just the working days on which a task with these names can't be worked.
pub spec fn are_days_away(workdays: Workdays, names: [Text], off: DaysOff) -> Bool {
  every day: Size {
    every date: Date {
      if is_date_of_day(workdays, day, date) {
        days_off.is_off(off, day) == is_away(workdays.away, names, date)
      }
    }
  }
}

// `holidays` are when "Everyone" is away, numbered among all the Mondays to Fridays from the start.
pub type Workdays { pub readonly start: Date, pub readonly away: List<Absence>, holidays: DaysOff }

pub fn Workdays.new(start: Date, take away: List<Absence>) -> Workdays {
  claim result.start == start and result.away == away

  var holidays = List<Size>()
  for absence in away {
    if team.is_everyone(absence.names) { holidays.append(weekdays_covered(start, absence.listed)) }
  }

  Workdays { start, away, holidays: DaysOff.new(holidays) }
}

// The Mondays to Fridays that an absence covers, numbered from the first on or after `start`.
fn weekdays_covered(start: Date, absence: listing.Absence) -> List<Size> {
  var covered = List<Size>()
  for date in max(start, absence.from).through(absence.last()) {
    if absence.on.any(weekday => Int(weekday) + 1 == date.weekday()) {
      covered.push(calendar.count_weekdays(start, date) - 1)
    }
  }

  covered
}

pub fn Workdays.days_away(self, names: [Text]) -> DaysOff {
  claim are_days_away(self, names, result)

  var weekdays = List<Size>()
  for absence in @away {
    if team.have_overlap(absence.names, names) {
      weekdays.append(weekdays_covered(@start, absence.listed))
    }
  }

  working = weekdays.filter(weekday => not @holidays.has(weekday))
  DaysOff.new(working.map(weekday => @holidays.worked_before(weekday)))
}

// Counts the working days up to and including `last`.
pub fn Workdays.count_through(self, last: Date) -> Int {
  require @start <= last
  claim result == working_days_through(self, last)

  @holidays.worked_before(calendar.count_weekdays(@start, last))
}

// Returns none if the day is past the end of the calendar.
pub fn Workdays.date_of_day(self, day: Size) -> Date? {
  claim if result is some(date) { is_date_of_day(self, day, date) }

  calendar.date_of_weekday(@start, @holidays.nth_worked(day))
}

// A working day is no later than `last` just if there are enough working days up to then.
pub proof fn is_in_time(workdays: Workdays, day: Int, date: Date, last: Date) {
  require is_date_of_day(workdays, day, date), workdays.start <= last
  claim (date <= last) == (day < working_days_through(workdays, last))
}

// Later working days have later dates, with the right number of working days between them.
pub proof fn dates_are_days_apart(
  workdays: Workdays,
  day: Int,
  date: Date,
  other_day: Int,
  other: Date,
) {
  require is_date_of_day(workdays, day, date), is_date_of_day(workdays, other_day, other)
  claim (day < other_day) == (date < other) and (day == other_day) == (date == other)
  claim other_day - day
    == working_days_after(workdays, date, other) - working_days_after(workdays, other, date)
}
