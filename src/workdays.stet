// A project's working days, which are the Mondays to Fridays from its start on, except those when
// "Everyone" is away. The first is day 0.
import time { Date, epoch_day }
import ./calendar { nth_weekday, weekdays_in }
import ./days_off { DaysOff, is_off, worked_in }
import ./listing
import ./team

// `names` are those of who is away.
pub data Absence { names: List<Text>, listed: listing.Absence }

// Whether the absence is on this day number.
pub spec fn covers(absence: listing.Absence, day: Int) -> Bool {
  epoch_day(absence.from) <= day <= epoch_day(absence.to else absence.from)
    and any weekday in absence.on {
      Int(weekday) + 1 == time.weekday_of(time.date_of_epoch_day(day))
    }
}

spec fn is_working_day(away: [Absence], day: Int) -> Bool {
  time.weekday_of(time.date_of_epoch_day(day)) <= 5 and not any absence in away {
    team.is_named(absence.names, "Everyone") and covers(absence.listed, day)
  }
}

// Counts the working days among the day numbers `from..to`, by looking at each.
spec fn working_days_in(away: [Absence], from: Int, to: Int) -> Int {
  range_list(from, to).count(day => is_working_day(away, day))
}

// The same for the dates from the start to `last`, including both.
pub spec fn working_days_through(workdays: Workdays, last: Date) -> Int {
  working_days_in(workdays.away, epoch_day(workdays.start), epoch_day(last) + 1)
}

// The same for the dates after `first`, up to and including `last`. It's 0 if there are none.
pub spec fn working_days_after(workdays: Workdays, first: Date, last: Date) -> Int {
  working_days_in(workdays.away, epoch_day(first) + 1, epoch_day(last) + 1)
}

// `date` is the working day that has `day` others before it.
pub spec fn is_date_of_day(workdays: Workdays, day: Int, date: Date) -> Bool {
  workdays.start <= date
    and is_working_day(workdays.away, epoch_day(date))
    and working_days_through(workdays, date) == day + 1
}

// Someone whom a task with these names needs is away on this day number. If it's for "Everyone",
// that's anybody at all.
pub spec fn is_away(away: [Absence], names: [Text], day: Int) -> Bool {
  any absence in away {
    team.overlap(absence.names, names) and covers(absence.listed, day)
  }
}

// `off` has just the working days on which a task with these names can't be worked.
pub spec fn are_days_away(workdays: Workdays, names: [Text], off: DaysOff) -> Bool {
  opaque

  every date: Date { is_right_on(workdays, names, off, date) }
}

spec fn is_right_on(workdays: Workdays, names: [Text], off: DaysOff, date: Date) -> Bool {
  if workdays.start <= date and is_working_day(workdays.away, epoch_day(date)) {
    is_off(off, working_days_through(workdays, date) - 1)
      == is_away(workdays.away, names, epoch_day(date))
  } else {
    true
  }
}

// `holidays` are when "Everyone" is away, numbered among all the Mondays to Fridays from the start.
pub type Workdays { pub readonly start: Date, pub readonly away: List<Absence>, holidays: DaysOff }
  claim every nth: Size {
    is_off(@holidays, nth) == is_away(@away, [], nth_weekday(@start, nth))
  }

pub fn Workdays.new(start: Date, take away: List<Absence>) -> Workdays {
  claim result.start == start and result.away == away

  // Only an absence of "Everyone" would stop a task that names nobody.
  holidays = DaysOff.new(weekdays_away(start, away, names: []))
  Workdays { start, away, holidays }
}

// The working days on which a task with these names can't be worked.
pub fn Workdays.days_away(self, names: [Text]) -> DaysOff {
  claim are_days_away(self, names, result)

  off = @holidays.renumber(weekdays_away(@start, @away, names))
  prove every date: Date { is_right_on(self, names, off, date) } by {
    counts_by_weekdays(self, date)
  }

  prove are_days_away(self, names, off) by { unfold are_days_away(self, names, off) }
  off
}

// These are numbered among the Mondays to Fridays from `start` on.
fn weekdays_away(start: Date, away: [Absence], names: [Text]) -> List<Size> {
  claim every nth: Size {
    result.has(nth) == is_away(away, names, nth_weekday(start, nth))
  }

  var weekdays = List<Size>()
  for at, absence in away {
    invariant every nth: Size {
      weekdays.has(nth) == is_away(away[..at], names, nth_weekday(start, nth))
    }

    if team.have_overlap(absence.names, names) {
      weekdays.append(weekdays_covered(start, absence.listed))
    }
  }

  weekdays
}

fn weekdays_covered(start: Date, absence: listing.Absence) -> List<Size> {
  claim every nth: Size { result.has(nth) == covers(absence, nth_weekday(start, nth)) }

  var covered = List<Size>()
  first = max(start, absence.from)
  for at, date in first.through(absence.last()) {
    invariant every nth: Size {
      covered.has(nth)
        == (covers(absence, nth_weekday(start, nth))
          and nth_weekday(start, nth) < epoch_day(first) + at)
    }

    proof time.epoch_day_round_trip(date)
    proof calendar.numbers_weekdays(start, date)
    if absence.on.any(weekday => Int(weekday) + 1 == date.weekday()) {
      covered.push(calendar.count_weekdays(start, date) - 1)
    }
  }

  covered
}

// Counts the working days up to and including `last`.
pub fn Workdays.count_through(self, last: Date) -> Int {
  require @start <= last
  claim result == working_days_through(self, last)

  proof counts_by_weekdays(self, last)
  @holidays.worked_before(calendar.count_weekdays(@start, last))
}

// Returns none if the day is past the end of the calendar.
pub fn Workdays.date_of_day(self, day: Size) -> Date? {
  claim if result is some(date) { is_date_of_day(self, day, date) }

  date = try calendar.date_of_weekday(@start, @holidays.nth_worked(day))
  proof counts_by_weekdays(self, date)
  date
}

pub proof fn is_off_when_away(
  workdays: Workdays,
  names: [Text],
  off: DaysOff,
  day: Size,
  date: Date,
) {
  require are_days_away(workdays, names, off), is_date_of_day(workdays, day, date)
  claim is_off(off, day) == is_away(workdays.away, names, epoch_day(date))

  unfold are_days_away(workdays, names, off)
  prove is_right_on(workdays, names, off, date)
}

// A working day is no later than `last` just if there are enough working days up to then.
pub proof fn is_in_time(workdays: Workdays, day: Int, date: Date, last: Date) {
  require is_date_of_day(workdays, day, date), workdays.start <= last
  claim (date <= last) == (day < working_days_through(workdays, last))

  counts_on(workdays, last, date)
}

// Later working days have later dates, with the right number of working days between them.
pub proof fn dates_are_days_apart(
  workdays: Workdays,
  day: Int,
  date: Date,
  other_day: Int,
  other: Date,
) {
  require is_date_of_day(workdays, day, date), is_date_of_day(workdays, other_day, other)
  claim (day < other_day) == (date < other) and (day == other_day) == (date == other)
  claim other_day - day
    == working_days_after(workdays, date, other) - working_days_after(workdays, other, date)

  counts_on(workdays, date, other)
  counts_on(workdays, other, date)
}

proof fn counts_on(workdays: Workdays, first: Date, last: Date) {
  require workdays.start <= first
  claim if first <= last {
    working_days_through(workdays, last)
      == working_days_through(workdays, first) + working_days_after(workdays, first, last)
  }

  claim if last <= first { working_days_after(workdays, first, last) == 0 }
  claim if first < last and is_working_day(workdays.away, epoch_day(last)) {
    working_days_after(workdays, first, last) > 0
  }

  time.epoch_day_is_monotonic(first, workdays.start)
  time.epoch_day_is_monotonic(first, last)
  time.epoch_day_is_monotonic(last, first)
  if first <= last {
    range_list_join(epoch_day(workdays.start), epoch_day(first) + 1, epoch_day(last) + 1)
  }
}

// Counting working days is the same as counting the weekdays that aren't holidays.
proof fn counts_by_weekdays(workdays: Workdays, date: Date) {
  claim if workdays.start <= date {
    working_days_through(workdays, date)
      == worked_in(workdays.holidays, 0, calendar.weekdays_through(workdays.start, date))
  }

  claim if workdays.start <= date and time.weekday_of(date) <= 5 {
    nth = calendar.weekdays_through(workdays.start, date) - 1
    0 <= nth < 4_000_000
      and nth_weekday(workdays.start, nth) == epoch_day(date)
      and is_working_day(workdays.away, epoch_day(date)) == not is_off(workdays.holidays, nth)
      and working_days_through(workdays, date)
        == worked_in(workdays.holidays, 0, nth) + Int(not is_off(workdays.holidays, nth))
  }

  claim if is_working_day(workdays.away, epoch_day(date)) { time.weekday_of(date) <= 5 }

  time.epoch_day_round_trip(date)
  time.epoch_day_round_trip(workdays.start)
  time.epoch_day_is_monotonic(date, workdays.start)
  calendar.numbers_weekdays(workdays.start, date)
  if workdays.start <= date { counts_days(workdays, epoch_day(date) + 1) }
}

proof fn counts_days(workdays: Workdays, to: Int) {
  require epoch_day(workdays.start) <= to <= 2_932_897
  decreases to - epoch_day(workdays.start)
  claim working_days_in(workdays.away, epoch_day(workdays.start), to)
    == worked_in(workdays.holidays, 0, weekdays_in(epoch_day(workdays.start), to))

  from = epoch_day(workdays.start)
  if from < to {
    counts_days(workdays, to - 1)
    date = time.date_of_epoch_day(to - 1)
    time.epoch_day_round_trip(workdays.start)
    time.date_round_trip_from_day(to - 1)
    time.epoch_day_is_monotonic(date, workdays.start)
    calendar.numbers_weekdays(workdays.start, date)
    nth = weekdays_in(from, to - 1)
    prove 0 <= nth < 4_000_000
    prove weekdays_in(from, to) == nth + Int(time.weekday_of(date) <= 5)
    prove if time.weekday_of(date) <= 5 { nth_weekday(workdays.start, nth) == to - 1 }
    prove is_working_day(workdays.away, to - 1)
      == (time.weekday_of(date) <= 5 and not is_off(workdays.holidays, nth))
    prove working_days_in(workdays.away, from, to)
      == working_days_in(workdays.away, from, to - 1) + Int(is_working_day(workdays.away, to - 1))
    prove worked_in(workdays.holidays, 0, nth + 1)
      == worked_in(workdays.holidays, 0, nth) + Int(not is_off(workdays.holidays, nth))
  }
}
