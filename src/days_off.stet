// Days on which something can't be worked, and how to count the other days without visiting each.

// A few days off may be scattered over thousands of years, so only they are stored.
pub type DaysOff { pub readonly days: List<Size> = [] }
  claim every j in 0..@days.size {
    every i in 0..j { @days[i] < @days[j] }
  }

pub spec fn is_off(off: DaysOff, day: Int) -> Bool {
  any each in off.days { each == day }
}

// Counts the days `from..to` that aren't off, by looking at each.
pub spec fn worked_in(off: DaysOff, from: Int, to: Int) -> Int {
  range_list(from, to).count(day => not is_off(off, day))
}

// The days may be in any order, and may be repeated.
pub fn DaysOff.new(take days: List<Size> = []) -> DaysOff {
  claim every day: Size { is_off(result, day) == (old days).has(day) }

  days.sort()
  days.dedup()
  DaysOff { days }
}

pub fn DaysOff.has(self, day: Size) -> Bool {
  claim result == is_off(self, day)

  @days.get(@days.partition_point(each => each < day)) == day
}

pub fn DaysOff.worked_before(self, day: Size) -> Size {
  claim result == worked_in(self, 0, day)

  earlier = @days.partition_point(each => each < day)
  proof counts_by_position(self, day, earlier)
  day - earlier
}

// The day that isn't off, and has `count` such days before it.
pub fn DaysOff.nth_worked(self, count: Size) -> Size {
  claim not is_off(self, result) and worked_in(self, 0, result) == count

  earlier = @days.size.partition_point(at => @days[at] - at <= count)
  proof counts_by_position(self, count + earlier, earlier)
  count + earlier
}

// When work of this many days is over, if it's done on each day from `ready` on that isn't off.
pub spec fn end_of(off: DaysOff, ready: Int, days: Int) -> Int {
  decreases max(days, 0) + max((off.days.last() else 0) + 1 - ready, 0)
  claim result >= ready

  if days <= 0 { return ready }
  end_of(off, ready + 1, if is_off(off, ready) { days } else { days - 1 })
}

// Work from `start` up to `end` gets this many days, which include the first and the last.
pub spec fn is_worked(off: DaysOff, start: Int, end: Int, days: Int) -> Bool {
  start < end
    and worked_in(off, start, end) == days
    and not is_off(off, start)
    and not is_off(off, end - 1)
}

// Returns the first day of some work that can begin on `ready`, and the day after its last.
pub fn DaysOff.fit(self, ready: Size, days: Size) -> (Size, Size) {
  require days > 0
  claim ready <= result.0 and is_worked(self, result.0, result.1, days)
  claim result.1 == end_of(self, ready, days)

  start = @nth_worked(@worked_before(ready))
  end = @end_after(ready, days)
  proof counts_on(self, end - 1, start)
  proof is_end_of(self, ready, days, end)
  (start, end)
}

pub inline fn DaysOff.end_after(self, ready: Int, days: Size) -> Int {
  if @days.is_empty() { return ready + days }
  @nth_worked(@worked_before(ready) + days - 1) + 1
}

// The last day on which some work can start, if it's to be over by `end`.
pub inline fn DaysOff.start_before(self, end: Int, days: Size) -> Int {
  claim days == 0 or result < end

  if @days.is_empty() { return end - days }
  start = @nth_worked(@worked_before(end) - days)
  proof counts_on(self, end, start)
  start
}

pub fn DaysOff.shared_with(self, other: DaysOff) -> DaysOff {
  DaysOff.new(@days.filter(day => other.has(day)))
}

// Numbers these days among those that aren't off here, and leaves out the ones that are.
pub fn DaysOff.renumber(self, days: [Size]) -> DaysOff {
  claim every day: Size {
    if not is_off(self, day) { is_off(result, worked_in(self, 0, day)) == days.has(day) }
  }

  prove every one: Size {
    every other: Size {
      if one < other and not is_off(self, one) {
        worked_in(self, 0, one) < worked_in(self, 0, other)
      }
    }
  }

  DaysOff.new(days.filter(day => not @has(day)).map(day => @worked_before(day)))
}

// Work that's ready no later ends no later.
pub proof fn ends_in_order(off: DaysOff, early: Int, late: Int, days: Int) {
  require 0 <= early <= late, days > 0
  claim end_of(off, early, days) <= end_of(off, late, days)

  counts_to_the_end(off, early, days)
  counts_to_the_end(off, late, days)
}

proof fn is_end_of(off: DaysOff, ready: Int, days: Int, end: Int) {
  require ready >= 0, days > 0, end > 0
  require not is_off(off, end - 1),
    worked_in(off, 0, end - 1) == worked_in(off, 0, ready) + days - 1
  claim end == end_of(off, ready, days)
}

proof fn counts_to_the_end(off: DaysOff, ready: Int, days: Int) {
  require ready >= 0, days > 0
  decreases days + max((off.days.last() else 0) + 1 - ready, 0)
  claim end_of(off, ready, days) > ready and not is_off(off, end_of(off, ready, days) - 1)
  claim worked_in(off, 0, end_of(off, ready, days) - 1) == worked_in(off, 0, ready) + days - 1

  left = if is_off(off, ready) { days } else { days - 1 }
  if left > 0 { counts_to_the_end(off, ready + 1, left) }
}

proof fn counts_on(off: DaysOff, from: Int, to: Int) {
  require from >= 0
  claim if from <= to {
    worked_in(off, 0, to) == worked_in(off, 0, from) + worked_in(off, from, to)
  }

  claim if from < to and not is_off(off, from) { worked_in(off, from, to) > 0 }
}

// If just the first `earlier` days off are before `day`, all the other days before it are worked.
proof fn counts_by_position(off: DaysOff, day: Int, earlier: Int) {
  require 0 <= day, 0 <= earlier <= off.days.size
  require earlier == 0 or off.days[earlier - 1] < day
  require earlier == off.days.size or day <= off.days[earlier]
  decreases day
  claim worked_in(off, 0, day) == day - earlier

  if day > 0 {
    was_off = earlier > 0 and off.days[earlier - 1] == day - 1
    counts_by_position(off, day - 1, if was_off { earlier - 1 } else { earlier })
  }
}
