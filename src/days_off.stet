// Days on which something can't be worked, and how to count the other days without visiting each.

// A few days off may be scattered over thousands of years, so only they are stored.
pub type DaysOff { pub readonly days: List<Size> = [] }
  claim every j in 0..@days.size {
    every i in 0..j { @days[i] < @days[j] }
  }

pub spec fn is_off(off: DaysOff, day: Int) -> Bool {
  any each in off.days { each == day }
}

// Counts the days `from..to` that aren't off, by looking at each.
pub spec fn worked_in(off: DaysOff, from: Int, to: Int) -> Int {
  range_list(from, to).count(day => not is_off(off, day))
}

// The days may be in any order, and may be repeated.
pub fn DaysOff.new(take days: List<Size> = []) -> DaysOff {
  claim every day: Size { is_off(result, day) == (old days).has(day) }

  days.sort()
  days.dedup()
  DaysOff { days }
}

pub fn DaysOff.has(self, day: Size) -> Bool {
  claim result == is_off(self, day)

  @days.get(@days.partition_point(each => each < day)) == day
}

pub fn DaysOff.worked_before(self, day: Size) -> Size {
  claim result == worked_in(self, 0, day)

  earlier = @days.partition_point(each => each < day)
  proof counts_by_position(self, day, earlier)
  day - earlier
}

// The day that isn't off, and has `count` such days before it.
pub fn DaysOff.nth_worked(self, count: Size) -> Size {
  claim not is_off(self, result) and worked_in(self, 0, result) == count

  earlier = @days.size.partition_point(at => @days[at] - at <= count)
  proof counts_by_position(self, count + earlier, earlier)
  count + earlier
}

// When work of this many days is over, if it's done on each day from `ready` on that isn't off.
pub spec fn end_of(off: DaysOff, ready: Int, days: Int) -> Int {
  decreases max(days, 0) + max((off.days.last() else 0) + 1 - ready, 0)

  if days <= 0 { return ready }
  end_of(off, ready + 1, if is_off(off, ready) { days } else { days - 1 })
}

// Work from `start` up to `end` gets this many days, which include the first and the last.
pub spec fn is_worked(off: DaysOff, start: Int, end: Int, days: Int) -> Bool {
  start < end
    and worked_in(off, start, end) == days
    and not is_off(off, start)
    and not is_off(off, end - 1)
}

// Returns the first day of some work that can begin on `ready`, and the day after its last.
pub fn DaysOff.fit(self, ready: Size, days: Size) -> (Size, Size) {
  require days > 0
  claim ready <= result.0 and is_worked(self, result.0, result.1, days)
  claim result.1 == end_of(self, ready, days)

  (@nth_worked(@worked_before(ready)), @end_after(ready, days))
}

pub inline fn DaysOff.end_after(self, ready: Int, days: Size) -> Int {
  if @days.is_empty() { return ready + days }
  @nth_worked(@worked_before(ready) + days - 1) + 1
}

// The last day on which some work can start, if it's to be over by `end`.
pub inline fn DaysOff.start_before(self, end: Int, days: Size) -> Int {
  if @days.is_empty() { return end - days }
  @nth_worked(@worked_before(end) - days)
}

pub fn DaysOff.shared_with(self, other: DaysOff) -> DaysOff {
  DaysOff.new(@days.filter(day => other.has(day)))
}

// If just the first `earlier` days off are before `day`, all the other days before it are worked.
proof fn counts_by_position(off: DaysOff, day: Int, earlier: Int) {
  require 0 <= day, 0 <= earlier <= off.days.size
  require earlier == 0 or off.days[earlier - 1] < day
  require earlier == off.days.size or day <= off.days[earlier]
  decreases day
  claim worked_in(off, 0, day) == day - earlier

  if day > 0 {
    was_off = earlier > 0 and off.days[earlier - 1] == day - 1
    prove is_off(off, day - 1) == was_off
    counts_by_position(off, day - 1, if was_off { earlier - 1 } else { earlier })
  }
}
