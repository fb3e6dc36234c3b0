// Gives the tasks their days, once something else has chosen the order to take them in.
import ./days_off { end_of, is_worked }
import ./project { Task, leads_to }

// Working days, counted from 0. `end` is the first day after the task. It pauses over any of
// these days that it has off.
pub data Span { start: Size, end: Size }

// `spans` has an item for each task, which is none if the task isn't needed. `order` is the one
// that the tasks were placed in. No schedule of them is shorter than `lower_bound`.
pub data Schedule {
  spans: List<Span?>,
  length: Size,
  order: List<Size>,
  lower_bound: Int = 0,

  // The tasks, with the waits that they were given.
  tasks: ProofOnly<List<Task>> = proof_only([]),
}

pub fn Schedule.is_known_shortest(self) -> Bool { @length <= @lower_bound }

spec fn nobody_is_double_booked(tasks: [Task], spans: [Span?]) -> Bool {
  every one in 0..tasks.size {
    every other in 0..tasks.size {
      if one != other
          and tasks[one].people.any(person => tasks[other].people.has(person))
          and spans[one] is some(a)
          and spans[other] is some(b) {
        a.end <= b.start or b.end <= a.start
      }
    }
  }
}

// Each task gets all of its days, besides those that it has off. It starts only when the scheduled
// tasks that come before it are done, even if those between them aren't scheduled.
spec fn follows_the_listing(tasks: [Task], spans: [Span?]) -> Bool {
  every at in 0..tasks.size {
    if spans[at] is some(span) {
      is_worked(tasks[at].off, span.start, span.end, tasks[at].days)
        and every first in 0..tasks.size {
          if first != at
              and (tasks[at].after.has(first) or leads_to(tasks, first, at))
              and spans[first] is some(done) {
            done.end <= span.start
          }
        }
    }
  }
}

spec fn is_last_end(spans: [Span?], length: Int) -> Bool {
  (every at in 0..spans.size {
    if spans[at] is some(span) { span.end <= length }
  }) and (length == 0 or any at in 0..spans.size { spans[at] is some(span) and span.end == length })
}

pub spec fn is_sound(tasks: [Task], needed: [Bool], schedule: Schedule) -> Bool {
  schedule.spans.size == tasks.size
    and needed.size == tasks.size
    and (every at in 0..tasks.size { needed[at] == (schedule.spans[at] is not none) })
    and nobody_is_double_booked(tasks, schedule.spans)
    and follows_the_listing(tasks, schedule.spans)
    and is_last_end(schedule.spans, schedule.length)
}

// `order` has no task twice, and has each after those that it waits for.
pub spec fn is_in_order(tasks: [Task], order: [Size]) -> Bool {
  every turn in 0..order.size {
    order[turn] < tasks.size
      and (every earlier in 0..turn { order[earlier] != order[turn] })
      and every first in tasks[order[turn]].after {
        any earlier in 0..turn { order[earlier] == first }
      }
  }
}

// `order` also has each needed task. So it has all that those wait for, needed or not.
pub spec fn is_workable(tasks: [Task], needed: [Bool], order: [Size]) -> Bool {
  needed.size == tasks.size
    and (every at in 0..tasks.size { order.has(at) or not needed[at] })
    and is_in_order(tasks, order)
}

// Whether each task of this order is after those that it waits for.
pub fn keeps_the_waits(tasks: [Task], order: [Size]) -> Bool {
  proved require every at in order { at < tasks.size }
  claim result == every turn in 0..order.size {
    every first in tasks[order[turn]].after {
      any earlier in 0..turn { order[earlier] == first }
    }
  }

  var is_done = List.filled(tasks.size, false)
  for turn, at in order {
    invariant every task in 0..tasks.size {
      is_done[task] == any earlier in 0..turn { order[earlier] == task }
    }

    if not tasks[at].after.all(first => is_done[first]) { return false }
    is_done[at] = true
  }

  true
}

// These are the same tasks, except that in `more` they may have further waits.
pub spec fn has_no_more_waits(fewer: [Task], more: [Task]) -> Bool {
  fewer.size == more.size and every at in 0..fewer.size {
    fewer[at].people == more[at].people
      and fewer[at].days == more[at].days
      and fewer[at].off == more[at].off
      and every first in fewer[at].after { more[at].after.has(first) }
  }
}

// Starts each task as soon as its people are free and there, and all that must come first is done.
pub fn place(tasks: [Task], people: Size, needed: [Bool], order: [Size]) -> Schedule {
  proved require is_workable(tasks, needed, order)
  claim is_sound(tasks, needed, result)
  claim result.order == order and result.tasks == tasks and follows_its_order(result)

  var spans = List<Span?>.filled(tasks.size, none)

  // A task that isn't needed takes no time, so it ends as soon as those before it have.
  var ends = List<Size?>.filled(tasks.size, none)
  var free_from = List.filled(people, Size(0)), length: Size = 0
  for turn, at in order {
    invariant every other in 0..tasks.size {
      (ends[other] is not none) == any earlier in 0..turn { order[earlier] == other }
    }

    invariant every other in 0..tasks.size {
      (spans[other] is not none) == (needed[other] and ends[other] is not none)
    }

    invariant every placed in 0..tasks.size {
      if spans[placed] is some(span) {
        every person in tasks[placed].people {
          person < free_from.size and span.end <= free_from[person]
        }
      }
    }

    spec so_far = progress(tasks, needed, order, turn)

    invariant length == so_far.length
    invariant every other in 0..tasks.size { (ends[other] else 0) == day_of(so_far.ends, other) }
    invariant every person in 0..free_from.size {
      free_from[person] == day_of(so_far.free_from, person)
    }

    // The loop only looks one task back. `waits_reach_back` shows that that's enough.
    invariant waits_are_passed_on(tasks, spans, ends)
    invariant is_last_end(spans, length)
    invariant every other in 0..tasks.size {
      if spans[other] is some(span) {
        is_worked(tasks[other].off, span.start, span.end, tasks[other].days)
      }
    }

    task = tasks[at]
    ready = last_end(ends, task.after)
    prove ready == last_day(so_far.ends, task.after)
    if not needed[at] {
      ends[at] = ready
      continue
    }

    (start, end) = task.off.fit(max(last_free(free_from, task.people), ready), task.days)
    spans[at] = Span { start, end }
    ends[at] = end
    book(edit free_from, task.people, end)
    length = max(length, end)
  }

  prove follows_the_listing(tasks, spans) by { waits_reach_back(tasks, spans, ends, 0) }
  Schedule { spans, length, order, tasks: proof_only(tasks) }
}

// The first day on which all of these people are free.
fn last_free(free_from: [Size], people: [Size]) -> Size {
  claim every person in people { person < free_from.size and free_from[person] <= result }
  claim result == 0 or any person in people { free_from[person] == result }

  var last: Size = 0
  for person in people { last = max(last, free_from[person]) }
  last
}

fn book(edit free_from: [Size], people: [Size], end: Size) {
  claim free_from.size == (old free_from).size
  claim every person in 0..free_from.size {
    free_from[person] == if people.has(person) { end } else { (old free_from)[person] }
  }

  for person in people { free_from[person] = end }
}

spec data Day { number: Int }

// The day on which each task ends and each person is free, where 0 stands for none yet.
spec data Progress { ends: SpecMap<Int, Day>, free_from: SpecMap<Int, Day>, length: Int }

spec fn day_of(days: SpecMap<Int, Day>, key: Int) -> Int { days.get(key)?.number else 0 }

spec fn last_day(days: SpecMap<Int, Day>, keys: [Size]) -> Int {
  claim result >= 0 and every key in keys { day_of(days, key) <= result }
  claim result == 0 or any key in keys { day_of(days, key) == result }

  key = keys.last() else return 0
  max(last_day(days, keys[..keys.size - 1]), day_of(days, key))
}

spec fn with_day(days: SpecMap<Int, Day>, keys: [Size], number: Int) -> SpecMap<Int, Day> {
  claim every key: Size {
    day_of(result, key) == if keys.has(key) { number } else { day_of(days, key) }
  }

  key = keys.last() else return days
  with_day(days, keys[..keys.size - 1], number).with_entry(key, Day { number })
}

// Where things stand once the first `turns` tasks of an order have been placed.
spec fn progress(tasks: [Task], needed: [Bool], order: [Size], turns: Int) -> Progress {
  require needed.size == tasks.size, 0 <= turns <= order.size, every at in order { at < tasks.size }
  decreases turns

  if turns == 0 {
    return Progress { ends: SpecMap(), free_from: SpecMap(), length: 0 }
  }

  before = progress(tasks, needed, order, turns - 1)
  at = order[turns - 1]
  ready = last_day(before.ends, tasks[at].after)
  if not needed[at] {
    return Progress { ..before, ends: before.ends.with_entry(at, Day { number: ready }) }
  }

  free = last_day(before.free_from, tasks[at].people)
  end = end_of(tasks[at].off, max(free, ready), tasks[at].days)
  Progress {
    ends: before.ends.with_entry(at, Day { number: end }),
    free_from: with_day(before.free_from, tasks[at].people, end),
    length: max(before.length, end),
  }
}

spec fn has_span(spans: [Span?]) -> [Bool] { spans.map(span => span is not none) }

// The schedule's order is workable, and its length is what that order takes with no idling.
pub spec fn follows_its_order(schedule: Schedule) -> Bool {
  needed = has_span(schedule.spans)
  is_workable(schedule.tasks, needed, schedule.order)
    and schedule.length
      == progress(schedule.tasks, needed, schedule.order, schedule.order.size).length
}

// Taking tasks or waits out of an order never makes it longer.
pub proof fn less_work_takes_no_longer(thinned: Schedule, whole: Schedule) {
  require follows_its_order(thinned), follows_its_order(whole)
  require thinned.order == whole.order, has_no_more_waits(thinned.tasks, whole.tasks)
  require every at in 0..whole.spans.size {
    whole.spans[at] is not none or thinned.spans[at] is none
  }

  claim thinned.length <= whole.length

  keeps_ahead(
    thinned.tasks,
    has_span(thinned.spans),
    whole.tasks,
    has_span(whole.spans),
    whole.order,
    whole.order.size,
  )
}

// What suits tasks with further waits suits them without.
pub proof fn is_sound_with_fewer_waits(
  fewer: [Task],
  more: [Task],
  needed: [Bool],
  schedule: Schedule,
) {
  require has_no_more_waits(fewer, more), is_sound(more, needed, schedule)
  claim is_sound(fewer, needed, schedule)

  chains_stay(fewer, more, 0)
}

proof fn chains_stay(fewer: [Task], more: [Task], from: Int) {
  require has_no_more_waits(fewer, more), 0 <= from <= fewer.size
  decreases fewer.size - from
  claim every first in from..fewer.size {
    every last in 0..fewer.size {
      if leads_to(fewer, first, last) { leads_to(more, first, last) }
    }
  }

  if from < fewer.size { chains_stay(fewer, more, from + 1) }
}

spec fn is_no_later(one: Progress, other: Progress) -> Bool {
  one.length <= other.length and every key: Size {
    day_of(one.ends, key) <= day_of(other.ends, key)
      and day_of(one.free_from, key) <= day_of(other.free_from, key)
  }
}

proof fn keeps_ahead(
  lighter: [Task],
  fewer: [Bool],
  tasks: [Task],
  more: [Bool],
  order: [Size],
  turns: Int,
) {
  require fewer.size == tasks.size, more.size == tasks.size, 0 <= turns <= order.size
  require has_no_more_waits(lighter, tasks)
  require every at in order { at < tasks.size and (more[at] or not fewer[at]) }
  decreases turns
  claim is_no_later(progress(lighter, fewer, order, turns), progress(tasks, more, order, turns))

  if turns > 0 {
    keeps_ahead(lighter, fewer, tasks, more, order, turns - 1)
    at = order[turns - 1]
    ahead = progress(lighter, fewer, order, turns - 1)
    behind = progress(tasks, more, order, turns - 1)
    prove last_day(ahead.ends, lighter[at].after) <= last_day(behind.ends, tasks[at].after)
    prove last_day(ahead.free_from, tasks[at].people)
      <= last_day(behind.free_from, tasks[at].people)
    days_off.ends_in_order(
      tasks[at].off,
      max(last_day(ahead.free_from, tasks[at].people), last_day(ahead.ends, lighter[at].after)),
      max(last_day(behind.free_from, tasks[at].people), last_day(behind.ends, tasks[at].after)),
      tasks[at].days,
    )
  }
}

// Each task that has an end, scheduled or not, follows those that come directly before it.
spec fn waits_are_passed_on(tasks: [Task], spans: [Span?], ends: [Size?]) -> Bool {
  spans.size == tasks.size and ends.size == tasks.size and every at in 0..tasks.size {
    (if spans[at] is some(span) { ends[at] == span.end and span.start <= span.end })
      and if ends[at] is some(end) {
        every first in tasks[at].after {
          first < ends.size and ends[first] is some(done) and done <= (spans[at]?.start else end)
        }
      }
  }
}

proof fn waits_reach_back(tasks: [Task], spans: [Span?], ends: [Size?], from: Int) {
  require waits_are_passed_on(tasks, spans, ends), 0 <= from <= tasks.size
  decreases tasks.size - from
  claim every first in from..tasks.size {
    every last in 0..tasks.size {
      if first != last and leads_to(tasks, first, last) and spans[last] is some(span) {
        ends[first] is some(done) and done <= span.start
      }
    }
  }

  if from < tasks.size { waits_reach_back(tasks, spans, ends, from + 1) }
}

fn last_end(ends: [Size?], tasks: [Size]) -> Size {
  proved require every task in tasks { task < ends.size and ends[task] is not none }
  claim never panics
  claim every task in tasks {
    task < ends.size and ends[task] is some(end) and end <= result
  }

  claim result == 0 or any task in tasks { ends[task] == result }

  var last: Size = 0
  for task in tasks {
    end = ends[task] else panic("the order has a task after those that it waits for")
    last = max(last, end)
  }

  last
}
