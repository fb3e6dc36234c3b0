// Gives the tasks their days, once something else has chosen the order to take them in.
import ./project { Task, leads_to }

// Working days, counted from 0. `end` is the first day after the task.
pub data Span { start: Size, end: Size }

// `spans` has an item for each task, which is none if the task isn't needed. `order` is the one
// that the tasks were placed in.
pub data Schedule { spans: List<Span?>, length: Size, order: List<Size> }

spec fn nobody_is_double_booked(tasks: [Task], spans: [Span?]) -> Bool {
  every one in 0..tasks.size {
    every other in 0..tasks.size {
      if one != other
          and tasks[one].person == tasks[other].person
          and spans[one] is some(a)
          and spans[other] is some(b) {
        a.end <= b.start or b.end <= a.start
      }
    }
  }
}

// Each task gets all of its days, and starts only when the scheduled tasks that come before it are
// done, even if those between them aren't scheduled.
spec fn follows_the_listing(tasks: [Task], spans: [Span?]) -> Bool {
  every at in 0..tasks.size {
    if spans[at] is some(span) {
      span.end == span.start + tasks[at].days and every first in 0..tasks.size {
        if first != at and leads_to(tasks, first, at) and spans[first] is some(done) {
          done.end <= span.start
        }
      }
    }
  }
}

spec fn is_last_end(spans: [Span?], length: Int) -> Bool {
  (every at in 0..spans.size {
    if spans[at] is some(span) { span.end <= length }
  }) and (length == 0 or any at in 0..spans.size { spans[at] is some(span) and span.end == length })
}

pub spec fn is_sound(tasks: [Task], needed: [Bool], schedule: Schedule) -> Bool {
  schedule.spans.size == tasks.size
    and needed.size == tasks.size
    and (every at in 0..tasks.size { needed[at] == (schedule.spans[at] is not none) })
    and nobody_is_double_booked(tasks, schedule.spans)
    and follows_the_listing(tasks, schedule.spans)
    and is_last_end(schedule.spans, schedule.length)
}

// Starts each task as soon as its person is free and all that must come first is done. `order` has
// to have each needed task once, after those that it waits for, whether or not they're needed.
pub fn place(tasks: [Task], people: Size, needed: [Bool], order: [Size]) -> Schedule {
  claim is_sound(tasks, needed, result)
  claim result.order == order

  var spans = List<Span?>.filled(tasks.size, none)

  // A task that isn't needed takes no time, so it ends as soon as those before it have.
  var ends = List<Size?>.filled(tasks.size, none)
  var free_from = List.filled(people, Size(0)), length: Size = 0
  for at in order {
    invariant every placed in 0..tasks.size {
      if spans[placed] is some(span) {
        tasks[placed].person < free_from.size and span.end <= free_from[tasks[placed].person]
      }
    }

    // The loop only looks one task back. `waits_reach_back` shows that that's enough.
    invariant waits_are_passed_on(tasks, spans, ends)

    if ends[at] is not none { panic("the order has each task once") }
    task = tasks[at]
    ready = last_end(ends, task.after)
    if not needed[at] {
      ends[at] = ready
      continue
    }

    start = max(free_from[task.person], ready)
    end: Size = start + task.days
    spans[at] = Span { start, end }
    ends[at] = end
    free_from[task.person] = end
    length = max(length, end)
  }

  if spans.map(span => span is not none) != needed { panic("the order has every needed task") }
  proof waits_reach_back(tasks, spans, ends, 0)
  Schedule { spans, length, order }
}

// Taking tasks out of an order never makes it longer.
pub proof fn fewer_tasks_take_no_longer(
  tasks: [Task],
  people: Size,
  fewer: [Bool],
  more: [Bool],
  order: [Size],
) {
  require fewer.size == more.size, every at in 0..fewer.size { more[at] or not fewer[at] }
  claim if place(tasks, people, fewer, order) returns thinned
      and place(tasks, people, more, order) returns whole {
    thinned.length <= whole.length
  }

  // The two runs of the loop are compared pass by pass.
  prove every n in 0..=order.size {
    if place.given(tasks, people, fewer, order).reaches(n)
        and place.given(tasks, people, more, order).reaches(n) {
      place.given(tasks, people, fewer, order).after(n).length
          <= place.given(tasks, people, more, order).after(n).length
        and ends_no_later(
          place.given(tasks, people, fewer, order).after(n).ends,
          place.given(tasks, people, more, order).after(n).ends,
        )
        and is_free_no_later(
          place.given(tasks, people, fewer, order).after(n).free_from,
          place.given(tasks, people, more, order).after(n).free_from,
        )
    }
  }
}

spec fn ends_no_later(ends: [Size?], others: [Size?]) -> Bool {
  ends.size == others.size and every at in 0..ends.size {
    if ends[at] is some(end) { others[at] is some(other) and end <= other }
  }
}

spec fn is_free_no_later(days: [Size], others: [Size]) -> Bool {
  days.size == others.size and every at in 0..days.size { days[at] <= others[at] }
}

// Each task that has an end, scheduled or not, follows those that come directly before it.
spec fn waits_are_passed_on(tasks: [Task], spans: [Span?], ends: [Size?]) -> Bool {
  spans.size == tasks.size and ends.size == tasks.size and every at in 0..tasks.size {
    (if spans[at] is some(span) { ends[at] == span.end and span.start <= span.end })
      and if ends[at] is some(end) {
        every first in tasks[at].after {
          first < ends.size and ends[first] is some(done) and done <= (spans[at]?.start else end)
        }
      }
  }
}

proof fn waits_reach_back(tasks: [Task], spans: [Span?], ends: [Size?], from: Int) {
  require waits_are_passed_on(tasks, spans, ends), 0 <= from <= tasks.size
  decreases tasks.size - from
  claim every first in from..tasks.size {
    every last in 0..tasks.size {
      if first != last and leads_to(tasks, first, last) and spans[last] is some(span) {
        ends[first] is some(done) and done <= span.start
      }
    }
  }

  if from < tasks.size { waits_reach_back(tasks, spans, ends, from + 1) }
}

fn last_end(ends: [Size?], tasks: [Size]) -> Size {
  claim every task in tasks {
    task < ends.size and ends[task] is some(end) and end <= result
  }

  claim result == 0 or any task in tasks { ends[task] == result }

  var last: Size = 0
  for task in tasks {
    end = ends[task] else panic("the order has a task after those that it waits for")
    last = max(last, end)
  }

  last
}
