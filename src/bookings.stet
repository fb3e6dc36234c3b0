// Who works on what and when, with the proofs of that in terms of the names and dates as typed.
part of plan

// The scheduled tasks, by who does them and then by date. Those that take several people come last.
pub fn Plan.bookings(self) -> List<(Task, Span)> {
  // These are what the user reads, so they have to be the schedule's own days, with none left out.
  claim every booking in result {
    any at in 0..@project.tasks.size {
      @project.tasks[at] == booking.0 and @schedule.spans[at] == booking.1
    }
  }

  claim every at, task in @project.tasks {
    if @schedule.spans[at] is some(span) { result.has((task, span)) }
  }

  claim result.size == @schedule.spans.count(span => span is not none)

  var booked = List<(Task, Span)>()
  for at, task in @project.tasks {
    if @schedule.spans[at] is some(span) { booked.push((task, span)) }
  }

  booked.sorted_by(((task, span)) => (task.people.size, task.people[..], span.start))
}

// Nobody is on two tasks at once, alone or with others, going by the names as they were typed. No
// task shares a day with one for "Everyone".
pub proof fn nobody_named_is_double_booked(plan: Plan, one: Size, other: Size) {
  require one < plan.project.tasks.size, other < plan.project.tasks.size, one != other
  claim if team.names_in(plan.project.listing.tasks[plan.project.origins[one]].person) returns mine
      and team.names_in(
        plan.project.listing.tasks[plan.project.origins[other]].person
      ) returns theirs
      and team.overlap(mine, theirs)
      and plan.schedule.spans[one] is some(a)
      and plan.schedule.spans[other] is some(b) {
    a.end <= b.start or b.end <= a.start
  }

  plan.project.shares_as_named(one, other)
}

// Going by the names and dates as they were typed, a task is worked on a day of its span just when
// none of its people is away, and those days add up to all that it was listed to take.
pub proof fn nobody_works_while_away(plan: Plan, at: Size, day: Size, date: Date) {
  require at < plan.project.tasks.size, workdays.is_date_of_day(plan.project.workdays, day, date)
  claim if plan.schedule.spans[at] is some(span) {
    days_off.is_worked(
      plan.project.tasks[at].off,
      span.start,
      span.end,
      plan.project.listing.tasks[plan.project.origins[at]].days,
    )
  }

  claim if team.names_in(
    plan.project.listing.tasks[plan.project.origins[at]].person
  ) returns names {
    days_off.is_off(plan.project.tasks[at].off, day)
      == workdays.is_away(plan.project.workdays.away, names, time.epoch_day(date))
  }

  project = plan.project
  if team.names_in(project.listing.tasks[project.origins[at]].person) returns names {
    workdays.is_off_when_away(project.workdays, names, project.tasks[at].off, day, date)
  }
}
