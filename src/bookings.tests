import ./listing { Listing }
import ./sample_plans { plan_for }
import ./samples { away, date, task }

fn plan_of_tasks(take tasks: List<listing.Task>, take absences: List<listing.Absence>) -> Plan {
  plan_for(Listing { ..samples.two_weeks([], tasks), away: absences })
}

// The first and the last day of January on which a task is worked.
fn Plan.dates_of(self, name: Str) -> (Int, Int) {
  (_, span) = @bookings().first_where(((task, _)) => task.name == name) else panic("it's scheduled")
  (@project.date_of_day(span.start).day, @project.date_of_day(span.end - 1).day)
}

test "no other task goes in a pause" {
  tasks = [task("Design", "Ana and Ben", 2), task("Logo", "Ben", 1)]
  expect plan_of_tasks(tasks, [away("Ana", 12, 12)]).finish_date() == date("2027-01-14")
  both = plan_of_tasks(tasks, [away("Ana", 12, 12), away("Ben", 13, 13)])
  expect both.finish_date() == date("2027-01-15") and both.schedule.is_known_shortest()
}

test "an absence can change the best order of someone else's tasks" {
  tasks = [
    task("API", "Ana", 2),
    task("Docs", "Ana", 2),
    task("Page", "Ben", 2, ["API"]),
    task("Review", "Cleo", 3, ["Docs"]),
  ]
  before = plan_of_tasks(tasks, [])
  expect before.dates_of("Docs") == (11, 12) and before.finish_date() == date("2027-01-18")
  after = plan_of_tasks(tasks, [away("Ben", 15, 22)])
  expect after.dates_of("API") == (11, 12) and after.dates_of("Page") == (13, 14)
  expect after.finish_date() == date("2027-01-19") and after.schedule.is_known_shortest()
}

test "a task for everyone waits even for someone who has no task" {
  tasks = [task("Demo", "Everyone", 2), task("Slides", "Ana", 1, ["Demo"])]
  plan = plan_of_tasks(tasks, [away("Anna", 11, 11), away("Anna", 13, 13), away("Anna", 15, 15)])
  expect plan.dates_of("Demo") == (12, 14) and plan.dates_of("Slides") == (15, 15)
}
