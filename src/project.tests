import ./samples { date, feature, task, two_weeks }

fn refusal(take listed: Listing) -> Text {
  _ = Project.new(listed) catch mistake { return mistake.message() }
  "accepted"
}

test "tasks are sorted after those that must come first, and names become positions" {
  tasks = [task("Roof", "Ana", 2, ["Walls", "Walls"]), task("Walls", "Ben", 3)]
  project = Project.new(two_weeks([feature("House", 1, ["Roof"])], tasks))
  expect project.tasks == [
    Task { name: "Walls", who: "Ben", people: [0], days: 3, after: [] },
    Task { name: "Roof", who: "Ana", people: [1], days: 2, after: [0] },
  ]
  expect project.people == ["Ben", "Ana"] and project.features[0].full.tasks == [1]
  expect project.days_available() == 10
}

test "tasks and features are told apart by a dotless i, or by their spaces" {
  (one, other) = each(("Sır", "Sir"), ("Log in", "Log  in"))
  features = [feature(one, 1, [one]), feature(other, 1, [other])]
  expect refusal(two_weeks(features, [task(one, "Ana", 1), task(other, "Ana", 1)])) == "accepted"
}

test "names have to be usable" {
  expect refusal(two_weeks([], [task(" ", "Ana", 1)])) == "A task's name can't be blank."
  expect refusal(two_weeks([], [task("a", each("", ",", " & and"), 1)]))
    == "Who does a task can't be blank."
  expect refusal(two_weeks([], [task("a", "Ana,\nBen", 1)]))
    == "Who does a task can't have control characters."
  expect refusal(two_weeks([feature(each("a\nb", "\x1b[2J"), 1, [])], []))
    == "A feature's name can't have control characters."
  expect refusal(two_weeks([], [task("a", "Ana", 1), task("A", "Ben", 1)]))
    == `"A" is listed twice.`
  expect refusal(two_weeks([feature("f", 1, []), feature("f", 2, [])], []))
    == `"f" is listed twice.`
}

test "a task that's needed has to be listed" {
  expect refusal(two_weeks([feature("f", 1, ["b"])], [])) == `"f" needs "b", which isn't a task.`
  expect refusal(two_weeks([], [task("a", "Ana", 1, ["b"])]))
    == `"a" needs "b", which isn't a task.`
}

test "tasks can't wait for each other" {
  expect refusal(two_weeks([], [task("a", "Ana", 1, ["b"]), task("b", "Ben", 1, ["a"])]))
    == "These tasks wait for each other: a, b."
  expect refusal(two_weeks([], [task("a", "Ana", 1, ["a"])]))
    == "These tasks wait for each other: a."
}

test "the dates have to make sense" {
  expect refusal(Listing { start: date("2027-01-11"), deadline: date("2027-01-10") })
    == "The deadline is before the start."
  expect refusal(two_weeks([], [task("a", "Ana", 3_000_000)]))
    == "End to end, the tasks would run past the year 9999."
}

test "absences that would push the work past the year 9999 are refused, and no others" {
  last_week = Listing {
    start: date("9999-12-27"),
    deadline: date("9999-12-31"),
    tasks: [task("a", "Ana", 3)],
  }

  (person, is_refused) = each(("Ana", true), ("Everyone", true), ("Ben", false))
  absence = listing.Absence { person, from: date("9999-12-28"), to: date("9999-12-31") }
  expect refusal(Listing { ..last_week, away: [absence] }).contains("past the year 9999")
    == is_refused
  expect refusal(Listing { ..samples.shop(), away: [absence] }) == "accepted"
}
