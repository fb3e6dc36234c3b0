import ./samples { job }

test "one person's tasks follow each other, and two people work side by side" {
  schedule = place([job(0, 2), job(0, 3), job(1, 4)], 2, [true, true, true], [1, 0, 2])
  expect schedule.spans
    == [Span { start: 3, end: 5 }, Span { start: 0, end: 3 }, Span { start: 0, end: 4 }]
  expect schedule.length == 5
}

test "a task waits for the last of those that must come first" {
  schedule = place([job(0, 2), job(1, 5), job(2, 1, [0, 1])], 3, [true, true, true], [0, 1, 2])
  expect schedule.spans[2] == Span { start: 5, end: 6 }
}

test "a task that isn't needed takes no time" {
  schedule = place([job(0, 2)], 1, [false], [])
  expect schedule.spans == [none] and schedule.length == 0 and schedule.order == []
}

test "a task waits through those that aren't needed, but not for their people" {
  tasks = [job(0, 2), job(1, 9), job(1, 6, [0]), job(1, 6, [2]), job(2, 1, [3])]
  schedule = place(tasks, 3, [true, true, false, false, true], [0, 1, 2, 3, 4])
  expect schedule.spans[2..] == [none, none, Span { start: 2, end: 3 }]
}
