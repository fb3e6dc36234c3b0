import random
import ./samples { job }
import ./schedule

fn random_tasks(seed: u64, count: Size, people: Size) -> List<Task> {
  var rng = random.new(seed), tasks = List<Task>()
  for at in 0..count {
    var after = List<Size>()
    for _ in 0..min(at, rng.below(3)) { after.push_unique(rng.below(at)) }
    tasks.push(job(rng.below(people), u8(1 + rng.below(8)), after))
  }

  tasks
}

// Each person is away for a few spells, or on some days of each week. A task is off when any of its
// people is, and a few are like a task for everyone, which also waits for someone who has none.
fn with_absences(seed: u64, take tasks: List<Task>, people: Size) -> List<Task> {
  var rng = random.new(seed), away = List.filled(people + 1, List<Size>())
  for _ in 0..1 + rng.below(6) {
    (person, first, step) = (rng.below(people + 1), rng.below(30), [1, 1, 5][rng.below(3)])
    for nth in 0..1 + rng.below(8) { away[person].push(first + nth * step) }
  }

  for edit task in tasks {
    stranger: List<Size> = if rng.below(4) == 0 { away[people] } else { [] }
    task.off = DaysOff.new(task.people.flat_map(person => away[person]) + stranger)
  }

  tasks
}

// The same drawn tasks, with nobody away and with absences.
fn away_or_not(seed: u64, count: Size, people: Size) -> [List<Task>; 2] {
  tasks = random_teamwork(seed, count, people)
  [tasks, with_absences(seed, tasks, people)]
}

// With an odd seed, about half of the tasks get more people.
fn random_teamwork(seed: u64, count: Size, people: Size) -> List<Task> {
  var rng = random.new(seed / 2), tasks = random_tasks(seed, count, people)
  if seed % 2 == 0 { return tasks }
  for edit task in tasks {
    for _ in 0..rng.below(3) { task.people.push_unique(rng.below(people)) }
  }

  tasks
}

fn order_found(tasks: [Task], people: Size, needed: [Bool]) -> List<Size> {
  best_order(tasks, people, needed, listed_order(tasks, needed)).order
}

fn length_found(tasks: [Task], people: Size) -> Int {
  needed = List.filled(tasks.size, true)
  schedule.place(tasks, people, needed, order_found(tasks, people, needed)).length
}

// Tries every order of the tasks that have no end yet.
fn shortest_by_force(tasks: [Task], edit ends: List<Int?>) -> Int {
  var lengths = List<Int>()
  for at, task in tasks {
    if ends[at] is not none or task.after.any(first => ends[first] is none) { continue }
    var start = 0
    for other, end in ends {
      is_in_the_way =
        tasks[other].people.any(person => task.people.has(person)) or task.after.has(other)
      if is_in_the_way and end is some(day) { start = max(start, day) }
    }

    var end = start, left = Int(task.days)
    while left > 0 {
      if not task.off.days.has(end) { left -= 1 }
      end += 1
    }

    ends[at] = end
    lengths.push(shortest_by_force(tasks, edit ends))
    ends[at] = none
  }

  lengths.min() else ends.filter_map(end => end).max() else 0
}

test "someone waits a day, if that lets the longer chain go first" {
  tasks = [job(0, 5), job(1, 1), job(0, 1, [1]), job(1, 6, [2])]
  expect length_found(tasks, 2) == 8
}

test "only needed tasks, and those that come before them, are ordered" {
  expect order_found([job(0, 1), job(0, 1), job(0, 1, [1])], 1, [false, true, true]) == [1, 2]
  expect order_found([job(0, 1)], 1, [false]) == []
  expect order_found([job(0, 1), job(0, 1), job(0, 1, [1])], 1, [false, false, true]) == [1, 2]
}

test "no order of a small project is shorter" (seed: u64) {
  for tasks in away_or_not(seed, Int(seed / 2 % 8), 3) {
    var ends = List<Int?>.filled(tasks.size, none)
    expect length_found(tasks, 3) == shortest_by_force(tasks, edit ends)
  }
}

fn found_within(tasks: [Task], people: Size, max_steps: Int) -> schedule.Schedule {
  needed = List.filled(tasks.size, true)
  found = best_order(tasks, people, needed, listed_order(tasks, needed), max_steps)
  schedule.Schedule {
    ..schedule.place(tasks, people, needed, found.order),
    lower_bound: found.lower_bound,
  }
}

test "wherever the search is stopped, no order is shorter than its lower bound" (seed: u64) {
  for tasks in away_or_not(seed, 7, 3) {
    var ends = List<Int?>.filled(tasks.size, none)
    shortest = shortest_by_force(tasks, edit ends)
    for max_steps in 0..400 by 20 {
      expect found_within(tasks, 3, max_steps).lower_bound <= shortest
    }

    expect found_within(tasks, 3, usual_max_steps).is_known_shortest()
  }
}

test "running out of steps leaves no doubt about a finish that nothing could beat" {
  expect found_within(List.filled(9, job(0, 2)), 1, max_steps: 0).is_known_shortest()
}

test "nor about one that an absence delays, whatever the order" {
  var tasks = random_tasks(u64(each(0..10)), 20, 3)
  off = DaysOff.new(List.filled_by(200, day => Size(day)))
  tasks.push(Task { ..job(0, 1, List.filled_by(20, at => Size(at))), off })
  found = found_within(tasks, 3, max_steps: 0)
  expect found.length == 201 and found.is_known_shortest()
}

test "one person's absences leave no doubt, however many orders her tasks have" {
  off = DaysOff.new([3, 4, 10, 15, 20, 33])
  found =
    found_within(List.filled_by(20, at => Task { ..job(0, u8(1 + at % 2)), off }), 1, max_steps: 0)
  expect found.length == 36 and found.is_known_shortest()
}

test "a demo that waits for someone doesn't keep the search from settling" {
  var tasks = with_absences(7, random_tasks(u64(each(0..20)), 20, 3), 3)
  last = length_found(tasks, 3)
  off = DaysOff.new(
    tasks.flat_map(task => task.off.days) + List.filled_by(60, day => Size(last + day))
  )
  tasks.push(Task { ..job(0, 1, List.filled_by(20, at => Size(at))), people: [0, 1, 2], off })
  found = found_within(tasks, 3, usual_max_steps)
  expect found.length == last + 61 and found.is_known_shortest()
}

test "a much longer search finds an earlier finish for ten features through ten people" {
  set_time_limit(120s)
  tasks = project.Project.new(samples.relay(1)).tasks
  usual = found_within(tasks, 10, usual_max_steps)
  expect found_within(tasks, 10, 10 * usual_max_steps).length < usual.length
  expect not usual.is_known_shortest()
}

// Returns just the needed tasks, each waiting directly for the needed ones that come before it.
fn without_cut_tasks(tasks: [Task], needed: [Bool]) -> List<Task> {
  var left = List<Task>(), stands_for = List<List<Size>>()
  for at, task in tasks {
    after = task.after.flat_map(first => stands_for[first])
    stands_for.push(if needed[at] { [left.size] } else { after })
    if needed[at] { left.push(Task { ..task, after }) }
  }

  left
}

test "no order is shorter when some tasks have been cut" (seed: u64) {
  var rng = random.new(seed)
  for tasks in away_or_not(seed, 11, 3) {
    var needed = List.filled_by(tasks.size, at => at < 6)
    rng.shuffle(edit needed)
    left = without_cut_tasks(tasks, needed)
    var ends = List<Int?>.filled(left.size, none)
    found = schedule.place(tasks, 3, needed, order_found(tasks, 3, needed))
    expect found.length == shortest_by_force(left, edit ends)
  }
}

// These projects are hard enough that the search needs all of its steps, or most of them.
test "cut tasks that a demo comes after don't make the search settle for less" {
  seed = each(369, 575, 596, 666, 1276)
  count = 15 + seed % 86
  var rng = random.new(u64(seed)), tasks = random_tasks(u64(seed), count, 4)
  listed = List.filled_by(count, _ => rng.below(10) < 1 + seed % 7)
  needed = scope.with_earlier_tasks(tasks, listed) + [true]
  tasks.push(job(0, 2, List.filled_by(count, at => Size(at))))
  found = schedule.place(tasks, 4, needed, order_found(tasks, 4, needed))
  expect found.length == length_found(without_cut_tasks(tasks, needed), 4)
}

test "a move is judged by the length of the schedule that it gives" (seed: u64) {
  var rng = random.new(seed)
  for tasks in away_or_not(seed, 20, 3) {
    needed = List.filled_by(tasks.size, at => at == 19 or rng.below(3) > 0)
    jobs = jobs_for(tasks, needed, listed_order(tasks, needed), nobody: 3)
    var path = List.filled_by(jobs.size, at => Size(at))
    for _ in 0..20 {
      path = with_move(jobs, path, rng.below(jobs.size), rng.below(jobs.size))
      placed = schedule.place(tasks, 3, needed, path.map(at => jobs[at].task))
      expect length_of(jobs, 3, path) == placed.length
      expect length_of(jobs, 3, path, limit: placed.length) == placed.length
      expect length_of(jobs, 3, path, limit: placed.length - 1) >= placed.length
    }
  }
}

test "in a project of 30 tasks, leaving one out never makes it longer" {
  tasks = random_tasks(u64(each(0..40)), 30, 4)
  expect length_found(tasks[..29], 4) <= length_found(tasks, 4)
}

test "a search that runs out of steps still orders every task" {
  tasks = random_tasks(1, 1500, 6)
  expect order_found(tasks, 6, List.filled(1500, true)).size == 1500
}
