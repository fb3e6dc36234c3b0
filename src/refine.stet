// Shortens an order that the search couldn't settle.
//
// The search keeps most of the greedy order, and may never get to a change that takes many detours,
// such as starting with another feature. Here that's one move.
part of search

// Tries moves for about `max_steps`, or until the length is `bound`, which no order can beat. It
// keeps those that cost nothing too, since it often takes several of them to free a day. The moves
// are drawn from a fixed seed, so the same jobs always get the same order.
fn refined(jobs: [Job], people: Size, start: [Size], bound: Int, max_steps: Int) -> List<Size> {
  proved require is_sorted(jobs) and is_complete(jobs, start)
  claim is_complete(jobs, result)

  movable = start.filter(at => jobs[at].days > 0)
  steps_per_try = steps_to_look_at(jobs)
  var path = copy start, length = length_of(jobs, people, start)
  var rng = random.new(0), steps = 0
  while length > bound and steps < max_steps {
    steps += steps_per_try
    moved = with_move(jobs, path, movable[rng.below(movable.size)], rng.below(path.size))
    moved_length = length_of(jobs, people, moved, limit: length)
    if moved_length <= length { (path, length) = (moved, moved_length) }
  }

  path
}

// Moves a job to about turn `to`, along with the jobs that have to stay ahead of it or behind it.
fn with_move(jobs: [Job], path: [Size], job: Size, to: Size) -> List<Size> {
  proved require is_sorted(jobs) and is_complete(jobs, path)
  claim is_complete(jobs, result)

  if path[to..].has(job) {
    with_first(jobs, path, pulling(jobs, path, job, to))
  } else {
    with_first(jobs, path, pushing(jobs, path, job, to))
  }
}

// Whatever a flagged job waits for is flagged too.
spec fn is_closed(jobs: [Job], flags: [Bool]) -> Bool {
  flags.size == jobs.size and every at in 0..jobs.size {
    if flags[at] { jobs[at].after.all(first => flags[first]) }
  }
}

// Flags the jobs that go first if `job` is pulled forward to turn `to`, with all that it waits for.
fn pulling(jobs: [Job], path: [Size], job: Size, to: Size) -> List<Bool> {
  proved require is_sorted(jobs)
  claim is_closed(jobs, result)

  var flags = List.filled(jobs.size, false)
  for at in path[..to] { flags[at] = true }
  flags[job] = true
  for at in reverse 0..jobs.size {
    if flags[at] {
      for first in jobs[at].after { flags[first] = true }
    }
  }

  flags
}

// Flags the jobs that go first if `job` is pushed back to turn `to`, with all that wait for it.
fn pushing(jobs: [Job], path: [Size], job: Size, to: Size) -> List<Bool> {
  proved require is_sorted(jobs)
  claim is_closed(jobs, result)

  var flags = List.filled(jobs.size, false)
  for at in path[..=to] { flags[at] = true }
  flags[job] = false
  for at in 0..jobs.size {
    if flags[at] and not jobs[at].after.all(first => flags[first]) { flags[at] = false }
  }

  flags
}

// The flagged jobs and then the rest, each in the order that they had.
fn with_first(jobs: [Job], path: [Size], goes_first: [Bool]) -> List<Size> {
  proved require is_complete(jobs, path) and is_closed(jobs, goes_first)
  claim is_complete(jobs, result)

  var moved = List<Size>()
  moved.reserve(path.size)
  for turn, job in path {
    invariant every at in 0..jobs.size {
      moved.has(at) == (goes_first[at] and path[..turn].has(at))
    }

    if goes_first[job] { moved.push(job) }
  }

  for turn, job in path {
    invariant is_in_order(jobs, moved)
    invariant every at in 0..jobs.size { moved.has(at) == (goes_first[at] or path[..turn].has(at)) }

    if not goes_first[job] { moved.push(job) }
  }

  moved
}

// What `schedule.place` would make of this order, without the cost of building the schedule. As
// soon as that's sure to be over `limit`, it returns some length that is.
fn length_of(jobs: [Job], people: Size, path: [Size], limit: Int = Int.max_value()) -> Int {
  var ends = List.filled(jobs.size, 0), free_from = List.filled(people, 0)
  for at in path {
    job = jobs[at]
    var end = 0
    for first in job.after { end = max(end, ends[first]) }
    if job.days > 0 {
      end = job.off.end_after(max(end, job.free_day(free_from)), job.days)
      if end + job.tail > limit { return end + job.tail }
      job.book(edit free_from, end)
    }

    ends[at] = end
  }

  free_from.max() else 0
}
