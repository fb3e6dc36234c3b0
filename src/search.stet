// Looks for the order of work that finishes soonest.
//
// A greedy order isn't enough here. Its length jumps about when a task is removed, and that noise
// would be shown as a saving. So this is a branch and bound search over Giffler and Thompson's
// active schedules, which include a shortest one. It tries the orders nearest to the greedy one
// first, so that it has a good answer if it has to stop early.
import ./project { Task }
import ./scope

// When to settle for the best order so far. It counts looks at a needed task, and not time, so that
// the same tasks always get the same order.
const max_steps = 2_000_000

// A task to put in order. `after` has positions among the jobs, and `tail` is the length of the
// longest chain that has to follow this one.
data Job { task: Size, person: Size, days: Int, after: List<Size>, tail: Int = 0 }

type Search {
  jobs: List<Job>,
  empty_jobs: List<Size>,
  longest_tail_first: List<Size>,

  // The order that's being built. For a job that isn't placed, `starts` has its earliest start.
  path: List<Size> = [],
  is_placed: List<Bool>,
  starts: List<Int>,
  free_from: List<Int>,

  best_path: List<Size> = [],
  best_length: Int? = none,
  steps: Int = 0,
  has_skipped: Bool = false,
}

// Returns the needed tasks and all that come before them, each after those that it waits for.
// `tasks` has to be in such an order.
pub fn best_order(tasks: [Task], people: Size, needed: [Bool]) -> List<Size> {
  nobody = people
  var search = Search.new(jobs_for(tasks, needed, nobody), people + 1), detours = 0
  loop {
    search.has_skipped = false
    search.explore(detours)
    if not search.has_skipped or search.is_out_of_steps() { break }
    detours = max(1, detours * 2)
  }

  search.best_path.map(at => search.jobs[at].task)
}

// A task that isn't needed, but comes before one that is, still passes on the wait. So it's a job
// of no days, for `nobody`.
fn jobs_for(tasks: [Task], needed: [Bool], nobody: Size) -> List<Job> {
  is_job = scope.with_earlier_tasks(tasks, needed)
  var jobs = List<Job>(), positions = List<Size?>.filled(tasks.size, none)
  for at, task in tasks {
    if not is_job[at] { continue }
    after = task.after.map(first => positions[first] else panic("what comes first is a job too"))
    positions[at] = jobs.size
    jobs.push(
      if needed[at] {
        Job { task: at, person: task.person, days: task.days, after }
      } else {
        Job { task: at, person: nobody, days: 0, after }
      }
    )
  }

  var tails = List.filled(jobs.size, 0)
  for at, job in reverse jobs {
    for first in job.after { tails[first] = max(tails[first], job.days + tails[at]) }
  }

  for at, edit job in jobs { job.tail = tails[at] }
  jobs
}

fn Search.new(take jobs: List<Job>, people: Size) -> Search {
  count = jobs.size
  positions = List.filled_by(count, at => Size(at))
  empty_jobs = positions.filter(at => jobs[at].days == 0)
  longest_tail_first = positions.sorted_by(at => -jobs[at].tail)
  Search {
    jobs,
    empty_jobs,
    longest_tail_first,
    is_placed: List.filled(count, false),
    starts: List.filled(count, 0),
    free_from: List.filled(people, 0),
  }
}

// The first order is always finished, however long that takes.
fn Search.is_out_of_steps(self) -> Bool { @best_length is not none and @steps > max_steps }

fn Search.could_improve(self, length: Int) -> Bool {
  if @best_length is some(best) { length < best } else { true }
}

// Tries the ways to finish `path` that pass over the most promising job at most `detours` times.
fn Search.explore(edit self, detours: Int) {
  @steps += @jobs.size - @empty_jobs.size
  @update_starts()
  @place_empty_jobs()
  bound = @lower_bound()
  if not @could_improve(bound) { return }
  if @path.size == @jobs.size {
    @best_path = @path
    @best_length = bound  // With nothing left to place, the bound is the length.
    return
  }

  depth = @path.size
  for rank, (at, start) in @next_choices() {
    if @is_out_of_steps() or not @could_improve(bound) { return }
    if rank > 0 and detours == 0 {
      @has_skipped = true
      return
    }

    person = @jobs[at].person
    was_free_from = replace(edit @free_from[person], start + @jobs[at].days)
    @starts[at] = start
    @is_placed[at] = true
    @path.push(at)
    @explore(if rank == 0 { detours } else { detours - 1 })
    for undone in @path[depth..] { @is_placed[undone] = false }
    @path.truncate(depth)
    @free_from[person] = was_free_from
  }
}

fn Search.end(self, at: Size) -> Int { @starts[at] + @jobs[at].days }

fn Search.update_starts(edit self) {
  for at in 0..@jobs.size {
    if @is_placed[at] { continue }
    var start = @free_from[@jobs[at].person]
    for first in @jobs[at].after { start = max(start, @end(first)) }
    @starts[at] = start
  }
}

// A job of no days is in nobody's way, so there's nothing to choose, and it's placed once it's
// ready.
fn Search.place_empty_jobs(edit self) {
  for at in @empty_jobs {
    if not @is_placed[at] and @jobs[at].after.all(first => @is_placed[first]) {
      @is_placed[at] = true
      @path.push(at)
    }
  }
}

// No way to finish `path` is shorter than this. A person can't get through a set of jobs until the
// earliest could start and all their days have passed, and then the shortest tail has to follow.
fn Search.lower_bound(self) -> Int {
  var bound = @free_from.max() else 0
  var loads = List.filled(@free_from.size, (Int.max_value(), 0))
  for at in @longest_tail_first {
    if @is_placed[at] { continue }
    job = @jobs[at]
    (earliest, days) = loads[job.person]
    load = (min(earliest, @starts[at]), days + job.days)
    loads[job.person] = load
    bound = max(bound, max(load.0 + load.1, @end(at)) + job.tail)
  }

  bound
}

// Takes the ready job that could end soonest, and returns those that compete with it for its
// person, with their starts. The most promising is first.
fn Search.next_choices(self) -> List<(Size, Int)> {
  var ready = List<Size>()
  for at, job in @jobs {
    if not @is_placed[at] and job.after.all(first => @is_placed[first]) { ready.push(at) }
  }

  soonest = ready.min_by(at => @end(at)) else panic("tasks never wait in a circle")
  ready
    .filter(at => @jobs[at].person == @jobs[soonest].person and @starts[at] < @end(soonest))
    .sorted_by(at => (@starts[at], -@jobs[at].tail))
    .map(at => (at, @starts[at]))
}
