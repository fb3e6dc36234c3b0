// Looks for the order of work that finishes soonest.
//
// A greedy order isn't enough here. Its length jumps about when a task is removed, and that noise
// would be shown as a saving. So this is a branch and bound search over Giffler and Thompson's
// active schedules, which include a shortest one. It tries the orders nearest to the greedy one
// first, so that it has a good answer if it has to stop early, and then `refine` works on that.
part due, refine

import random
import ./days_off { DaysOff }
import ./project { Task }
import ./schedule
import ./scope

// When to settle for the best order so far. It counts steps, and not time, so that the same tasks
// always get the same order.
const usual_max_steps = 2_000_000

// A task to put in order. `after` has positions among the jobs, and `tail` is the length of the
// longest chain that has to follow this one. Most tasks have no `others`, and the search is
// slower if the first person is in that list too.
data Job {
  task: Size,
  person: Size,
  others: List<Size>,
  days: Size,
  after: List<Size>,
  off: DaysOff = DaysOff.new(),
  tail: Int = 0,
}

inline fn Job.each_person(self, visit: fn(Size)) {
  visit(@person)
  for other in @others { visit(other) }
}

inline fn Job.takes(self, person: Size) -> Bool { @person == person or @others.has(person) }

inline fn Job.shares_someone(self, other: Job) -> Bool {
  other.takes(@person) or @others.any(person => other.takes(person))
}

// The first day on which all of its people are free.
inline fn Job.free_day(self, free_from: [Int]) -> Int {
  var day = free_from[@person]
  for other in @others { day = max(day, free_from[other]) }
  day
}

inline fn Job.book(self, edit free_from: [Int], end: Int) {
  @each_person(person => free_from[person] = end)
}

// A needed task costs a step for each of its people, and for each round of a binary search of its
// days off, so that neither teamwork nor absences lengthen the search.
fn steps_to_look_at(jobs: [Job]) -> Int {
  jobs.sum(job => if job.days > 0 {
    1 + job.others.size + job.off.days.size.bit_width()
  } else {
    0
  })
}

// Each job waits only for earlier ones.
spec fn is_sorted(jobs: [Job]) -> Bool {
  every at in 0..jobs.size {
    every first in jobs[at].after { first < at }
  }
}

// `path` has no job twice, and has each after those that it waits for.
spec fn is_in_order(jobs: [Job], path: [Size]) -> Bool {
  every turn in 0..path.size {
    path[turn] < jobs.size
      and (every earlier in 0..turn { path[earlier] != path[turn] })
      and every first in jobs[path[turn]].after {
        any earlier in 0..turn { path[earlier] == first }
      }
  }
}

spec fn is_complete(jobs: [Job], path: [Size]) -> Bool {
  is_in_order(jobs, path) and every at in 0..jobs.size { path.has(at) }
}

spec fn is_ready(jobs: [Job], is_placed: [Bool], at: Int) -> Bool {
  0 <= at < jobs.size and not is_placed[at] and every first in jobs[at].after { is_placed[first] }
}

// One person's part in a job, with all that `lower_bound` has to know of it.
data Share { job: Size, person: Size, days: Size, tail: Int }

// Some of one person's jobs: the earliest day on which any of them could start, and all their days.
data Load { start: Int = Int.max_value(), days: Int = 0 }

inline fn Load.with_job(self, start: Int, days: Size) -> Load {
  Load { start: min(@start, start), days: @days + days }
}

inline fn Load.earliest_end(self) -> Int { @start + @days }

type Search {
  jobs: List<Job>,
  empty_jobs: List<Size>,
  longest_tail_first: List<Share>,
  has_days_off: Bool,
  always_off: List<DaysOff>,
  steps_per_try: Int,
  max_steps: Int,

  // The order that's being built. For a job that isn't placed, `ends` has its earliest end.
  path: List<Size> = [],
  is_placed: List<Bool>,
  ends: List<Int>,
  free_from: List<Int>,

  best_path: List<Size> = [],
  best_length: Int? = none,
  first_bound: Int = 0,
  steps: Int = 0,

  // What it takes to beat the best, if there are days off to allow for.
  dues: List<Due> = [],

  // Whether this pass has left out an order that might be shorter than the best.
  has_skipped: Bool = false,
}
  claim is_sorted(@jobs) and @is_placed.size == @jobs.size
  claim every at in @empty_jobs { at < @jobs.size }
  claim every at in 0..@jobs.size { @jobs[at].days > 0 or @empty_jobs.has(at) }
  claim every j in 0..@empty_jobs.size {
    every i in 0..j { @empty_jobs[i] < @empty_jobs[j] }
  }
  claim is_in_order(@jobs, @path)
  claim every at in 0..@jobs.size { @is_placed[at] == @path.has(at) }
  claim @dues.is_empty() or @best_length is not none
  // Only an order of all the jobs counts as the best.
  claim if @best_length is not none { is_complete(@jobs, @best_path) }

// The needed tasks and all that come before them. `tasks` has to be sorted as a project's are.
pub fn listed_order(tasks: [Task], needed: [Bool]) -> List<Size> {
  claim schedule.is_workable(tasks, needed, result)

  flags = scope.with_earlier_tasks(tasks, needed)
  prove every at in 0..tasks.size {
    if flags[at] { tasks[at].after.all(first => first < at and flags[first]) }
  }

  var order = List<Size>()
  for at in 0..tasks.size {
    invariant every task in order { task < at }
    invariant every task in 0..at { order.has(task) == flags[task] }
    invariant schedule.is_in_order(tasks, order)

    if flags[at] { order.push(at) }
  }

  order
}

// No schedule of the tasks is shorter than `lower_bound`. If the search left nothing out, that's
// the length of `order`.
pub data Found { order: List<Size>, lower_bound: Int }

// Finds the tasks of `any_order`, each after those that it waits for. Ties go to that order.
pub fn best_order(
  tasks: [Task],
  people: Size,
  needed: [Bool],
  any_order: [Size],
  max_steps: Int = usual_max_steps,
) -> Found {
  proved require schedule.is_workable(tasks, needed, any_order)
  claim schedule.is_workable(tasks, needed, result.order)

  nobody = people
  var search = Search.new(jobs_for(tasks, needed, any_order, nobody), people + 1, max_steps)
  var detours = 0
  search.update_ends()
  search.first_bound = search.bound_with_absences()
  loop {
    search.has_skipped = false
    search.explore(detours)
    if not search.has_skipped or search.is_out_of_steps() { break }
    detours = max(1, detours * 2)
  }

  path = if search.is_out_of_steps() {
    refined(search.jobs, people, search.best_path, search.first_bound, max_steps)
  } else {
    copy search.best_path
  }

  best_length = search.best_length else panic("the first order is always finished")
  Found {
    order: path.map(at => search.jobs[at].task),
    lower_bound: if search.has_skipped { search.first_bound } else { best_length },
  }
}

// There's a job for each task of `order`, which waits for the jobs of all that the task waits for.
spec fn stand_for_tasks(jobs: [Job], tasks: [Task], order: [Size]) -> Bool {
  is_sorted(jobs) and jobs.size == order.size and every at in 0..jobs.size {
    jobs[at].task == order[at]
      and order[at] < tasks.size
      and jobs[at].after.size == tasks[jobs[at].task].after.size
      and every nth in 0..jobs[at].after.size {
        jobs[jobs[at].after[nth]].task == tasks[jobs[at].task].after[nth]
      }
  }
}

// A task that isn't needed, but comes before one that is, still passes on the wait. So it's a job
// of no days, for `nobody`.
fn jobs_for(tasks: [Task], needed: [Bool], order: [Size], nobody: Size) -> List<Job> {
  proved require schedule.is_workable(tasks, needed, order)
  claim stand_for_tasks(result, tasks, order)

  var jobs = List<Job>(), positions = List<Size?>.filled(tasks.size, none)
  for turn, at in order {
    invariant stand_for_tasks(jobs, tasks, order[..turn])
    invariant every seen in 0..turn { positions[order[seen]] == seen }

    task = tasks[at]

    // So the panic below is never reached.
    prove every first in task.after { positions[first] is not none }
    after = task.after.map(first => positions[first] else panic("what comes first is a job too"))
    positions[at] = jobs.size
    jobs.push(
      if needed[at] {
        Job {
          task: at,
          person: task.people[0],
          others: task.people[1..],
          days: task.days,
          after,
          off: task.off,
        }
      } else {
        Job { task: at, person: nobody, others: [], days: 0, after }
      }
    )
  }

  var tails = List.filled(jobs.size, 0)
  for at, job in reverse jobs {
    for first in job.after { tails[first] = max(tails[first], job.days + tails[at]) }
  }

  for at, edit job in jobs { job.tail = tails[at] }
  jobs
}

fn Search.new(take jobs: List<Job>, people: Size, max_steps: Int) -> Search {
  proved require is_sorted(jobs)
  claim result.jobs == jobs

  count = jobs.size
  positions = List.filled_by(count, at => Size(at))
  empty_jobs = positions.filter(at => jobs[at].days == 0)
  var longest_tail_first = List<Share>()
  for at in positions.sorted_by(each => -jobs[each].tail) {
    job = jobs[at]
    job.each_person(person => longest_tail_first.push(Share {
      job: at,
      person,
      days: job.days,
      tail: job.tail,
    }))
  }

  steps_per_try = steps_to_look_at(jobs)
  Search {
    has_days_off: jobs.any(job => not job.off.days.is_empty()),
    always_off: days_always_off(jobs, people),
    jobs,
    empty_jobs,
    longest_tail_first,
    steps_per_try,
    max_steps,
    is_placed: List.filled(count, false),
    ends: List.filled(count, 0),
    free_from: List.filled(people, 0),
  }
}

// The first order is always finished, however long that takes.
fn Search.is_out_of_steps(self) -> Bool { @best_length is not none and @steps > @max_steps }

fn Search.could_improve(self, length: Int) -> Bool {
  if @best_length is some(best) { length < best } else { true }
}

// Tries the ways to finish `path` that pass over the most promising job at most `detours` times.
fn Search.explore(edit self, detours: Int) {
  claim @jobs == old @jobs and (old @path).is_prefix_of(@path)
  claim @best_length is not none

  @steps += @steps_per_try
  @place_empty_jobs()

  // The first order has nothing to beat, so on the way to it the bound that we began with will do.
  is_on_the_way = @best_length is none and @path.size < @jobs.size
  if not is_on_the_way { @update_ends() }
  bound = if is_on_the_way { @first_bound } else { max(@first_bound, @lower_bound()) }
  if not @could_improve(bound) or @must_miss(@dues) { return }
  proof counts_the_placed(@jobs, @path)
  if @path.size == @jobs.size {
    @best_path = @path
    @best_length = bound  // With nothing left to place, the bound is the length.
    if @has_days_off and bound > @first_bound { @dues = dues_for(@jobs, @always_off, bound - 1) }
    return
  }

  depth = @path.size
  was_free_from = copy @free_from
  spec path = @path
  spec is_placed = @is_placed
  choices = @next_choices()
  for rank, (at, end) in choices {
    invariant @jobs == old @jobs and @path == path and @is_placed == is_placed

    if not @could_improve(bound) { return }
    if @is_out_of_steps() or (rank > 0 and detours == 0) {
      @has_skipped = true
      return
    }

    @jobs[at].book(edit @free_from, end)
    @ends[at] = end
    @is_placed[at] = true
    @path.push(at)
    @explore(if rank == 0 { detours } else { detours - 1 })
    @take_back_to(depth)
    @jobs[at].each_person(person => @free_from[person] = was_free_from[person])
  }
}

// A path is as long as the list of jobs just when it has them all.
proof fn counts_the_placed(jobs: [Job], path: [Size]) {
  require is_in_order(jobs, path)
  claim (path.size == jobs.size) == every at in 0..jobs.size { path.has(at) }

  pigeonhole_in_range(path, at => at, 0, jobs.size)
  if every at in 0..jobs.size { path.has(at) } {
    pigeonhole(range_list(0, jobs.size), at => at, path.map(at => Int(at)))
  }
}

fn Search.take_back_to(edit self, depth: Size) {
  claim @path == (old @path)[..depth]
  claim @jobs == old @jobs and @best_length == old @best_length

  for count, undone in @path[depth..] {
    invariant @is_placed.size == @jobs.size and every at in 0..@jobs.size {
      @is_placed[at]
        == ((old @is_placed)[at] and not any turn in depth..depth + count { @path[turn] == at })
    }

    @is_placed[undone] = false
  }

  @path.truncate(depth)
}

fn Search.update_ends(edit self) {
  for at in 0..@jobs.size {
    if not @is_placed[at] { @ends[at] = @earliest_end(at) }
  }
}

inline fn Search.can_go_next(self, at: Size) -> Bool {
  not @is_placed[at] and @jobs[at].after.all(first => @is_placed[first])
}

inline fn Search.earliest_end(self, at: Size) -> Int {
  job = @jobs[at]
  var ready = job.free_day(@free_from)
  for first in job.after { ready = max(ready, @ends[first]) }
  job.off.end_after(ready, job.days)
}

// A job of no days is in nobody's way, so there's nothing to choose, and it's placed once it's
// ready.
fn Search.place_empty_jobs(edit self) {
  claim @jobs == old @jobs and @best_length == old @best_length and (old @path).is_prefix_of(@path)
  claim every at in 0..@jobs.size { @jobs[at].days > 0 or not is_ready(@jobs, @is_placed, at) }

  for at in @empty_jobs {
    if @can_go_next(at) {
      @ends[at] = @earliest_end(at)
      @is_placed[at] = true
      @path.push(at)
    }
  }
}

// No way to finish `path` is shorter than this. A person can't get through a set of jobs until one
// has ended and the days of the others have passed, and then the shortest tail has to follow.
fn Search.lower_bound(self) -> Int {
  var bound = @free_from.max() else 0
  var loads = List.filled(@free_from.size, Load {})
  for share in @longest_tail_first {
    if @is_placed[share.job] { continue }
    end = @ends[share.job]
    load = loads[share.person].with_job(start: end - share.days, days: share.days)
    loads[share.person] = load
    bound = max(bound, max(load.earliest_end(), end) + share.tail)
  }

  bound
}

// Takes the ready job that could end soonest, and returns those that compete with it for any of
// its people, with their ends. The most promising is first.
fn Search.next_choices(edit self) -> List<(Size, Int)> {
  proved require @is_placed.has(false)
  proved require every at in 0..@jobs.size {
    @jobs[at].days > 0 or not is_ready(@jobs, @is_placed, at)
  }

  claim result.size > 0 and every choice in result { is_ready(@jobs, @is_placed, choice.0) }

  var ready = List<Size>()
  for at in 0..@jobs.size {
    invariant every seen in ready { is_ready(@jobs, @is_placed, seen) }

    if @can_go_next(at) { ready.push(at) }
  }

  // On the way to the first order, these are the only ends that are needed.
  if @best_length is none {
    for at in ready { @ends[at] = @earliest_end(at) }
  }

  // So the panic below is never reached.
  prove ready.size > 0
  soonest = ready.min_by(at => @ends[at]) else panic("tasks never wait in a circle")
  var rivals = List<(Size, Int)>()
  for turn, at in ready {
    invariant if ready[..turn].has(soonest) { rivals.size > 0 }
    invariant every rival in rivals { is_ready(@jobs, @is_placed, rival.0) }

    if not @jobs[at].shares_someone(@jobs[soonest]) { continue }
    start = @jobs[at].off.start_before(@ends[at], @jobs[at].days)
    if start < @ends[soonest] { rivals.push((at, start)) }
  }

  rivals.sort_by(((at, start)) => (start, -@jobs[at].tail))
  rivals.map(((at, _)) => (at, @ends[at]))
}
