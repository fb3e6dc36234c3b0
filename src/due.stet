// Rules out finishes that the absences don't allow.
//
// `lower_bound` counts a person's work, and what has to follow it, as if nobody were away. If a
// closing demo has to wait a week for someone, that's a week short for every order, and the search
// would have to try them all. So this works back from a finish, through each job's own days off.
part of search

// One person's part in a job. The job has to end by the time that she has had `days_to_use` days.
data Due { job: Size, person: Size, days: Size, days_to_use: Size }

// For each person, the days on which none of her jobs can be worked.
fn days_always_off(jobs: [Job], people: Size) -> List<DaysOff> {
  var common = List<DaysOff?>.filled(people, none)
  for job in jobs {
    job.each_person(person => match common[person] {
      some(off) => if off != job.off { common[person] = off.shared_with(job.off) }
      none => common[person] = job.off
    })
  }

  common.map(off => off else DaysOff.new())
}

// What it takes to end by `finish`, with each person's most urgent job first. `finish` has to leave
// time for each chain of jobs by itself.
fn dues_for(jobs: [Job], always_off: [DaysOff], finish: Size) -> List<Due> {
  var dues = List<Due>(), latest_ends = List.filled(jobs.size, finish)
  for at, job in reverse jobs {
    start = job.off.start_before(latest_ends[at], job.days)
    for first in job.after { latest_ends[first] = min(latest_ends[first], start) }
    if job.days == 0 { continue }
    job.each_person(person => dues.push(Due {
      job: at,
      person,
      days: job.days,
      days_to_use: always_off[person].worked_before(job.off.end_after(start, job.days)),
    }))
  }

  dues.sort_by_int(due => due.days_to_use)
  dues
}

// Whether someone has too few days left for these, however `path` is finished.
fn Search.must_miss(self, dues: [Due]) -> Bool {
  if dues.is_empty() { return false }

  // Each person's load counts just the days that she can work, as `days_to_use` does.
  var loads = List.filled(@free_from.size, Load {})
  for due in dues {
    if @is_placed[due.job] { continue }
    end = @always_off[due.person].worked_before(@ends[due.job])
    load = loads[due.person].with_job(start: end - due.days, days: due.days)
    loads[due.person] = load
    if load.earliest_end() > due.days_to_use { return true }
  }

  false
}

// The earliest finish that can't be ruled out, before any job is placed.
fn Search.bound_with_absences(self) -> Int {
  bound = @lower_bound()
  if not @has_days_off { return bound }

  // Each day off can cost no more than itself.
  most_lost = @jobs.sum(job => job.off.days.size)
  bound + most_lost.partition_point(lost => @must_miss(dues_for(@jobs, @always_off, bound + lost)))
}
