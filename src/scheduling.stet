// Finds the schedule for what's left of the features, afresh or after a cut.
import ./project { Project, Task }
import ./schedule { Schedule }
import ./scope { Extent }
import ./search
import ./waits

// It has just the tasks that are needed, in a workable order, with nobody on two at once.
pub spec fn is_schedule_of(project: Project, extents: [Extent], days: Schedule) -> Bool {
  extents.size == project.features.size
    and schedule.is_sound(project.tasks, scope.needed_tasks(project, extents), days)
    and waits.are_obeyed(project, extents, days.spans)
    and waits.are_added_to(project, extents, days.tasks)
    and schedule.follows_its_order(days)
}

// It was placed from the project's tasks, perhaps with further waits.
pub spec fn is_placed_from(project: Project, days: Schedule) -> Bool {
  schedule.has_no_more_waits(project.tasks, days.tasks) and schedule.follows_its_order(days)
}

// `extents` bring in no task, and no wait, that the schedule `before` didn't have.
pub spec fn asks_no_more(project: Project, extents: [Extent], before: Schedule) -> Bool {
  every at, is_needed in scope.needed_tasks(project, extents) {
    (before.spans[at] is not none or not is_needed) and every first: Size {
      if waits.is_added(project, extents, first, at) { before.tasks[at].after.has(first) }
    }
  }
}

// The best schedule that a fresh search finds. It depends only on what's left of the features.
pub fn schedule_for(project: Project, extents: [Extent]) -> Schedule {
  claim is_schedule_of(project, extents, result)

  needed = scope.needed_tasks(project, extents)
  tasks = waits.tasks_at(project, extents)
  any_order = waits.fit_order(project, extents, tasks, search.listed_order(project.tasks, needed))
  found = search.best_order(tasks, project.people.size, needed, any_order)
  placed = schedule.place(tasks, project.people.size, needed, found.order)
  searched = Schedule { ..placed, lower_bound: found.lower_bound }
  proof suits_the_project(project, extents, tasks, searched)
  searched
}

// A search that runs out of steps may do worse with fewer tasks than it did with more. So unless
// `extents` bring in new work, the order of the schedule `before` is tried too.
pub fn reschedule(project: Project, before: Schedule, extents: [Extent]) -> Schedule {
  proved require is_placed_from(project, before)
  claim is_schedule_of(project, extents, result)
  claim result.length <= schedule_for(project, extents).length
  claim if asks_no_more(project, extents, before) { result.length <= before.length }

  searched = schedule_for(project, extents)
  needed = scope.needed_tasks(project, extents)
  for at, is_needed in needed {
    if is_needed and before.spans[at] is none { return searched }
  }

  tasks = waits.tasks_at(project, extents)
  order = waits.fit_order(project, extents, tasks, before.order)
  placed = schedule.place(tasks, project.people.size, needed, order)
  thinned = Schedule { ..placed, lower_bound: searched.lower_bound }
  proof suits_the_project(project, extents, tasks, thinned)
  prove if asks_no_more(project, extents, before) { thinned.length <= before.length } by {
    prove schedule.has_no_more_waits(tasks, before.tasks)
    prove schedule.is_workable(tasks, needed, before.order)
    schedule.less_work_takes_no_longer(thinned, before)
  }

  if thinned.length < searched.length { thinned } else { searched }
}

// A schedule of the tasks with their added waits keeps both those and the listed ones.
proof fn suits_the_project(project: Project, extents: [Extent], tasks: [Task], days: Schedule) {
  require extents.size == project.features.size, waits.are_added_to(project, extents, tasks)
  require schedule.is_sound(tasks, scope.needed_tasks(project, extents), days)
  require days.tasks == tasks, schedule.follows_its_order(days)
  claim is_schedule_of(project, extents, days)

  needed = scope.needed_tasks(project, extents)
  schedule.is_sound_with_fewer_waits(project.tasks, tasks, needed, days)
  waits.both_ends_are_needed(project, extents, needed)
}

pub proof fn dropping_asks_no_more(
  project: Project,
  was: [Extent],
  before: Schedule,
  extents: [Extent],
) {
  require is_schedule_of(project, was, before), extents.size == was.size
  require every at in 0..was.size { extents[at] == was[at] or extents[at] is :dropped }
  claim asks_no_more(project, extents, before)

  prove every at, is_needed in scope.needed_tasks(project, extents) {
    scope.needed_tasks(project, was)[at] or not is_needed
  }
}
