// The waits that aren't listed. Work for the whole project that comes after a task which a simpler
// version replaces also waits for that version's tasks, while it's in the plan.
import ./project { Feature, Project, Task, leads_to }
import ./schedule { Span, is_workable }
import ./scope { Extent }

// The full version lists this task, and the simpler one lists neither it nor any that comes after
// it.
spec fn replaces(tasks: [Task], feature: Feature, task: Int) -> Bool {
  feature.full.tasks.has(task)
    and feature.simpler is some(simpler)
    and not any listed in simpler.tasks { leads_to(tasks, task, listed) }
}

spec fn follows_replaced(tasks: [Task], feature: Feature, task: Int) -> Bool {
  any replaced in 0..tasks.size {
    replaces(tasks, feature, replaced) and leads_to(tasks, replaced, task)
  }
}

// This feature's simpler version is in the plan, lists `first`, and replaces something that comes
// before `task`.
spec fn holds_up(tasks: [Task], feature: Feature, extent: Extent, first: Int, task: Int) -> Bool {
  extent is :simpler
    and feature.simpler is some(simpler)
    and simpler.tasks.has(first)
    and follows_replaced(tasks, feature, task)
}

pub spec fn is_added(project: Project, extents: [Extent], first: Int, task: Int) -> Bool {
  not scope.is_feature_work(project, task) and any at in 0..project.features.size {
    holds_up(project.tasks, project.features[at], extents[at], first, task)
  }
}

// Work for the whole project never starts before a remaining simpler version is done, if it comes
// after a task which that version replaced.
pub spec fn are_obeyed(project: Project, extents: [Extent], spans: [Span?]) -> Bool {
  every task in 0..project.tasks.size {
    every first in 0..project.tasks.size {
      if is_added(project, extents, first, task) {
        spans[first] is some(done) and spans[task] is some(span) and done.end <= span.start
      }
    }
  }
}

// These are the project's tasks, with just those waits added.
pub spec fn are_added_to(project: Project, extents: [Extent], tasks: [Task]) -> Bool {
  schedule.has_no_more_waits(project.tasks, tasks) and every task in 0..tasks.size {
    every first: Size {
      tasks[task].after.has(first)
        == (project.tasks[task].after.has(first) or is_added(project, extents, first, task))
    }
  }
}

// With their waits added, the tasks may no longer be sorted.
pub fn tasks_at(project: Project, extents: [Extent]) -> List<Task> {
  require extents.size == project.features.size
  claim are_added_to(project, extents, result)

  var tasks = copy project.tasks
  is_feature_work = scope.feature_work(project)
  for at, feature in project.features {
    invariant schedule.has_no_more_waits(project.tasks, tasks) and every task in 0..tasks.size {
      every first: Size {
        tasks[task].after.has(first)
          == (project.tasks[task].after.has(first)
            or (not is_feature_work[task] and any seen in 0..at {
              holds_up(project.tasks, project.features[seen], extents[seen], first, task)
            }))
      }
    }

    if extents[at] is not :simpler { continue }
    simpler = feature.simpler else continue
    follows = after_replaced(project.tasks, feature)
    add_waits(
      edit tasks,
      List.filled_by(tasks.size, task => follows[task] and not is_feature_work[task]),
      simpler.tasks,
    )
  }

  tasks
}

fn add_waits(edit tasks: [Task], is_held: [Bool], waits: [Size]) {
  require is_held.size == tasks.size
  claim tasks.size == (old tasks).size and every at, task in tasks {
    task.people == (old tasks)[at].people
      and task.days == (old tasks)[at].days
      and task.off == (old tasks)[at].off
      and task.after
        == if is_held[at] { (old tasks)[at].after + waits } else { (old tasks)[at].after }
  }

  for at, edit task in tasks {
    if is_held[at] { task.after.extend(waits) }
  }
}

// Flags the tasks that a feature's simpler version replaces, and all that come after those.
fn after_replaced(tasks: [Task], feature: Feature) -> List<Bool> {
  claim result.size == tasks.size
  claim every task in 0..tasks.size { result[task] == follows_replaced(tasks, feature, task) }

  var flags = List.filled(tasks.size, false)
  simpler = feature.simpler else return flags
  var is_listed = List.filled(tasks.size, false)
  scope.mark(edit is_listed, simpler.tasks)
  simpler_needs = scope.with_earlier_tasks(tasks, is_listed)
  scope.mark(edit flags, feature.full.tasks)
  proof project.chains_end_in_a_wait(tasks, 0)
  for at, task in tasks {
    invariant every other in 0..tasks.size {
      flags[other]
        == if other < at {
          follows_replaced(tasks, feature, other)
        } else {
          feature.full.tasks.has(other)
        }
    }

    prove replaces(tasks, feature, at) == (flags[at] and not simpler_needs[at])
    flags[at] = (flags[at] and not simpler_needs[at]) or task.after.any(first => flags[first])
  }

  flags
}

// What a simpler version lists is a feature's work, and is needed. What waits for it is needed too.
pub proof fn both_ends_are_needed(project: Project, extents: [Extent], needed: [Bool]) {
  require extents.size == project.features.size, needed == scope.needed_tasks(project, extents)
  claim every task in 0..project.tasks.size {
    every first: Size {
      if is_added(project, extents, first, task) {
        first < needed.size
          and needed[first]
          and needed[task]
          and scope.is_feature_work(project, first)
      }
    }
  }
}

// Takes an order that suits the listing, and makes it suit `tasks`, which are from `tasks_at`. If
// it doesn't already, the work for the whole project is moved to the end, since no feature's work
// waits for that.
pub fn fit_order(project: Project, extents: [Extent], tasks: [Task], order: [Size]) -> List<Size> {
  proved require extents.size == project.features.size and are_added_to(project, extents, tasks)
  proved require is_workable(project.tasks, scope.needed_tasks(project, extents), order)
  claim is_workable(tasks, scope.needed_tasks(project, extents), result)
  claim if is_workable(tasks, scope.needed_tasks(project, extents), order) { result == order }

  if schedule.keeps_the_waits(tasks, order) { return order }

  spec needed = scope.needed_tasks(project, extents)
  proof both_ends_are_needed(project, extents, needed)
  is_feature_work = scope.feature_work(project)
  prove every at, task in project.tasks {
    if is_feature_work[at] { task.after.all(first => is_feature_work[first]) }
  }

  with_first(tasks, order, is_feature_work)
}

// The flagged tasks and then the rest, each in the order that they had.
fn with_first(tasks: [Task], order: [Size], goes_first: [Bool]) -> List<Size> {
  proved require goes_first.size == tasks.size and every turn in 0..order.size {
    order[turn] < tasks.size
      and (every earlier in 0..turn { order[earlier] != order[turn] })
      and every first in tasks[order[turn]].after {
        first < tasks.size
          and if goes_first[order[turn]] {
            goes_first[first] and order[..turn].has(first)
          } else {
            order[..turn].has(first) or (goes_first[first] and order.has(first))
          }
      }
  }

  claim schedule.is_in_order(tasks, result) and every at in order { result.has(at) }

  var moved = List<Size>()
  for turn, task in order {
    invariant every at in 0..tasks.size {
      moved.has(at) == (goes_first[at] and order[..turn].has(at))
    }

    if goes_first[task] { moved.push(task) }
  }

  for turn, task in order {
    invariant every at in 0..tasks.size {
      moved.has(at) == ((goes_first[at] and order.has(at)) or order[..turn].has(at))
    }

    if not goes_first[task] { moved.push(task) }
  }

  moved
}
