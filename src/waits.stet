// The waits that aren't listed. Work for the whole project that comes after a task which a simpler
// version replaces also waits for that version's tasks, while it's in the plan.
import ./project { Feature, Project, Task, leads_to }
import ./schedule { Span, is_workable }
import ./scope { Extent }

// The full version lists this task, and the simpler one lists neither it nor any that comes after
// it.
spec fn replaces(tasks: [Task], feature: Feature, task: Int) -> Bool {
  feature.full.tasks.has(task)
    and feature.simpler is some(simpler)
    and not any kept in simpler.tasks { leads_to(tasks, task, kept) }
}

spec fn follows_replaced(tasks: [Task], feature: Feature, task: Int) -> Bool {
  any replaced in 0..tasks.size {
    replaces(tasks, feature, replaced) and leads_to(tasks, replaced, task)
  }
}

// This feature's simpler version is in the plan, lists `first`, and replaces something that comes
// before `task`.
spec fn holds_up(tasks: [Task], feature: Feature, extent: Extent, first: Int, task: Int) -> Bool {
  extent is :simpler
    and feature.simpler is some(simpler)
    and simpler.tasks.has(first)
    and follows_replaced(tasks, feature, task)
}

spec fn is_added(project: Project, extents: [Extent], first: Int, task: Int) -> Bool {
  not scope.is_feature_work(project, task) and any at in 0..project.features.size {
    holds_up(project.tasks, project.features[at], extents[at], first, task)
  }
}

// Work for the whole project never starts before a remaining simpler version is done, if it comes
// after a task which that version replaced.
pub spec fn are_kept(project: Project, extents: [Extent], spans: [Span?]) -> Bool {
  every task in 0..project.tasks.size {
    every first in 0..project.tasks.size {
      if is_added(project, extents, first, task) {
        spans[first] is some(done) and spans[task] is some(span) and done.end <= span.start
      }
    }
  }
}

// Returns the project's tasks with those waits added, so they may no longer be sorted.
pub fn tasks_at(project: Project, extents: [Extent]) -> List<Task> {
  require extents.size == project.features.size
  claim schedule.has_no_more_waits(project.tasks, result)
  claim every task in 0..result.size {
    every first: Size {
      result[task].after.has(first)
        == (project.tasks[task].after.has(first) or is_added(project, extents, first, task))
    }
  }

  var tasks = copy project.tasks
  is_cuttable = scope.feature_work(project)
  for at, feature in project.features {
    if extents[at] is not :simpler { continue }
    simpler = feature.simpler else continue
    follows = after_replaced(project.tasks, feature)
    for task in 0..tasks.size {
      if follows[task] and not is_cuttable[task] { tasks[task].after.extend(simpler.tasks) }
    }
  }

  tasks
}

// Flags the tasks that a feature's simpler version replaces, and all that come after those.
fn after_replaced(tasks: [Task], feature: Feature) -> List<Bool> {
  claim result.size == tasks.size
  claim every task in 0..tasks.size { result[task] == follows_replaced(tasks, feature, task) }

  var flags = List.filled(tasks.size, false)
  simpler = feature.simpler else return flags
  var is_listed = List.filled(tasks.size, false)
  scope.mark(edit is_listed, simpler.tasks)
  is_kept = scope.with_earlier_tasks(tasks, is_listed)
  scope.mark(edit flags, feature.full.tasks)
  for at, task in tasks {
    flags[at] = (flags[at] and not is_kept[at]) or task.after.any(first => flags[first])
  }

  flags
}

// Takes an order that suits the listing, and makes it suit `tasks`, which are from `tasks_at`. If
// it doesn't already, the work for the whole project is moved to the end, since no feature's work
// waits for that.
pub fn fit_order(project: Project, extents: [Extent], tasks: [Task], order: [Size]) -> List<Size> {
  proved require extents.size == project.features.size and tasks == tasks_at(project, extents)
  proved require is_workable(project.tasks, scope.needed_tasks(project, extents), order)
  claim is_workable(tasks, scope.needed_tasks(project, extents), result)
  claim if is_workable(tasks, scope.needed_tasks(project, extents), order) { result == order }

  if schedule.keeps_the_waits(tasks, order) { return order }

  is_cuttable = scope.feature_work(project)
  order.filter(at => is_cuttable[at]) + order.filter(at => not is_cuttable[at])
}
