// Which tasks are still needed, given how much is left of each feature.
import ./project { Feature, Project, Task, Version, leads_to }

pub type Extent = full | simpler | dropped

// The version of a feature that's to be built, if there is one.
pub fn version_at(feature: Feature, extent: Extent) -> read Version? {
  match extent {
    :full => feature.full
    :simpler => if feature.simpler is some(simpler) { simpler } else { none }
    :dropped => none
  }
}

spec fn lists(feature: Feature, extent: Extent, task: Int) -> Bool {
  (extent is :full and feature.full.tasks.has(task))
    or (extent is :simpler and feature.simpler is some(simpler) and simpler.tasks.has(task))
}

spec fn is_listed(project: Project, extents: [Extent], task: Int) -> Bool {
  any at in 0..project.features.size { lists(project.features[at], extents[at], task) }
}

spec fn is_ever_listed(project: Project, task: Int) -> Bool {
  project.features.any(feature => lists(feature, :full, task) or lists(feature, :simpler, task))
}

// Some version of a feature lists this task, or one that comes after it. Every other task is work
// for the whole project.
pub spec fn is_feature_work(project: Project, task: Int) -> Bool {
  any listed in 0..project.tasks.size {
    is_ever_listed(project, listed) and leads_to(project.tasks, task, listed)
  }
}

// A remaining version lists this task, or one that comes after it.
spec fn is_still_wanted(project: Project, extents: [Extent], task: Int) -> Bool {
  any listed in 0..project.tasks.size {
    is_listed(project, extents, listed) and leads_to(project.tasks, task, listed)
  }
}

// Returns a flag for each task. `extents` has an item for each feature.
pub fn needed_tasks(project: Project, extents: [Extent]) -> List<Bool> {
  require extents.size == project.features.size
  claim result.size == project.tasks.size
  claim every task in 0..result.size {
    result[task] == (is_still_wanted(project, extents, task) or not is_feature_work(project, task))
  }

  // Someone who has dropped every feature is never left building one.
  claim if extents.all(extent => extent is :dropped) {
    every task in 0..result.size { not (result[task] and is_ever_listed(project, task)) }
  }

  is_feature_work = feature_work(project)
  is_wanted = still_wanted_tasks(project, extents)
  List.filled_by(project.tasks.size, task => is_wanted[task] or not is_feature_work[task])
}

// Returns a flag for each task, which is false if it's work for the whole project. That goes by the
// listing alone, so a feature's work is still that once the feature is cut.
pub fn feature_work(project: Project) -> List<Bool> {
  claim result.size == project.tasks.size
  claim every task in 0..result.size { result[task] == is_feature_work(project, task) }

  var listed = List.filled(project.tasks.size, false)
  for at, feature in project.features {
    invariant every task in 0..listed.size {
      listed[task] == any seen in 0..at {
        lists(project.features[seen], :full, task) or lists(project.features[seen], :simpler, task)
      }
    }

    mark(edit listed, feature.full.tasks)
    if feature.simpler is some(simpler) { mark(edit listed, simpler.tasks) }
  }

  with_earlier_tasks(project.tasks, listed)
}

// Returns a flag for each task, which says whether a remaining feature needs it. Unlike
// `feature_work`, that changes with the cuts.
fn still_wanted_tasks(project: Project, extents: [Extent]) -> List<Bool> {
  require extents.size == project.features.size
  claim result.size == project.tasks.size
  claim every task in 0..result.size { result[task] == is_still_wanted(project, extents, task) }

  var listed = List.filled(project.tasks.size, false)
  for at, feature in project.features {
    invariant every task in 0..listed.size {
      listed[task] == any seen in 0..at { lists(project.features[seen], extents[seen], task) }
    }

    if version_at(feature, extents[at]) is some(version) { mark(edit listed, version.tasks) }
  }

  with_earlier_tasks(project.tasks, listed)
}

// Flags the chosen tasks and all that come before them, however far back. `tasks` has to be sorted
// as a project's are.
pub fn with_earlier_tasks(tasks: [Task], chosen: [Bool]) -> List<Bool> {
  require chosen.size == tasks.size
  require every at, task in tasks { task.after.all(first => first < at) }
  claim result.size == tasks.size
  claim every task in 0..tasks.size {
    result[task] == any last in 0..tasks.size { chosen[last] and leads_to(tasks, task, last) }
  }

  // Going backward, all that come after a task have been seen by the time that it's reached.
  var flags = copy chosen
  for at, task in reverse tasks {
    invariant every other in 0..tasks.size {
      flags[other]
        == (chosen[other]
          or any later in at..tasks.size { flags[later] and tasks[later].after.has(other) })
    }

    if flags[at] { mark(edit flags, task.after) }
  }

  flags
}

pub fn mark(edit flags: [Bool], tasks: [Size]) {
  claim flags.size == (old flags).size and every task in tasks { task < flags.size }
  claim every task in 0..flags.size { flags[task] == (tasks.has(task) or (old flags)[task]) }

  for task in tasks { flags[task] = true }
}

// Names a remaining feature that lists this task, or else a task of one that comes after it. It's
// none if no feature needs the task.
pub fn needed_by(project: Project, extents: [Extent], task: Size) -> Text? {
  for at, feature in project.features {
    version = version_at(feature, extents[at]) else continue
    if version.tasks.has(task) { return version.name }
  }

  is_wanted = still_wanted_tasks(project, extents)
  for at, later in project.tasks {
    if is_wanted[at] and later.after.has(task) { return later.name }
  }

  none
}
