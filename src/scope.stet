// Which tasks are still needed, given how much is left of each feature.
import ./project { Feature, Project, Version, leads_to }

pub type Extent = full | simpler | dropped

// The version of a feature that's to be built, if there is one.
pub fn version_at(feature: Feature, extent: Extent) -> read Version? {
  match extent {
    :full => feature.full
    :simpler => if feature.simpler is some(simpler) { simpler } else { none }
    :dropped => none
  }
}

spec fn lists(feature: Feature, extent: Extent, task: Int) -> Bool {
  (extent is :full and feature.full.tasks.has(task))
    or (extent is :simpler and feature.simpler is some(simpler) and simpler.tasks.has(task))
}

spec fn is_listed(project: Project, extents: [Extent], task: Int) -> Bool {
  any at in 0..project.features.size { lists(project.features[at], extents[at], task) }
}

// No feature lists this task and nothing comes after it, so it's work for the whole project.
spec fn stands_alone(project: Project, task: Int) -> Bool {
  project.features.all(
    feature => not lists(feature, :full, task) and not lists(feature, :simpler, task)
  ) and project.tasks.all(other => not other.after.has(task))
}

spec fn is_ever_listed(project: Project, task: Int) -> Bool {
  project.features.any(feature => lists(feature, :full, task) or lists(feature, :simpler, task))
}

// Some version of a feature lists this task, or one that comes after it. Every other task is work
// for the whole project.
spec fn is_feature_work(project: Project, task: Int) -> Bool {
  any listed in 0..project.tasks.size {
    is_ever_listed(project, listed) and leads_to(project.tasks, task, listed)
  }
}

// A remaining version lists this task, or one that comes after it.
spec fn serves_a_feature(project: Project, extents: [Extent], task: Int) -> Bool {
  any listed in 0..project.tasks.size {
    is_listed(project, extents, listed) and leads_to(project.tasks, task, listed)
  }
}

// Returns a flag for each task. `extents` has an item for each feature.
pub fn needed_tasks(project: Project, extents: [Extent]) -> List<Bool> {
  require extents.size == project.features.size
  claim result.size == project.tasks.size
  claim every task in 0..result.size {
    result[task] == (serves_a_feature(project, extents, task) or not is_feature_work(project, task))
  }

  // Someone who has dropped every feature is never left building one.
  claim if extents.all(extent => extent is :dropped) {
    every task in 0..result.size { not (result[task] and is_ever_listed(project, task)) }
  }

  var needed = standalone_tasks(project)
  for at, feature in project.features {
    invariant every task in 0..needed.size {
      needed[task]
        == (stands_alone(project, task)
          or any seen in 0..at { lists(project.features[seen], extents[seen], task) })
    }

    if version_at(feature, extents[at]) is some(version) { mark(edit needed, version.tasks, true) }
  }

  // Going backward, all that could need a task has been seen by the time that it's reached.
  for at, task in reverse project.tasks {
    invariant every other in 0..needed.size {
      needed[other]
        == (is_listed(project, extents, other)
          or stands_alone(project, other)
          or any later in at..needed.size {
            needed[later] and project.tasks[later].after.has(other)
          })
    }

    if needed[at] { mark(edit needed, task.after, true) }
  }

  needed
}

// Returns a flag for each task, which says whether it's work for the whole project.
pub fn standalone_tasks(project: Project) -> List<Bool> {
  claim result.size == project.tasks.size
  claim every task in 0..result.size { result[task] == stands_alone(project, task) }

  var is_standalone = List.filled(project.tasks.size, true)
  for feature in project.features {
    mark(edit is_standalone, feature.full.tasks, false)
    if feature.simpler is some(simpler) { mark(edit is_standalone, simpler.tasks, false) }
  }

  for task in project.tasks { mark(edit is_standalone, task.after, false) }
  is_standalone
}

fn mark(edit flags: [Bool], tasks: [Size], flag: Bool) {
  claim flags.size == (old flags).size
  claim every task in 0..flags.size {
    flags[task] == if tasks.has(task) { flag } else { (old flags)[task] }
  }

  for task in tasks { flags[task] = flag }
}

// Names a remaining feature that lists this task, or else a needed task that comes after it.
pub fn needed_by(project: Project, extents: [Extent], needed: [Bool], task: Size) -> Text? {
  for at, feature in project.features {
    version = version_at(feature, extents[at]) else continue
    if version.tasks.has(task) { return version.name }
  }

  for at, later in project.tasks {
    if needed[at] and later.after.has(task) { return later.name }
  }

  none
}
