// Changes to what's listed. The decisions that were made so far are carried over.
import time { Date }
import ./deciding { Decision }
import ./listing { Absence, Feature, Listing, Task }
import ./plan { Plan }
import ./project { Mistake, Project }

// A position is one in the listing. Without one, the task, feature or absence is new.
pub type Change =
  | put_task(Size?, Task)
  | remove_task(Size)
  | put_feature(Size?, Feature)
  | remove_feature(Size)
  | put_absence(Size?, Absence)
  | remove_absence(Size)
  | set_dates(start: Date, deadline: Date)

pub data Refusal { message: Text }

pub fn apply(current: Plan, change: Change) -> Plan {
  // Only a change to a feature that's already listed can touch a decision.
  claim if succeeds and change is not :put_feature(some(_), _) | :remove_feature(_) {
    result.decisions() == current.decisions()
  }

  var listed = copy current.project.listing, decisions = current.decisions()
  match change {
    :put_task(none, task) => listed.tasks.push(task)
    :put_task(some(at), task) => replace_task(edit listed, at, task)
    :remove_task(at) => _ = listed.tasks.remove(at)
    :put_feature(none, feature) => listed.features.push(feature)
    :put_feature(some(at), feature) => {
      carry_over(edit decisions, listed.features[at].name, feature)
      listed.features[at] = feature
    }
    :remove_feature(at) => {
      removed = listed.features.remove(at)
      decisions.retain(decision => {
        not (decision is :choose(name, _) | :put_back(name) and name == removed.name)
      })
    }
    :put_absence(none, absence) => listed.away.push(absence)
    :put_absence(some(at), absence) => listed.away[at] = absence
    :remove_absence(at) => _ = listed.away.remove(at)
    :set_dates(start, deadline) => (listed.start, listed.deadline) = (start, deadline)
  }

  checked = Project.new(listed) catch mistake { fail Refusal { message: explain(mistake, change) } }
  Plan.new(checked, decisions) catch _ { panic("only decisions that can be made are carried over") }
}

fn explain(mistake: Mistake, change: Change) -> Text {
  if change is :remove_task(_) and mistake is :unknown_task(user, task) {
    return "\"{task}\" can't be removed while \"{user}\" needs it."
  }

  mistake.message()
}

// Whatever referred to the task follows it to its new name.
fn replace_task(edit listed: Listing, at: Size, task: Task) {
  old_name = replace(edit listed.tasks[at], task).name
  for edit other in listed.tasks { rename(edit other.after, old_name, task.name) }
  for edit feature in listed.features {
    rename(edit feature.tasks, old_name, task.name)
    if edit feature.simpler is some(simpler) { rename(edit simpler.tasks, old_name, task.name) }
  }
}

fn rename(edit names: List<Text>, from: Str, to: Str) {
  for edit name in names {
    if name == from { name = to }
  }
}

fn carry_over(edit decisions: List<Decision>, old_name: Str, feature: Feature) {
  if feature.simpler is none {
    decisions.retain(decision => decision != :choose(old_name, :simplify))
  }

  // A put-back that has lost its only cut still says that the feature is to be kept.
  var is_cut = false
  for edit decision in decisions {
    if decision is :choose(name, choice) and name == old_name {
      if choice is not :keep { is_cut = true }
      decision = :choose(feature.name, choice)
    } else if decision == :put_back(old_name) {
      decision = if is_cut { :put_back(feature.name) } else { :choose(feature.name, :keep) }
      is_cut = false
    }
  }
}
