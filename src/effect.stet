// Which tasks a choice would drop, add or leave, for the offer on the Cut page.
import ./deciding { Choice }
import ./plan { Plan }
import ./scope

// What a choice would do to the tasks, by name. `still_needed` has the feature's own tasks that
// would stay, each with a feature or a task that needs it.
pub data Effect {
  dropped: List<Text> = [],
  added: List<Text> = [],
  still_needed: List<(Text, Text)> = [],
}

pub fn Effect.of(current: Plan, feature: Size, choice: Choice) -> Effect {
  version = current.version(feature) else panic("a dropped feature has no choices")
  extents = current.extents_after(feature, choice)
  needed = scope.needed_tasks(current.project, extents)
  var effect = Effect {}
  for at, task in current.project.tasks {
    is_scheduled = current.schedule.spans[at] is not none
    if is_scheduled and not needed[at] { effect.dropped.push(task.name) }
    if needed[at] and not is_scheduled { effect.added.push(task.name) }
    if needed[at] and version.tasks.has(at) {
      user = scope.needed_by(current.project, extents, at) else panic("it stays for a feature")
      effect.still_needed.push((task.name, user))
    }
  }

  effect
}
