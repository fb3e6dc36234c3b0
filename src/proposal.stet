// What an edit would make of the plan, and what the user has to be asked before it does.
import ./editing { Change }
import ./listing { Listing }
import ./plan { Plan }
import ./scope

pub data Proposal { next: Plan, question: EditQuestion? }

// One question says all that applies. `blanked` is the name of a simpler version that would go.
pub data EditQuestion { blanked: Text?, moved: MovedWork }

// Fails if the change is refused, so a refused one gets no question.
pub fn Proposal.new(current: Plan, change: Change) -> Proposal {
  next = editing.apply(current, change)
  blanked = blanked_version(current.project.listing, change)
  moved = moved_work(current, change, next)
  if blanked is none and moved.is_empty() { return Proposal { next, question: none } }
  Proposal { next, question: EditQuestion { blanked, moved } }
}

// A feature's dialog leaves out the simpler version if its name has been blanked.
fn blanked_version(listed: Listing, change: Change) -> Text? {
  :put_feature(some(at), feature) = change else return none
  if feature.simpler is not none { return none }
  listed.features[at].simpler?.name
}

// Tasks that an edit affects, by name and as they're listed. `leaving` is work for the whole
// project that leaves the plan, and `joining` is features' work that becomes work for the whole
// project.
pub data MovedWork { leaving: List<Text> = [], joining: List<Text> = [] }

pub fn MovedWork.is_empty(self) -> Bool { @leaving.is_empty() and @joining.is_empty() }

// A feature's work is still a feature's, and work for the whole project is still in the plan,
// unless it's among the `ticked`. `was` and `now` are one task's positions in the two plans.
spec fn has_not_moved(before: Plan, was: Int, after: Plan, now: Int, ticked: [Text]) -> Bool {
  if scope.is_feature_work(before.project, was) {
    scope.is_feature_work(after.project, now)
  } else {
    after.schedule.spans[now] is not none or ticked.has(before.project.tasks[was].name)
  }
}

// That's so of every task, going by its place in the listing, since its name may have changed.
pub spec fn moves_no_work(before: Plan, after: Plan, ticked: [Text]) -> Bool {
  every was, origin in before.project.origins {
    every now, listed in after.project.origins {
      if listed == origin { has_not_moved(before, was, after, now, ticked) }
    }
  }
}

// `after` is what the change makes of `before`. Only a task's or a feature's dialog moves work
// without saying so, and a task that's ticked in a feature's is meant to go with that feature.
fn moved_work(before: Plan, change: Change, after: Plan) -> MovedWork {
  claim if result.is_empty() and change is :put_task(_, _) { moves_no_work(before, after, []) }
  claim if result.is_empty() and change is :put_feature(_, feature) {
    moves_no_work(before, after, feature.tasks + (feature.simpler?.tasks else []))
  }

  ticked: List<Text> = match change {
    :put_task(_, _) => []
    :put_feature(_, feature) => feature.tasks + (feature.simpler?.tasks else [])
    else => return MovedWork {}
  }

  was_feature_work = scope.feature_work(before.project)
  is_feature_work = scope.feature_work(after.project)
  positions = after.project.as_listed()
  var moved = MovedWork {}
  for listed, was in before.project.as_listed() {
    invariant if moved.is_empty() {
      every seen, origin in before.project.origins {
        if origin < listed {
          has_not_moved(before, seen, after, positions[origin], ticked)
        }
      }
    }

    (name, now) = (before.project.tasks[was].name, positions[listed])
    if was_feature_work[was] {
      if not is_feature_work[now] { moved.joining.push(name) }
    } else if after.schedule.spans[now] is none and not ticked.has(name) {
      moved.leaving.push(name)
    }
  }

  moved
}
