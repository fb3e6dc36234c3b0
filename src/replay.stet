// Proves that a plan depends on nothing but its project and its decisions. None of this is run.
part of plan

spec fn is_replay(project: Project, history: [Step], stages: [Stage]) -> Bool {
  stages.size == history.size + 1
    and is_uncut(project, stages[0])
    and every at in 0..history.size { is_next(project, stages[at], history[at], stages[at + 1]) }
}

spec fn is_uncut(project: Project, stage: Stage) -> Bool {
  stage.extents.size == project.features.size
    and stage.is_settled.size == project.features.size
    and (every at in 0..stage.extents.size {
      stage.extents[at] is :full and not stage.is_settled[at]
    })
    and stage.schedule == schedule_for(project, stage.extents)
}

// What a step does to each feature, and to the schedule.
spec fn is_next(project: Project, before: Stage, step: Step, after: Stage) -> Bool {
  count = project.features.size
  before.extents.size == count
    and before.is_settled.size == count
    and after.extents.size == count
    and after.is_settled.size == count
    and (every at in 0..count {
      (after.extents[at], after.is_settled[at]) == feature_after(
        project.features[at].full.name,
        before.extents[at],
        before.is_settled[at],
        step,
      )
    })
    and step.saving == before.schedule.length - after.schedule.length
    and is_placed_from(project, before.schedule)
    and after.schedule
      == if is_cut(step) {
        reschedule(project, before.schedule, after.extents)
      } else {
        before.schedule
      }
}

// What's left of a feature after a step, and whether it's settled.
spec fn feature_after(name: Text, extent: Extent, is_settled: Bool, step: Step) -> (Extent, Bool) {
  match step.decision {
    :choose(other, _) | :put_back(other) if other != name => (extent, is_settled)
    :choose(_, _) if step.is_put_back => (extent, true)
    :choose(_, :keep) | :put_back(_) => (extent, true)
    :choose(_, :drop) => (:dropped, true)
    :choose(_, :simplify) => (:simpler, true)
    :reconsider => (extent, extent is :dropped)
  }
}

// What's left of each feature is just what the decisions say, as they were made.
pub proof fn extents_are_what_stands(plan: Plan) {
  claim are_left(plan.project, decisions_in(plan.history), plan.history.size, plan.extents)

  prove every name: Text {
    every choice: Choice {
      if choice is not :keep {
        has_cut(plan.history, plan.history.size, name, choice)
          == stands(decisions_in(plan.history), plan.history.size, name, choice)
      }
    }
  }
}

// Only a put-back changes which of the earlier steps are marked.
proof fn marks_stay(history: [Step], step: Step) {
  require are_marked(history, decisions_in(history))
  require step.decision is not :put_back(_), not step.is_put_back
  claim are_marked(history + [step], decisions_in(history + [step]))
}

pub spec fn is_same_plan(one: Plan, other: Plan) -> Bool {
  one.project == other.project
    and one.extents == other.extents
    and one.is_settled == other.is_settled
    and one.schedule == other.schedule
    and one.uncut_length == other.uncut_length
    and one.history == other.history
}

spec fn count_alike(one: Step, other: Step) -> Bool {
  one.decision == other.decision and one.is_put_back == other.is_put_back
}

// However two plans were arrived at, they're the same if their projects and decisions are.
pub proof fn same_decisions_same_plan(one: Plan, other: Plan) {
  require one.project == other.project, one.decisions() == other.decisions()
  claim is_same_plan(one, other)

  prove every at in 0..one.history.size { count_alike(one.history[at], other.history[at]) }
  prove every at in 0..=one.history.size { one.stages[at] == other.stages[at] } by {
    same_stage(one.project, one.history, one.stages, other.history, other.stages, at)
  }
}

proof fn same_stage(
  project: Project,
  history: [Step],
  stages: [Stage],
  other_history: [Step],
  other_stages: [Stage],
  at: Int,
) {
  require is_replay(project, history, stages), is_replay(project, other_history, other_stages)
  require 0 <= at <= history.size, history.size == other_history.size
  require every turn in 0..history.size { count_alike(history[turn], other_history[turn]) }
  decreases at
  claim stages[at] == other_stages[at]

  if at > 0 {
    same_stage(project, history, stages, other_history, other_stages, at - 1)
    prove is_next(project, stages[at - 1], history[at - 1], stages[at])
    prove is_next(project, stages[at - 1], other_history[at - 1], other_stages[at])
  }
}

// A plan's own decisions are never refused, and making them again gives that plan.
pub proof fn reopening_gives_the_same_plan(plan: Plan) {
  claim are_possible(plan.project, plan.decisions())
  claim if Plan.new(plan.project, plan.decisions()) returns again { is_same_plan(again, plan) }

  if Plan.new(plan.project, plan.decisions()) returns again {
    same_decisions_same_plan(again, plan)
  }
}

// `after` is `before` with one more decision. Each kind of decision claims this.
pub spec fn is_one_decision_on(before: Plan, after: Plan) -> Bool {
  after.project == before.project
    and after.history.size == before.history.size + 1
    and decisions_in(before.history).is_prefix_of(decisions_in(after.history))
}

pub proof fn undo_gives_back_the_plan(before: Plan, after: Plan) {
  require is_one_decision_on(before, after)
  claim if after.undone() returns undone {
    undone is some(earlier) and is_same_plan(earlier, before)
  }

  if after.undone() returns some(earlier) { same_decisions_same_plan(earlier, before) }
}
