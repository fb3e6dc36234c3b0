// A project, what has been decided about its features, and the schedule that follows from that.
part bookings, dates, replay, room

import time { Date }
import ./days_off
import ./deciding { Choice, Decision, are_left, are_possible, stands }
import ./project { Project, Task, Version }
import ./schedule { Schedule, Span }
import ./scheduling { asks_no_more, is_placed_from, is_schedule_of, reschedule, schedule_for }
import ./scope { Extent }
import ./team
import ./workdays

// `saving` is the working days by which the decision brought the finish forward.
pub data Step { decision: Decision, saving: Int }

// A step that dropped or simplified a feature.
pub data Cut { feature: Text, choice: Choice, saving: Int }

// Whether one of the first `count` decisions was this choice.
spec fn has_chosen(decisions: [Decision], count: Int, feature: Text, choice: Choice) -> Bool {
  any at in 0..min(count, decisions.size) { decisions[at] == :choose(feature, choice) }
}

// Putting a feature back counts as keeping it, and so does each earlier choice about it.
spec fn counts_as(decisions: [Decision], at: Int) -> Decision {
  match decisions[at] {
    :choose(name, _) if any later in at..decisions.size { decisions[later] == :put_back(name) } =>
      :choose(name, :keep)
    :put_back(name) => :choose(name, :keep)
    else => decisions[at]
  }
}

spec fn decisions_in(history: [Step]) -> [Decision] { history.map(step => step.decision) }

// `extents` and `is_settled` have an item for each feature. One that's settled is out of the queue.
// `made` has the decisions as they were made, and `history` has a step for each, as it counts now.
// So the schedule and the savings are as if a feature that was put back had never been cut.
pub type Plan {
  pub readonly project: Project,
  pub readonly extents: List<Extent>,
  pub readonly is_settled: List<Bool>,
  pub readonly schedule: Schedule,
  pub readonly uncut_length: Size,
  made: List<Decision> = [],
  pub readonly history: List<Step> = [],

  // How things stood at first, and after each step.
  stages: ProofOnly<List<Stage>>,
}
  claim @extents.size == @project.features.size and @is_settled.size == @extents.size
  claim every at, extent in @extents {
    if extent is :simpler { @project.features[at].simpler is not none }
  }
  // The schedule is never out of date, and never longer than what a fresh search finds.
  claim is_schedule_of(@project, @extents, @schedule)
  claim @schedule.length <= schedule_for(@project, @extents).length
  // The cuts account for all of the time that has been saved.
  claim @history.sum(step => step.saving) == @uncut_length - @schedule.length
  claim every step in @history { is_cut(step) or step.saving == 0 }
  // What's left of each feature is just what the history says.
  claim every at, feature in @project.features {
    (@extents[at] is :dropped)
        == has_chosen(decisions_in(@history), @history.size, feature.full.name, :drop)
      and (@extents[at] is :simpler)
        == (has_chosen(decisions_in(@history), @history.size, feature.full.name, :simplify)
          and @extents[at] is not :dropped)
  }
  claim @history.size == @made.size
  claim every at, step in @history { step.decision == counts_as(@made, at) }
  // The decisions name only the project's features, and repeat no cut that still stands.
  claim are_possible(@project, @made)
  // All of it follows from the project and the decisions, as `same_decisions_same_plan` shows.
  claim is_replay(@project, @history, @stages) and @uncut_length == @stages[0].schedule.length
  claim @stages[@history.size]
    == Stage { extents: @extents, is_settled: @is_settled, schedule: @schedule }

spec fn is_cut(step: Step) -> Bool { step.decision is :choose(_, choice) and choice is not :keep }

// Makes these decisions in turn, and works out afresh what each one saves.
pub fn Plan.new(take project: Project, decisions: [Decision]) -> Plan {
  claim succeeds == are_possible(project, decisions)
  claim if succeeds {
    result.project == project and result.decisions() == decisions
  }

  deciding.check_decisions(project, decisions)
  count = project.features.size
  extents = List.filled(count, Extent.full)
  uncut = schedule_for(project, extents)
  is_settled = List.filled(count, false)
  stages: ProofOnly<List<Stage>> = proof_only([Stage { extents, is_settled, schedule: uncut }])
  var plan = Plan {
    project,
    extents,
    is_settled,
    uncut_length: uncut.length,
    schedule: uncut,
    stages,
  }

  for at, decision in decisions {
    invariant plan.project == old project and plan.made.size == at
    invariant every seen in 0..at { plan.made[seen] == counts_as(decisions, seen) }

    match decision {
      :choose(name, choice) => {
        is_put_back = decisions[at..].has(:put_back(name))
        plan.choose(
          deciding.position_of(plan.project, name),
          if is_put_back { :keep } else { choice },
        )
      }
      :put_back(name) => plan.choose(deciding.position_of(plan.project, name), :keep)
      :reconsider => plan.reconsider()
    }
  }

  plan.made = decisions
  plan
}

// The version of a feature that's to be built, or none if it has been dropped.
pub fn Plan.version(self, feature: Size) -> read Version? {
  claim if @extents[feature] is :full { result == @project.features[feature].full }
  claim if @extents[feature] is :simpler { result == @project.features[feature].simpler }
  claim (result is none) == (@extents[feature] is :dropped)

  scope.version_at(@project.features[feature], @extents[feature])
}

pub fn Plan.allows(self, feature: Size, choice: Choice) -> Bool {
  deciding.is_allowed(@project.features[feature], @extents[feature], choice)
}

// What would be left of each feature after this choice.
pub fn Plan.extents_after(self, feature: Size, choice: Choice) -> List<Extent> {
  claim result.size == @extents.size
  claim if choice is :keep { result == @extents }
  claim if choice is :drop { result[feature] is :dropped }
  claim if choice is :simplify { result[feature] is :simpler }
  claim every other in 0..result.size { other == feature or result[other] == @extents[other] }

  var extents = copy @extents
  extents[feature] = deciding.extent_after(extents[feature], choice)
  extents
}

fn Plan.schedule_after(self, feature: Size, choice: Choice) -> Schedule {
  if choice is :keep { return @schedule }
  reschedule(@project, @schedule, @extents_after(feature, choice))
}

// The working days by which this choice would bring the finish forward. It may be zero, or negative
// if a simpler version turns out to take longer.
pub fn Plan.saving(self, feature: Size, choice: Choice) -> Int {
  // A drop never adds days.
  claim if choice is :drop { result >= 0 }
  claim if choice is :keep { result == 0 }

  prove if choice is :drop {
    asks_no_more(@project, @extents_after(feature, :drop), @schedule)
  } by {
    scheduling.dropping_asks_no_more(@project, @extents, @schedule, @extents_after(feature, :drop))
  }

  @schedule.length - @schedule_after(feature, choice).length
}

pub fn Plan.choose(edit self, feature: Size, choice: Choice) {
  require feature < @extents.size, @allows(feature, choice)
  claim (old @schedule).length - @schedule.length == (old self).saving(feature, choice)
  claim @extents == (old self).extents_after(feature, choice)
  claim identical(@project, old @project)
  claim @made == old @made + [Decision.choose(@project.features[feature].full.name, choice)]
  claim is_one_decision_on(old self, self)

  extents = @extents_after(feature, choice)
  recomputed = @schedule_after(feature, choice)
  decision = Decision.choose(@project.features[feature].full.name, choice)
  proof extents_are_what_stands(self)
  proof deciding.later_ones_change_nothing(@project, @made, @made + [decision])
  @made.push(decision)
  @history.push(Step { decision, saving: @schedule.length - recomputed.length })
  @extents = extents
  @schedule = recomputed
  @is_settled[feature] = true
  @stages = proof_only(
    @stages + [Stage { extents: @extents, is_settled: @is_settled, schedule: @schedule }]
  )
}

pub fn Plan.reconsider(edit self) {
  claim identical(@project, old @project)
  claim @made == old @made + [Decision.reconsider]
  claim is_one_decision_on(old self, self)

  proof deciding.later_ones_change_nothing(@project, @made, @made + [Decision.reconsider])
  @is_settled = @extents.map(extent => extent is :dropped)
  @made.push(:reconsider)
  @history.push(Step { decision: :reconsider, saving: 0 })
  @stages = proof_only(
    @stages + [Stage { extents: @extents, is_settled: @is_settled, schedule: @schedule }]
  )
}

// The plan with a dropped or simpler feature in full again, whether or not it then fits.
pub fn Plan.with_put_back(self, feature: Size) -> Plan {
  require feature < @extents.size, @extents[feature] is not :full
  claim result.project == @project and is_one_decision_on(self, result)
  claim result.decisions() == @decisions() + [:put_back(@project.features[feature].full.name)]
  claim result.extents[feature] is :full and result.is_settled[feature]

  // Every other feature is left as it was.
  claim every other in 0..@extents.size {
    other == feature or result.extents[other] == @extents[other]
  }

  decision = Decision.put_back(@project.features[feature].full.name)
  decisions = @made + [decision]
  proof extents_are_what_stands(self)
  proof deciding.later_ones_change_nothing(@project, @made, decisions)
  proof deciding.stands_after_one_more(decisions, @made.size)

  // So the panic below is never reached.
  prove are_possible(@project, decisions)
  after = Plan.new(@project, decisions) catch _ { panic("a feature that's cut can be put back") }
  proof extents_are_what_stands(after)
  spec last = @made.size
  prove after.history[last].decision == :choose(@project.features[feature].full.name, :keep)
  prove is_next(@project, after.stages[last], after.history[last], after.stages[last + 1])
  prove every other in 0..@extents.size {
    other == feature or after.extents[other] == @extents[other]
  } by {
    spec name = @project.features[other].full.name
    if other != feature {
      prove name != @project.features[feature].full.name
      prove stands(decisions, last + 1, name, :drop) == stands(@made, last, name, :drop)

      // The same goes for the other kind of cut.
      prove stands(decisions, last + 1, name, :simplify) == stands(@made, last, name, :simplify)
    }
  }

  after
}

// The plan without its last decision, or none if it has no decisions.
pub fn Plan.undone(self) -> Plan? {
  claim (result is none) == @history.is_empty()
  claim if result is some(earlier) {
    earlier.project == @project and earlier.decisions() == @decisions()[..@history.size - 1]
  }

  var decisions = @decisions()
  _ = try decisions.pop()

  // So the panic below is never reached.
  prove are_possible(@project, decisions) by {
    deciding.later_ones_change_nothing(@project, decisions, @made)
  }

  Plan.new(@project, decisions) catch _ { panic("these decisions have been made before") }
}

pub fn Plan.decisions(self) -> List<Decision> {
  claim result == @made

  @made
}

pub fn Plan.cuts(self) -> List<Cut> {
  // These are the history's cuts, in its order.
  claim result.map(cut => Step { decision: :choose(cut.feature, cut.choice), saving: cut.saving })
    == @history.filter(step => is_cut(step))

  claim every cut in result { cut.choice is not :keep }

  // No feature is missing or simpler without being listed, and none that's listed is whole.
  claim every at, feature in @project.features {
    (@extents[at] is :dropped)
      == any cut in result { cut.feature == feature.full.name and cut.choice is :drop }
  }

  claim every at, feature in @project.features {
    (@extents[at] is not :full) == any cut in result { cut.feature == feature.full.name }
  }

  claim result.sum(cut => cut.saving) == @uncut_length - @schedule.length

  var cuts = List<Cut>()
  for at, step in @history {
    invariant cuts.map(cut => Step {
      decision: :choose(cut.feature, cut.choice),
      saving: cut.saving,
    }) == @history[..at].filter(each => is_cut(each))

    invariant cuts.sum(cut => cut.saving) == @history[..at].sum(each => each.saving)
    invariant every cut in cuts {
      cut.choice is not :keep and has_chosen(decisions_in(@history), at, cut.feature, cut.choice)
    }

    invariant every seen in 0..at {
      if @history[seen].decision is :choose(name, choice) and choice is not :keep {
        any cut in cuts { cut.feature == name and cut.choice == choice }
      }
    }

    if step.decision is :choose(feature, choice) and choice is not :keep {
      cuts.push(Cut { feature, choice, saving: step.saving })
    }
  }

  cuts
}
