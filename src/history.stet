// A plan's decisions, and what putting a feature back does to them.
//
// A feature that's put back keeps its cuts in the history, since undo has to make them again, and
// the Cut page still lists them. But each is marked, and counts as keeping the feature, as the
// put-back itself does. So the schedule and the other savings are as if it had never been cut.
part of plan

// `decision` is as it was made, and `is_put_back` marks a cut that a later one took back. `saving`
// is the working days by which it brings the finish forward.
pub data Step { decision: Decision, is_put_back: Bool = false, saving: Int }

// A step that dropped or simplified a feature, and hasn't been put back.
pub data Cut { feature: Text, choice: Choice, saving: Int }

// How things stand after some of the decisions. A Plan has these fields as they are after the last.
data Stage { extents: List<Extent>, is_settled: List<Bool>, schedule: Schedule }

spec fn decisions_in(history: [Step]) -> [Decision] { history.map(step => step.decision) }

spec fn is_cut(step: Step) -> Bool {
  step.decision is :choose(_, choice) and choice is not :keep and not step.is_put_back
}

// The steps are the first of these decisions, and are marked just if they're cuts of a feature that
// a later one puts back.
spec fn are_marked(history: [Step], decisions: [Decision]) -> Bool {
  history.size <= decisions.size and every at, step in history {
    step.decision == decisions[at]
      and step.is_put_back
        == (step.decision is :choose(name, choice)
          and choice is not :keep
          and any later in at..decisions.size { decisions[later] == :put_back(name) })
  }
}

// Whether one of the first `count` steps was this cut, and hasn't been put back.
spec fn has_cut(history: [Step], count: Int, feature: Text, choice: Choice) -> Bool {
  any at in 0..min(count, history.size) {
    history[at].decision == :choose(feature, choice) and not history[at].is_put_back
  }
}

// `extents` are what the history's cuts leave of the features.
spec fn follow_the_cuts(project: Project, history: [Step], extents: [Extent]) -> Bool {
  extents.size == project.features.size and every at, feature in project.features {
    (extents[at] is :dropped) == has_cut(history, history.size, feature.full.name, :drop)
      and (extents[at] is :simpler)
        == (has_cut(history, history.size, feature.full.name, :simplify)
          and extents[at] is not :dropped)
  }
}

// Makes these decisions in turn, and works out afresh what each one saves.
pub fn Plan.new(take project: Project, decisions: [Decision]) -> Plan {
  claim succeeds == are_possible(project, decisions)
  claim if succeeds {
    result.project == project and result.decisions() == decisions
  }

  deciding.check_decisions(project, decisions)
  var stage = Stage.uncut(project), history = List<Step>()
  uncut_length = stage.schedule.length
  var stages: ProofOnly<List<Stage>> = proof_only([stage])
  for at, decision in decisions {
    invariant history.size == at and are_marked(history, decisions)
    invariant is_sound(project, stage) and follow_the_cuts(project, history, stage.extents)
    invariant is_replay(project, history, stages) and stages[at] == stage

    is_put_back = decision is :choose(name, choice)
      and choice is not :keep
      and decisions[at..].has(:put_back(name))
    history.push(stage.make(project, decision, is_put_back))
    stages = proof_only(stages + [stage])
  }

  prove decisions_in(history) == decisions
  Stage { extents, is_settled, schedule } = take stage
  Plan { project, extents, is_settled, schedule, uncut_length, history, stages }
}

// What a Plan claims of its own stage.
spec fn is_sound(project: Project, stage: Stage) -> Bool {
  stage.is_settled.size == stage.extents.size
    and is_schedule_of(project, stage.extents, stage.schedule)
    and stage.schedule.length <= schedule_for(project, stage.extents).length
    and every at, extent in stage.extents {
      if extent is :simpler { project.features[at].simpler is not none }
    }
}

fn Stage.uncut(project: Project) -> Stage {
  claim is_uncut(project, result) and is_sound(project, result)

  extents = List.filled(project.features.size, Extent.full)
  is_settled = List.filled(extents.size, false)
  Stage { schedule: schedule_for(project, extents), extents, is_settled }
}

spec fn names_a_feature(project: Project, decision: Decision) -> Bool {
  if decision is :choose(name, _) | :put_back(name) {
    any feature in project.features { feature.full.name == name }
  }
}

// Makes one decision, and returns its step.
fn Stage.make(edit self, project: Project, decision: Decision, is_put_back: Bool) -> Step {
  proved require is_sound(project, self)
  claim succeeds == names_a_feature(project, decision)
  claim if succeeds {
    result.decision == decision and result.is_put_back == is_put_back
  }

  claim if succeeds {
    is_next(project, old self, result, self) and is_sound(project, self)
  }

  length = @schedule.length
  match decision {
    :choose(name, choice) =>
      @choose(project, position_of(project, name), if is_put_back { :keep } else { choice })
    :put_back(name) => @choose(project, position_of(project, name), :keep)
    :reconsider => @is_settled = @extents.map(extent => extent is :dropped)
  }

  Step { decision, is_put_back, saving: length - @schedule.length }
}

fn Stage.choose(edit self, project: Project, feature: Size, choice: Choice) {
  proved require is_placed_from(project, @schedule)
  require deciding.is_allowed(project.features[feature], @extents[feature], choice)

  @is_settled[feature] = true
  if choice is :keep { return }
  @extents[feature] = deciding.extent_after(@extents[feature], choice)
  @schedule = reschedule(project, @schedule, @extents)
}

// The plan with a dropped or simpler feature in full again, whether or not it then fits.
pub fn Plan.with_put_back(self, feature: Size) -> Plan {
  require feature < @extents.size, @extents[feature] is not :full
  claim result.project == @project and is_one_decision_on(self, result)
  claim result.decisions() == @decisions() + [:put_back(@project.features[feature].full.name)]
  claim result.extents[feature] is :full and result.is_settled[feature]

  // Every other feature is left as it was.
  claim every other in 0..@extents.size {
    other == feature or result.extents[other] == @extents[other]
  }

  decisions = @decisions() + [Decision.put_back(@project.features[feature].full.name)]
  spec made = decisions_in(@history)
  proof extents_are_what_stands(self)
  proof deciding.later_ones_change_nothing(@project, made, decisions)
  proof deciding.stands_after_one_more(decisions, made.size)

  // So the panic below is never reached.
  prove are_possible(@project, decisions)
  after = Plan.new(@project, decisions) catch _ { panic("a feature that's cut can be put back") }
  proof extents_are_what_stands(after)
  spec last = made.size
  prove after.history[last].decision == :put_back(@project.features[feature].full.name)
  prove is_next(@project, after.stages[last], after.history[last], after.stages[last + 1])
  prove every other in 0..@extents.size {
    other == feature or after.extents[other] == @extents[other]
  } by {
    spec name = @project.features[other].full.name
    if other != feature {
      prove name != @project.features[feature].full.name
      prove stands(decisions, last + 1, name, :drop) == stands(made, last, name, :drop)

      // The same goes for the other kind of cut.
      prove stands(decisions, last + 1, name, :simplify) == stands(made, last, name, :simplify)
    }
  }

  after
}

// The plan without its last decision, or none if it has no decisions.
pub fn Plan.undone(self) -> Plan? {
  claim (result is none) == @history.is_empty()
  claim if result is some(earlier) {
    earlier.project == @project and earlier.decisions() == @decisions()[..@history.size - 1]
  }

  var decisions = @decisions()
  _ = try decisions.pop()

  // So the panic below is never reached.
  prove are_possible(@project, decisions) by {
    deciding.later_ones_change_nothing(@project, decisions, decisions_in(@history))
  }

  Plan.new(@project, decisions) catch _ { panic("these decisions have been made before") }
}

pub fn Plan.decisions(self) -> List<Decision> {
  claim result == decisions_in(@history)

  @history.map(step => step.decision)
}

pub fn Plan.cuts(self) -> List<Cut> {
  // These are the history's cuts, in its order.
  claim result.map(cut => Step { decision: :choose(cut.feature, cut.choice), saving: cut.saving })
    == @history.filter(step => is_cut(step))

  claim every cut in result { cut.choice is not :keep }

  // No feature is missing or simpler without being listed, and none that's listed is whole.
  claim every at, feature in @project.features {
    (@extents[at] is :dropped)
      == any cut in result { cut.feature == feature.full.name and cut.choice is :drop }
  }

  claim every at, feature in @project.features {
    (@extents[at] is not :full) == any cut in result { cut.feature == feature.full.name }
  }

  claim result.sum(cut => cut.saving) == @uncut_length - @schedule.length

  var cuts = List<Cut>()
  for at, step in @history {
    invariant cuts.map(cut => Step {
      decision: :choose(cut.feature, cut.choice),
      saving: cut.saving,
    }) == @history[..at].filter(each => is_cut(each))

    invariant cuts.sum(cut => cut.saving) == @history[..at].sum(each => each.saving)
    invariant every cut in cuts {
      cut.choice is not :keep and has_cut(@history, at, cut.feature, cut.choice)
    }

    invariant every seen in 0..at {
      if @history[seen].decision is :choose(name, choice) and is_cut(@history[seen]) {
        any cut in cuts { cut.feature == name and cut.choice == choice }
      }
    }

    if step.decision is :choose(feature, choice) and choice is not :keep and not step.is_put_back {
      cuts.push(Cut { feature, choice, saving: step.saving })
    }
  }

  // A feature that's still there, but not in full, is among the cuts as simplified.
  prove every at, feature in @project.features {
    if @extents[at] is :simpler {
      any cut in cuts { cut.feature == feature.full.name }
    }
  }

  cuts
}
