// A project, what has been decided about its features, and the schedule that follows from that.
part bookings, dates, history, replay, room

import time { Date }
import ./days_off
import ./deciding { Choice, Decision, are_left, are_possible, position_of, stands }
import ./project { Project, Task, Version }
import ./schedule { Schedule, Span }
import ./scheduling { asks_no_more, is_placed_from, is_schedule_of, reschedule, schedule_for }
import ./scope { Extent }
import ./team
import ./workdays

// `extents` and `is_settled` have an item for each feature. One that's settled is out of the queue.
// `history` has a step for each decision.
pub type Plan {
  pub readonly project: Project,
  pub readonly extents: List<Extent>,
  pub readonly is_settled: List<Bool>,
  pub readonly schedule: Schedule,
  pub readonly uncut_length: Size,
  pub readonly history: List<Step>,

  // How things stood at first, and after each step.
  stages: ProofOnly<List<Stage>>,
}
  claim @extents.size == @project.features.size and @is_settled.size == @extents.size
  claim every at, extent in @extents {
    if extent is :simpler { @project.features[at].simpler is not none }
  }
  // The schedule is never out of date, and never longer than what a fresh search finds.
  claim is_schedule_of(@project, @extents, @schedule)
  claim @schedule.length <= schedule_for(@project, @extents).length
  // The cuts account for all of the time that has been saved.
  claim @history.sum(step => step.saving) == @uncut_length - @schedule.length
  claim every step in @history { is_cut(step) or step.saving == 0 }
  // What's left of each feature is just what the history says.
  claim follow_the_cuts(@project, @history, @extents)
  claim are_marked(@history, decisions_in(@history))
  // The decisions name only the project's features, and repeat no cut that still stands.
  claim are_possible(@project, decisions_in(@history))
  // All of it follows from the project and the decisions, as `same_decisions_same_plan` shows.
  claim is_replay(@project, @history, @stages) and @uncut_length == @stages[0].schedule.length
  claim @stages[@history.size]
    == Stage { extents: @extents, is_settled: @is_settled, schedule: @schedule }

// The version of a feature that's to be built, or none if it has been dropped.
pub fn Plan.version(self, feature: Size) -> read Version? {
  claim if @extents[feature] is :full { result == @project.features[feature].full }
  claim if @extents[feature] is :simpler { result == @project.features[feature].simpler }
  claim (result is none) == (@extents[feature] is :dropped)

  scope.version_at(@project.features[feature], @extents[feature])
}

pub fn Plan.allows(self, feature: Size, choice: Choice) -> Bool {
  deciding.is_allowed(@project.features[feature], @extents[feature], choice)
}

// What would be left of each feature after this choice.
pub fn Plan.extents_after(self, feature: Size, choice: Choice) -> List<Extent> {
  claim result.size == @extents.size
  claim if choice is :keep { result == @extents }
  claim if choice is :drop { result[feature] is :dropped }
  claim if choice is :simplify { result[feature] is :simpler }
  claim every other in 0..result.size { other == feature or result[other] == @extents[other] }

  var extents = copy @extents
  extents[feature] = deciding.extent_after(extents[feature], choice)
  extents
}

fn Plan.schedule_after(self, feature: Size, choice: Choice) -> Schedule {
  if choice is :keep { return @schedule }
  reschedule(@project, @schedule, @extents_after(feature, choice))
}

// The working days by which this choice would bring the finish forward. It may be zero, or negative
// if a simpler version turns out to take longer.
pub fn Plan.saving(self, feature: Size, choice: Choice) -> Int {
  // A drop never adds days.
  claim if choice is :drop { result >= 0 }
  claim if choice is :keep { result == 0 }

  prove if choice is :drop {
    asks_no_more(@project, @extents_after(feature, :drop), @schedule)
  } by {
    scheduling.dropping_asks_no_more(@project, @extents, @schedule, @extents_after(feature, :drop))
  }

  @schedule.length - @schedule_after(feature, choice).length
}

pub fn Plan.choose(edit self, feature: Size, choice: Choice) {
  require feature < @extents.size, @allows(feature, choice)
  claim (old @schedule).length - @schedule.length == (old self).saving(feature, choice)
  claim @extents == (old self).extents_after(feature, choice)
  claim identical(@project, old @project)
  claim decisions_in(@history)
    == decisions_in(old @history) + [Decision.choose(@project.features[feature].full.name, choice)]
  claim is_one_decision_on(old self, self)

  proof extents_are_what_stands(self)
  @decide(:choose(@project.features[feature].full.name, choice))
}

pub fn Plan.reconsider(edit self) {
  claim identical(@project, old @project)
  claim decisions_in(@history) == decisions_in(old @history) + [Decision.reconsider]
  claim is_one_decision_on(old self, self)

  @decide(:reconsider)
}

fn Plan.decide(edit self, decision: Decision) {
  proved require decision is not :put_back(_)
  proved require deciding.is_possible(@project, decisions_in(@history) + [decision], @history.size)

  spec made = decisions_in(@history)
  proof deciding.later_ones_change_nothing(@project, made, made + [decision])
  var stage = Stage { extents: @extents, is_settled: @is_settled, schedule: @schedule }

  // So the panic below is never reached.
  prove names_a_feature(@project, decision)
  step = stage.make(@project, decision, is_put_back: false) catch _ { panic("it's possible") }
  proof marks_stay(@history, step)
  @history.push(step)
  @stages = proof_only(@stages + [stage])
  (@extents, @is_settled, @schedule) = (stage.extents, stage.is_settled, stage.schedule)
}
