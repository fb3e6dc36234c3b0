// A project, what has been decided about its features, and the schedule that follows from that.
part replay

import time { Date }
import ./days_off
import ./deciding { Choice, Decision, are_left, are_possible, stands }
import ./project { Project, Task, Version }
import ./schedule { Schedule, Span }
import ./scheduling { asks_no_more, is_placed_from, is_schedule_of, reschedule, schedule_for }
import ./scope { Extent }
import ./team
import ./workdays

// Working out a plan for each cut takes the square of their number in searches, and with more cuts
// than this that can be minutes.
const max_cuts_to_try = 10

// `saving` is the working days by which the decision brought the finish forward.
pub data Step { decision: Decision, saving: Int }

// A step that dropped or simplified a feature.
pub data Cut { feature: Text, choice: Choice, saving: Int }

// Whether a plan has room for a feature that was cut.
pub type Room = enough | too_little | unknown

// Whether one of the first `count` decisions was this choice.
spec fn has_chosen(decisions: [Decision], count: Int, feature: Text, choice: Choice) -> Bool {
  any at in 0..min(count, decisions.size) { decisions[at] == :choose(feature, choice) }
}

// Putting a feature back counts as keeping it, and so does each earlier choice about it.
spec fn counts_as(decisions: [Decision], at: Int) -> Decision {
  match decisions[at] {
    :choose(name, _) if any later in at..decisions.size { decisions[later] == :put_back(name) } =>
      :choose(name, :keep)
    :put_back(name) => :choose(name, :keep)
    else => decisions[at]
  }
}

spec fn decisions_in(history: [Step]) -> [Decision] { history.map(step => step.decision) }

// `extents` and `is_settled` have an item for each feature. One that's settled is out of the queue.
// `made` has the decisions as they were made, and `history` has a step for each, as it counts now.
// So the schedule and the savings are as if a feature that was put back had never been cut.
pub type Plan {
  pub readonly project: Project,
  pub readonly extents: List<Extent>,
  pub readonly is_settled: List<Bool>,
  pub readonly schedule: Schedule,
  pub readonly uncut_length: Size,
  made: List<Decision> = [],
  pub readonly history: List<Step> = [],

  // How things stood at first, and after each step.
  stages: ProofOnly<List<Stage>>,
}
  claim @extents.size == @project.features.size and @is_settled.size == @extents.size
  claim every at, extent in @extents {
    if extent is :simpler { @project.features[at].simpler is not none }
  }
  // The schedule is never out of date, and never longer than what a fresh search finds.
  claim is_schedule_of(@project, @extents, @schedule)
  claim @schedule.length <= schedule_for(@project, @extents).length
  // The cuts account for all of the time that has been saved.
  claim @history.sum(step => step.saving) == @uncut_length - @schedule.length
  claim every step in @history { is_cut(step) or step.saving == 0 }
  // What's left of each feature is just what the history says.
  claim every at, feature in @project.features {
    (@extents[at] is :dropped)
        == has_chosen(decisions_in(@history), @history.size, feature.full.name, :drop)
      and (@extents[at] is :simpler)
        == (has_chosen(decisions_in(@history), @history.size, feature.full.name, :simplify)
          and @extents[at] is not :dropped)
  }
  claim @history.size == @made.size
  claim every at, step in @history { step.decision == counts_as(@made, at) }
  // The decisions name only the project's features, and repeat no cut that still stands.
  claim are_possible(@project, @made)
  // All of it follows from the project and the decisions, as `same_decisions_same_plan` shows.
  claim is_replay(@project, @history, @stages) and @uncut_length == @stages[0].schedule.length
  claim @stages[@history.size]
    == Stage { extents: @extents, is_settled: @is_settled, schedule: @schedule }

spec fn is_cut(step: Step) -> Bool { step.decision is :choose(_, choice) and choice is not :keep }

// Nobody is on two tasks at once, alone or with others, going by the names as they were typed. No
// task shares a day with one for "Everyone".
pub proof fn nobody_named_is_double_booked(plan: Plan, one: Size, other: Size) {
  require one < plan.project.tasks.size, other < plan.project.tasks.size, one != other
  claim if team.names_in(plan.project.listing.tasks[plan.project.origins[one]].person) returns mine
      and team.names_in(
        plan.project.listing.tasks[plan.project.origins[other]].person
      ) returns theirs
      and team.overlap(mine, theirs)
      and plan.schedule.spans[one] is some(a)
      and plan.schedule.spans[other] is some(b) {
    a.end <= b.start or b.end <= a.start
  }

  plan.project.shares_as_named(one, other)
}

// Going by the names and dates as they were typed, a task is worked on a day of its span just when
// none of its people is away, and those days add up to all that it was listed to take.
pub proof fn nobody_works_while_away(plan: Plan, at: Size, day: Size, date: Date) {
  require at < plan.project.tasks.size, workdays.is_date_of_day(plan.project.workdays, day, date)
  claim if plan.schedule.spans[at] is some(span) {
    days_off.is_worked(
      plan.project.tasks[at].off,
      span.start,
      span.end,
      plan.project.listing.tasks[plan.project.origins[at]].days,
    )
  }

  claim if team.names_in(
    plan.project.listing.tasks[plan.project.origins[at]].person
  ) returns names {
    days_off.is_off(plan.project.tasks[at].off, day)
      == workdays.is_away(plan.project.workdays.away, names, time.epoch_day(date))
  }

  project = plan.project
  if team.names_in(project.listing.tasks[project.origins[at]].person) returns names {
    workdays.is_off_when_away(project.workdays, names, project.tasks[at].off, day, date)
  }
}

// Makes these decisions in turn, and works out afresh what each one saves.
pub fn Plan.new(take project: Project, decisions: [Decision]) -> Plan {
  claim succeeds == are_possible(project, decisions)
  claim if succeeds {
    result.project == project and result.decisions() == decisions
  }

  deciding.check_decisions(project, decisions)
  count = project.features.size
  extents = List.filled(count, Extent.full)
  uncut = schedule_for(project, extents)
  is_settled = List.filled(count, false)
  stages: ProofOnly<List<Stage>> = proof_only([Stage { extents, is_settled, schedule: uncut }])
  var plan = Plan {
    project,
    extents,
    is_settled,
    uncut_length: uncut.length,
    schedule: uncut,
    stages,
  }

  for at, decision in decisions {
    invariant plan.project == old project and plan.made.size == at
    invariant every seen in 0..at { plan.made[seen] == counts_as(decisions, seen) }

    match decision {
      :choose(name, choice) => {
        is_put_back = decisions[at..].has(:put_back(name))
        plan.choose(
          deciding.position_of(plan.project, name),
          if is_put_back { :keep } else { choice },
        )
      }
      :put_back(name) => plan.choose(deciding.position_of(plan.project, name), :keep)
      :reconsider => plan.reconsider()
    }
  }

  plan.made = decisions
  plan
}

// The version of a feature that's to be built, or none if it has been dropped.
pub fn Plan.version(self, feature: Size) -> read Version? {
  claim if @extents[feature] is :full { result == @project.features[feature].full }
  claim if @extents[feature] is :simpler { result == @project.features[feature].simpler }
  claim (result is none) == (@extents[feature] is :dropped)

  scope.version_at(@project.features[feature], @extents[feature])
}

pub fn Plan.allows(self, feature: Size, choice: Choice) -> Bool {
  deciding.is_allowed(@project.features[feature], @extents[feature], choice)
}

// What would be left of each feature after this choice.
pub fn Plan.extents_after(self, feature: Size, choice: Choice) -> List<Extent> {
  claim result.size == @extents.size
  claim if choice is :keep { result == @extents }
  claim if choice is :drop { result[feature] is :dropped }
  claim if choice is :simplify { result[feature] is :simpler }
  claim every other in 0..result.size { other == feature or result[other] == @extents[other] }

  var extents = copy @extents
  extents[feature] = deciding.extent_after(extents[feature], choice)
  extents
}

fn Plan.schedule_after(self, feature: Size, choice: Choice) -> Schedule {
  if choice is :keep { return @schedule }
  reschedule(@project, @schedule, @extents_after(feature, choice))
}

// The working days by which this choice would bring the finish forward. It may be zero, or negative
// if a simpler version turns out to take longer.
pub fn Plan.saving(self, feature: Size, choice: Choice) -> Int {
  // A drop never adds days.
  claim if choice is :drop { result >= 0 }
  claim if choice is :keep { result == 0 }

  prove if choice is :drop {
    asks_no_more(@project, @extents_after(feature, :drop), @schedule)
  } by {
    scheduling.dropping_asks_no_more(@project, @extents, @schedule, @extents_after(feature, :drop))
  }

  @schedule.length - @schedule_after(feature, choice).length
}

pub fn Plan.choose(edit self, feature: Size, choice: Choice) {
  require feature < @extents.size, @allows(feature, choice)
  claim (old @schedule).length - @schedule.length == (old self).saving(feature, choice)
  claim @extents == (old self).extents_after(feature, choice)
  claim identical(@project, old @project)
  claim @made == old @made + [Decision.choose(@project.features[feature].full.name, choice)]
  claim is_one_decision_on(old self, self)

  extents = @extents_after(feature, choice)
  recomputed = @schedule_after(feature, choice)
  decision = Decision.choose(@project.features[feature].full.name, choice)
  proof extents_are_what_stands(self)
  proof deciding.later_ones_change_nothing(@project, @made, @made + [decision])
  @made.push(decision)
  @history.push(Step { decision, saving: @schedule.length - recomputed.length })
  @extents = extents
  @schedule = recomputed
  @is_settled[feature] = true
  @stages = proof_only(
    @stages + [Stage { extents: @extents, is_settled: @is_settled, schedule: @schedule }]
  )
}

pub fn Plan.reconsider(edit self) {
  claim identical(@project, old @project)
  claim @made == old @made + [Decision.reconsider]
  claim is_one_decision_on(old self, self)

  proof deciding.later_ones_change_nothing(@project, @made, @made + [Decision.reconsider])
  @is_settled = @extents.map(extent => extent is :dropped)
  @made.push(:reconsider)
  @history.push(Step { decision: :reconsider, saving: 0 })
  @stages = proof_only(
    @stages + [Stage { extents: @extents, is_settled: @is_settled, schedule: @schedule }]
  )
}

// The plan with a dropped or simpler feature in full again, whether or not it then fits.
pub fn Plan.with_put_back(self, feature: Size) -> Plan {
  require feature < @extents.size, @extents[feature] is not :full
  claim result.project == @project and is_one_decision_on(self, result)
  claim result.decisions() == @decisions() + [:put_back(@project.features[feature].full.name)]
  claim result.extents[feature] is :full and result.is_settled[feature]

  // Every other feature is left as it was.
  claim every other in 0..@extents.size {
    other == feature or result.extents[other] == @extents[other]
  }

  decision = Decision.put_back(@project.features[feature].full.name)
  decisions = @made + [decision]
  proof extents_are_what_stands(self)
  proof deciding.later_ones_change_nothing(@project, @made, decisions)
  proof deciding.stands_after_one_more(decisions, @made.size)

  // So the panic below is never reached.
  prove are_possible(@project, decisions)
  after = Plan.new(@project, decisions) catch _ { panic("a feature that's cut can be put back") }
  proof extents_are_what_stands(after)
  spec last = @made.size
  prove after.history[last].decision == :choose(@project.features[feature].full.name, :keep)
  prove is_next(@project, after.stages[last], after.history[last], after.stages[last + 1])
  prove every other in 0..@extents.size {
    other == feature or after.extents[other] == @extents[other]
  } by {
    spec name = @project.features[other].full.name
    if other != feature {
      prove name != @project.features[feature].full.name
      prove stands(decisions, last + 1, name, :drop) == stands(@made, last, name, :drop)

      // The same goes for the other kind of cut.
      prove stands(decisions, last + 1, name, :simplify) == stands(@made, last, name, :simplify)
    }
  }

  after
}

// Whether the plan would fit with this feature put back. To work that plan out takes a search for
// each cut, but nearly always one search settles it, since no plan is longer than what that finds
// or shorter than its bound. If it doesn't, and there are many cuts, it's left unknown.
pub fn Plan.room_for(self, feature: Size) -> Room {
  require feature < @extents.size, @extents[feature] is not :full
  claim if @with_put_back(feature) returns after {
    match result {
      :enough => after.fits()
      :too_little => not after.fits()
        or schedule_for(@project, after.extents).lower_bound > @project.days_available()
      :unknown => @cuts().size > max_cuts_to_try
    }
  }

  var extents = copy @extents
  extents[feature] = :full
  searched = schedule_for(@project, extents)
  if searched.length <= @project.days_available() { return :enough }
  if searched.lower_bound > @project.days_available() { return :too_little }
  if @cuts().size > max_cuts_to_try { return :unknown }
  if @with_put_back(feature).fits() { :enough } else { :too_little }
}

// The plan without its last decision, or none if it has no decisions.
pub fn Plan.undone(self) -> Plan? {
  claim (result is none) == @history.is_empty()
  claim if result is some(earlier) {
    earlier.project == @project and earlier.decisions() == @decisions()[..@history.size - 1]
  }

  var decisions = @decisions()
  _ = try decisions.pop()

  // So the panic below is never reached.
  prove are_possible(@project, decisions) by {
    deciding.later_ones_change_nothing(@project, decisions, @made)
  }

  Plan.new(@project, decisions) catch _ { panic("these decisions have been made before") }
}

pub fn Plan.decisions(self) -> List<Decision> {
  claim result == @made

  @made
}

pub fn Plan.cuts(self) -> List<Cut> {
  // These are the history's cuts, in its order.
  claim result.map(cut => Step { decision: :choose(cut.feature, cut.choice), saving: cut.saving })
    == @history.filter(step => is_cut(step))

  claim every cut in result { cut.choice is not :keep }

  // No feature is missing or simpler without being listed, and none that's listed is whole.
  claim every at, feature in @project.features {
    (@extents[at] is :dropped)
      == any cut in result { cut.feature == feature.full.name and cut.choice is :drop }
  }

  claim every at, feature in @project.features {
    (@extents[at] is not :full) == any cut in result { cut.feature == feature.full.name }
  }

  claim result.sum(cut => cut.saving) == @uncut_length - @schedule.length

  var cuts = List<Cut>()
  for at, step in @history {
    invariant cuts.map(cut => Step {
      decision: :choose(cut.feature, cut.choice),
      saving: cut.saving,
    }) == @history[..at].filter(each => is_cut(each))

    invariant cuts.sum(cut => cut.saving) == @history[..at].sum(each => each.saving)
    invariant every cut in cuts {
      cut.choice is not :keep and has_chosen(decisions_in(@history), at, cut.feature, cut.choice)
    }

    invariant every seen in 0..at {
      if @history[seen].decision is :choose(name, choice) and choice is not :keep {
        any cut in cuts { cut.feature == name and cut.choice == choice }
      }
    }

    if step.decision is :choose(feature, choice) and choice is not :keep {
      cuts.push(Cut { feature, choice, saving: step.saving })
    }
  }

  cuts
}

// The working days by which the plan misses the deadline. It's negative if there are days to spare.
pub fn Plan.days_late(self) -> Int {
  claim result
    == @schedule.length
      - workdays.working_days_through(@project.workdays, @project.listing.deadline)

  @schedule.length - @project.days_available()
}

pub fn Plan.fits(self) -> Bool { @days_late() <= 0 }

// A plan fits just when it has no work, or its finish date isn't after the deadline.
pub proof fn fits_by_its_dates(plan: Plan) {
  claim if plan.finish_date() returns finish {
    plan.fits() == if finish is some(date) { date <= plan.project.listing.deadline } else { true }
  }

  deadline = plan.project.listing.deadline
  if plan.finish_date() returns some(date) {
    workdays.is_in_time(plan.project.workdays, plan.schedule.length - 1, date, deadline)
  }
}

// The date of the last day of work, if `saving` days came off the plan. It's none if no work's
// left.
pub fn Plan.finish_date(self, saving: Int = 0) -> Date? {
  claim (result is none) == (@schedule.length <= saving)
  claim if result is some(date) {
    workdays.is_date_of_day(@project.workdays, @schedule.length - saving - 1, date)
  }

  if @schedule.length <= saving { return none }
  @project.date_of_day(@schedule.length - saving - 1)
}

// The scheduled tasks, by who does them and then by date. Those that take several people come last.
pub fn Plan.bookings(self) -> List<(Task, Span)> {
  // These are what the user reads, so they have to be the schedule's own days, with none left out.
  claim every booking in result {
    any at in 0..@project.tasks.size {
      @project.tasks[at] == booking.0 and @schedule.spans[at] == booking.1
    }
  }

  claim every at, task in @project.tasks {
    if @schedule.spans[at] is some(span) { result.has((task, span)) }
  }

  claim result.size == @schedule.spans.count(span => span is not none)

  var booked = List<(Task, Span)>()
  for at, task in @project.tasks {
    if @schedule.spans[at] is some(span) { booked.push((task, span)) }
  }

  booked.sorted_by(((task, span)) => (task.people.size, task.people[..], span.start))
}

// What a choice would do to the tasks, by name. `still_needed` has the feature's own tasks that
// would stay, each with a feature or a task that needs it.
pub data Effect {
  dropped: List<Text> = [],
  added: List<Text> = [],
  still_needed: List<(Text, Text)> = [],
}

pub fn Plan.effect(self, feature: Size, choice: Choice) -> Effect {
  version = @version(feature) else panic("a dropped feature has no choices")
  extents = @extents_after(feature, choice)
  needed = scope.needed_tasks(@project, extents)
  var effect = Effect {}
  for at, task in @project.tasks {
    is_scheduled = @schedule.spans[at] is not none
    if is_scheduled and not needed[at] { effect.dropped.push(task.name) }
    if needed[at] and not is_scheduled { effect.added.push(task.name) }
    if needed[at] and version.tasks.has(at) {
      user = scope.needed_by(@project, extents, at) else panic("it stays for a feature")
      effect.still_needed.push((task.name, user))
    }
  }

  effect
}
