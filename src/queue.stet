// Offers the features one at a time, best cut first, until the plan fits. Then it finds the cuts
// that weren't needed.
import ./deciding { Choice }
import ./listing { Value }
import ./plan { Plan, Room }
import ./scheduling { schedule_for }
import ./scope
import ./workdays { working_days_after }

// The savings are in working days off the finish. `work_saved` is the days of the tasks that
// dropping the feature would remove, whether or not they hold anything up.
pub data Offer {
  feature: Size,
  value: Value,
  drop_saving: Int,
  simpler_saving: Int?,
  work_saved: Int,
}

// What a choice is shown to save, or none if it isn't offered.
pub fn Offer.saving(self, choice: Choice) -> Int? {
  match choice {
    :keep => 0
    :drop => @drop_saving
    :simplify => @simpler_saving
  }
}

spec fn is_truthful(plan: Plan, offer: Offer) -> Bool {
  offer.feature < plan.extents.size
    and not plan.is_settled[offer.feature]
    and plan.version(offer.feature) is some(version)
    and offer.value == version.value
    and offer.drop_saving == plan.saving(offer.feature, :drop)
    and offer.work_saved == days_removed(
      plan,
      scope.needed_tasks(plan.project, plan.extents_after(offer.feature, :drop)),
    )
    and (offer.simpler_saving is not none) == plan.allows(offer.feature, :simplify)
    and if offer.simpler_saving is some(saving) { saving == plan.saving(offer.feature, :simplify) }
}

// The days of the tasks that are scheduled now, and that aren't among those that stay.
spec fn days_removed(plan: Plan, stays: [Bool]) -> Int {
  range_list(0, plan.project.tasks.size).sum(at => {
    if plan.schedule.spans[at] is not none and stays.get(at) != true {
      plan.project.tasks[at].days
    } else {
      0
    }
  })
}

// More time saved for the value comes first, then more work removed for the value, and then the
// feature that's listed first.
spec fn ranks_above(one: Offer, other: Offer) -> Bool {
  if one.drop_saving * other.value != other.drop_saving * one.value {
    one.drop_saving * other.value > other.drop_saving * one.value
  } else if one.work_saved * other.value != other.work_saved * one.value {
    one.work_saved * other.value > other.work_saved * one.value
  } else {
    one.feature < other.feature
  }
}

spec fn is_ranked(offers: [Offer]) -> Bool {
  every later in 0..offers.size {
    every earlier in 0..later { ranks_above(offers[earlier], offers[later]) }
  }
}

spec fn is_cut_with(current: Plan, feature: Size, room: Room) -> Bool {
  current.extents[feature] is not :full
    and current.room_for(feature) returns _
    and current.room_for(feature) == room
}

// It's cut, and has been neither found to fit nor ruled out.
spec fn may_fit(current: Plan, feature: Size) -> Bool {
  current.extents[feature] is not :full
    and not is_cut_with(current, feature, :enough)
    and not is_cut_with(current, feature, :too_little)
}

// These are just the cut features that there's room for, by their full value and then as listed.
spec fn are_to_put_back(current: Plan, features: [Size]) -> Bool {
  (every feature in features { feature < current.extents.size })
    and (every feature in 0..current.extents.size {
      features.has(feature) == is_cut_with(current, feature, :enough)
    })
    and every later in 0..features.size {
      every earlier in 0..later {
        one = current.project.features[features[earlier]].full.value
        other = current.project.features[features[later]].full.value
        one > other or (one == other and features[earlier] < features[later])
      }
    }
}

// The first offer is the one to decide on now. The plan would still fit with any one of the
// features in `to_put_back`. If `others_may_fit`, a cut feature that isn't there wasn't ruled out.
pub type Queue {
  pub readonly plan: Plan,
  pub readonly offers: List<Offer>,
  pub readonly to_put_back: List<Size> = [],
  pub readonly others_may_fit: Bool = false,
}
  claim every offer in @offers { is_truthful(@plan, offer) }
  // A drop is never shown to add days.
  claim every offer in @offers { offer.drop_saving >= 0 }
  // Every offer is in its place, ties included, and no feature is offered twice.
  claim is_ranked(@offers) and @offers.all_distinct(offer => offer.feature)
  // While the plan is late, every feature that hasn't been decided on is in the queue.
  claim @plan.fits() or every feature in 0..@plan.extents.size {
    @plan.is_settled[feature]
      or @plan.extents[feature] is :dropped
      or any offer in @offers { offer.feature == feature }
  }
  // Nobody is asked to cut a plan that fits.
  claim if @plan.fits() { @offers.is_empty() }
  claim if @plan.fits() { are_to_put_back(@plan, @to_put_back) } else { @to_put_back.is_empty() }
  claim @others_may_fit
    == (@plan.fits() and any feature in 0..@plan.extents.size { may_fit(@plan, feature) })

pub fn Queue.new(take current: Plan) -> Queue {
  claim identical(result.plan, current)

  var offers = List<Offer>()
  if current.fits() {
    Candidates { fitting, others_may_fit } = features_to_put_back(current)
    return Queue { plan: current, offers, to_put_back: fitting, others_may_fit }
  }

  for feature in 0..current.extents.size {
    invariant is_ranked(offers) and every offer in offers { offer.feature < feature }
    invariant every seen in 0..feature {
      current.is_settled[seen]
        or current.extents[seen] is :dropped
        or any offer in offers { offer.feature == seen }
    }

    if current.is_settled[feature] { continue }
    version = current.version(feature) else continue
    can_simplify = current.allows(feature, :simplify)
    offer = Offer {
      feature,
      value: version.value,
      drop_saving: current.saving(feature, :drop),
      simpler_saving: if can_simplify { current.saving(feature, :simplify) } else { none },
      work_saved: work_saved(current, feature),
    }

    insert_by_rank(edit offers, offer)
  }

  Queue { plan: current, offers }
}

// Returns the queue as it is after this choice about the first offer, or none if there's no such
// choice to make.
pub fn Queue.after(self, choice: Choice) -> Queue? {
  claim (result is not none) == (@offers.size > 0 and @offers[0].saving(choice) is not none)

  // The finish moves by just the saving that was shown.
  claim if result is some(next) {
    @offers[0].saving(choice) == @plan.schedule.length - next.plan.schedule.length
  }

  claim if result is some(next) {
    next.plan.extents == @plan.extents_after(@offers[0].feature, choice)
  }

  claim if result is some(next) {
    plan.is_one_decision_on(@plan, next.plan)
      and next.plan.history[@plan.history.size].decision
        == :choose(@plan.project.features[@offers[0].feature].full.name, choice)
  }

  offer = try @offers.first()
  if offer.saving(choice) is none { return none }
  var next = copy @plan
  next.choose(offer.feature, choice)
  Queue.new(next)
}

// No other offer saves more time for its value than the first. The ratios are compared without
// dividing.
pub proof fn first_offer_saves_most_for_its_value(queue: Queue) {
  claim every offer in queue.offers {
    offer.drop_saving * queue.offers[0].value <= queue.offers[0].drop_saving * offer.value
  }
}

// The finish date that's shown for a choice is the one that it gives. The saving is the number of
// working days after the new date, up to and including the old one.
pub proof fn dates_move_as_shown(queue: Queue, choice: Choice, next: Queue, saving: Int) {
  require queue.after(choice) == next, queue.offers.first()?.saving(choice) == saving
  claim if queue.plan.finish_date(saving) returns shown and next.plan.finish_date() returns got {
    shown == got
  }

  claim if queue.plan.finish_date() returns some(was)
      and next.plan.finish_date() returns some(now) {
    saving
      == working_days_after(queue.plan.project.workdays, now, was)
        - working_days_after(queue.plan.project.workdays, was, now)
  }

  if queue.plan.finish_date() returns some(was) and next.plan.finish_date() returns some(now) {
    workdays.dates_are_days_apart(
      queue.plan.project.workdays,
      next.plan.schedule.length - 1,
      now,
      queue.plan.schedule.length - 1,
      was,
    )
  }
}

// Putting back a feature that's named never makes the plan late.
pub proof fn named_features_still_fit(queue: Queue, feature: Size) {
  require queue.to_put_back.has(feature)
  claim feature < queue.plan.extents.size and queue.plan.extents[feature] is not :full
  claim if queue.plan.with_put_back(feature) returns after { after.fits() }
}

// A feature that would fit is never passed over in silence, unless the search's bound is wrong.
pub proof fn the_list_is_whole_or_says_so(queue: Queue, feature: Size) {
  require feature < queue.plan.extents.size, queue.plan.extents[feature] is not :full
  claim if queue.plan.fits() and queue.plan.with_put_back(feature) returns after and after.fits() {
    queue.to_put_back.has(feature)
      or queue.others_may_fit
      or schedule_for(after.project, after.extents).lower_bound > after.project.days_available()
  }
}

// The cut features that are known to fit, and whether any other wasn't ruled out.
data Candidates { fitting: List<Size>, others_may_fit: Bool }

fn features_to_put_back(current: Plan) -> Candidates {
  claim are_to_put_back(current, result.fitting)
  claim result.others_may_fit
    == any feature in 0..current.extents.size { may_fit(current, feature) }

  var features = List<Size>(), others_may_fit = false
  for feature, extent in current.extents {
    invariant every seen in features { seen < feature }
    invariant features.all_distinct(seen => seen)
    invariant every seen in 0..feature { features.has(seen) == is_cut_with(current, seen, :enough) }

    if extent is :full { continue }
    match current.room_for(feature) {
      :enough => features.push(feature)
      :too_little => {}
      :unknown => others_may_fit = true
    }
  }

  features.sort_by(feature => (-current.project.features[feature].full.value, feature))
  Candidates { fitting: features, others_may_fit }
}

fn insert_by_rank(edit offers: List<Offer>, offer: Offer) {
  proved require is_ranked(offers) and every other in offers { other.feature < offer.feature }
  claim is_ranked(offers)
  claim if (old offers).all_distinct(each => each.feature) {
    offers.all_distinct(each => each.feature)
  }

  claim offers.has(offer) and every other in old offers { offers.has(other) }
  claim every other in offers { other == offer or (old offers).has(other) }

  at = offers.find_where(other => offer.is_better_than(other)) else offers.size

  // It ranks above the offer whose place it takes, and so above all that follow that one.
  prove every later in at..offers.size { ranks_above(offer, offers[later]) } by {
    // The ranks are ratios, so this is where the arithmetic is.
    if later > at { ranking_is_transitive(offer, offers[at], offers[later]) }
  }

  offers.insert(at, offer)
}

proof fn ranking_is_transitive(a: Offer, b: Offer, c: Offer) {
  require ranks_above(a, b), ranks_above(b, c)
  claim ranks_above(a, c)

  ratios_are_ordered(a.drop_saving, a.value, b.drop_saving, b.value, c.drop_saving, c.value)
  ratios_are_ordered(a.work_saved, a.value, b.work_saved, b.value, c.work_saved, c.value)
}

// If a / x >= b / y >= c / z, then a / x >= c / z, and they're equal only if all three are.
proof fn ratios_are_ordered(a: Int, x: Int, b: Int, y: Int, c: Int, z: Int) {
  require x > 0, y > 0, z > 0
  claim if a * y >= b * x and b * z >= c * y {
    a * z >= c * x and (a * z == c * x) == (a * y == b * x and b * z == c * y)
  }

  prove (a * z - c * x) * y == (a * y - b * x) * z + (b * z - c * y) * x
}

// When two people both finish last, no one cut saves any time. Breaking ties by the work that goes
// then leads toward a pair of cuts that does.
fn Offer.is_better_than(self, other: Offer) -> Bool {
  claim if other.feature < @feature {
    if result { ranks_above(self, other) } else { ranks_above(other, self) }
  }

  (mine, theirs) = (i128(@drop_saving) * other.value, i128(other.drop_saving) * @value)
  if mine != theirs { return mine > theirs }
  i128(@work_saved) * other.value > i128(other.work_saved) * @value
}

// The days of the tasks that dropping this feature would remove.
fn work_saved(current: Plan, feature: Size) -> Int {
  claim result == days_removed(
    current,
    scope.needed_tasks(current.project, current.extents_after(feature, :drop)),
  )

  stays = scope.needed_tasks(current.project, current.extents_after(feature, :drop))
  var days = 0
  for at, task in current.project.tasks {
    if current.schedule.spans[at] is not none and not stays[at] { days += task.days }
  }

  days
}
