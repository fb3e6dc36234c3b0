// Offers the features one at a time, best cut first, until the plan fits.
import ./listing { Value }
import ./plan { Choice, Plan }
import ./scope

// The savings are in working days off the finish. `work_saved` is the days of the tasks that
// dropping the feature would remove, whether or not they hold anything up.
pub data Offer {
  feature: Size,
  value: Value,
  drop_saving: Int,
  simpler_saving: Int?,
  work_saved: Int,
}

// What a choice is shown to save, or none if it isn't offered.
pub fn Offer.saving(self, choice: Choice) -> Int? {
  match choice {
    :keep => 0
    :drop => @drop_saving
    :simplify => @simpler_saving
  }
}

spec fn is_truthful(plan: Plan, offer: Offer) -> Bool {
  offer.feature < plan.extents.size
    and not plan.is_settled[offer.feature]
    and plan.version(offer.feature) is some(version)
    and offer.value == version.value
    and offer.drop_saving == plan.saving(offer.feature, :drop)
    and (offer.simpler_saving is not none) == plan.allows(offer.feature, :simplify)
    and if offer.simpler_saving is some(saving) { saving == plan.saving(offer.feature, :simplify) }
}

// Compares the days saved for each unit of value, without dividing.
spec fn saves_no_more_for_its_value(offer: Offer, best: Offer) -> Bool {
  offer.drop_saving * best.value <= best.drop_saving * offer.value
}

spec fn first_is_best(offers: [Offer]) -> Bool {
  every offer in offers { saves_no_more_for_its_value(offer, offers[0]) }
}

// The first offer is the one to decide on now.
pub type Queue { pub readonly plan: Plan, pub readonly offers: List<Offer> }
  claim every offer in @offers { is_truthful(@plan, offer) }
  // A drop is never shown to add days.
  claim every offer in @offers { offer.drop_saving >= 0 }
  // No other offer saves more time for its value than the first.
  claim first_is_best(@offers)
  // While the plan is late, every feature that hasn't been decided on is in the queue.
  claim @plan.fits() or every feature in 0..@plan.extents.size {
    @plan.is_settled[feature]
      or @plan.extents[feature] is :dropped
      or any offer in @offers { offer.feature == feature }
  }
  // Nobody is asked to cut a plan that fits.
  claim if @plan.fits() { @offers.is_empty() }

pub fn Queue.new(take current: Plan) -> Queue {
  claim identical(result.plan, current)

  var offers = List<Offer>()
  if current.fits() { return Queue { plan: current, offers } }

  for feature in 0..current.extents.size {
    invariant every seen in 0..feature {
      current.is_settled[seen]
        or current.extents[seen] is :dropped
        or any offer in offers { offer.feature == seen }
    }

    if current.is_settled[feature] { continue }
    version = current.version(feature) else continue
    can_simplify = current.allows(feature, :simplify)
    offer = Offer {
      feature,
      value: version.value,
      drop_saving: current.saving(feature, :drop),
      simpler_saving: if can_simplify { current.saving(feature, :simplify) } else { none },
      work_saved: work(current, current.extents)
        - work(current, current.extents_after(feature, :drop)),
    }

    insert_by_rank(edit offers, offer)
  }

  Queue { plan: current, offers }
}

// Returns the queue as it is after this choice about the first offer, or none if there's no such
// choice to make.
pub fn Queue.after(self, choice: Choice) -> Queue? {
  claim (result is not none) == (@offers.size > 0 and @offers[0].saving(choice) is not none)

  // The finish moves by just the saving that was shown.
  claim if result is some(next) {
    @offers[0].saving(choice) == @plan.schedule.length - next.plan.schedule.length
  }

  claim if result is some(next) {
    next.plan.extents == @plan.extents_after(@offers[0].feature, choice)
  }

  claim if result is some(next) { plan.is_one_decision_on(@plan, next.plan) }

  offer = try @offers.first()
  if offer.saving(choice) is none { return none }
  var next = copy @plan
  next.choose(offer.feature, choice)
  Queue.new(next)
}

fn insert_by_rank(edit offers: List<Offer>, offer: Offer) {
  claim if first_is_best(old offers) { first_is_best(offers) }
  claim offers.has(offer) and every other in old offers { offers.has(other) }
  claim every other in offers { other == offer or (old offers).has(other) }

  at = offers.find_where(other => offer.is_better_than(other)) else offers.size
  offers.insert(at, offer)
}

// When two people both finish last, no one cut saves any time. Breaking ties by the work that goes
// then leads toward a pair of cuts that does.
fn Offer.is_better_than(self, other: Offer) -> Bool {
  claim if result {
    saves_no_more_for_its_value(other, self)
  } else {
    saves_no_more_for_its_value(self, other)
  }

  (mine, theirs) = (i128(@drop_saving) * other.value, i128(other.drop_saving) * @value)
  if mine != theirs { return mine > theirs }
  i128(@work_saved) * other.value > i128(other.work_saved) * @value
}

fn work(current: Plan, extents: [scope.Extent]) -> Int {
  var days = 0
  for at, is_needed in scope.needed_tasks(current.project, extents) {
    if is_needed { days += current.project.tasks[at].days }
  }

  days
}
