// Plans for the other tests to use, and the making of drawn choices.
import ./deciding { Choice, Decision }
import ./listing { Listing }
import ./plan { Plan }
import ./project { Project }
import ./samples

pub fn plan_for(take listed: Listing, decisions: [Decision] = []) -> Plan {
  Plan.new(Project.new(listed), decisions)
}

pub fn shop_after(decisions: [Decision]) -> Plan { plan_for(samples.shop(), decisions) }

pub fn drops(names: [Text]) -> List<Decision> { names.map(name => Decision.choose(name, :drop)) }

// Makes a drawn choice if there's such a feature and it allows that, and says whether it did.
pub fn try_choice(edit current: Plan, feature: Size, choice: Choice) -> Bool {
  if feature >= current.extents.size or not current.allows(feature, choice) { return false }
  current.choose(feature, choice)
  true
}

// The feature that a drawn number stands for. A random listing may have fewer than that.
pub fn drawn_feature(pick: u8) -> Size { Size(pick % samples.max_random_features) }

// The uncut plan, and then the plan after each of these choices that can be made.
pub fn plans_along(take listed: Listing, turns: [(u8, Choice)]) -> List<Plan> {
  var current = plan_for(listed)
  var plans: List<Plan> = [current]
  for (pick, choice) in turns {
    if try_choice(edit current, drawn_feature(pick), choice) { plans.push(current) }
  }

  plans
}

// Turns that make the first choice about the first feature, and so on.
pub fn one_each(choices: [Choice]) -> List<(u8, Choice)> {
  List.filled_by(choices.size, at => (u8(at), choices[at]))
}

pub fn plan_after(take listed: Listing, turns: [(u8, Choice)]) -> Plan {
  plans_along(listed, turns).last() else panic("the uncut plan is there")
}
