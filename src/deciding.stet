// What can be decided about a project's features, and which lists of decisions are possible.
import ./project { Feature, Project }
import ./scope { Extent }

pub type Choice = keep | drop | simplify

// `reconsider` puts every remaining feature back in the queue. `put_back` takes back all of one
// feature's cuts so far.
pub type Decision = choose(feature: Text, choice: Choice) | reconsider | put_back(feature: Text)

// A decision names a feature that isn't there, or asks for something that it doesn't have.
pub data ImpossibleChoice { feature: Text }

// Whether one of the first `count` decisions was this choice, and no later one of them put the
// feature back.
pub spec fn stands(decisions: [Decision], count: Int, feature: Text, choice: Choice) -> Bool {
  any at in 0..min(count, decisions.size) {
    decisions[at] == :choose(feature, choice)
      and every later in at..min(count, decisions.size) { decisions[later] != :put_back(feature) }
  }
}

// Each choice is about a feature that's still there, and only a whole one that has a simpler
// version is simplified. Only one that's cut is put back.
pub spec fn is_possible(project: Project, decisions: [Decision], at: Int) -> Bool {
  match decisions[at] {
    :choose(name, choice) => not stands(decisions, at, name, :drop)
      and not (choice is :simplify and stands(decisions, at, name, :simplify))
      and any feature in project.features {
        feature.full.name == name and (choice is not :simplify or feature.simpler is not none)
      }
    :put_back(name) => (stands(decisions, at, name, :drop)
        or stands(decisions, at, name, :simplify))
      and any feature in project.features { feature.full.name == name }
    :reconsider => true
  }
}

pub spec fn are_possible(project: Project, decisions: [Decision]) -> Bool {
  every at in 0..decisions.size { is_possible(project, decisions, at) }
}

// `extents` are what the first `count` decisions leave of the features.
pub spec fn are_left(
  project: Project,
  decisions: [Decision],
  count: Int,
  extents: [Extent],
) -> Bool {
  extents.size == project.features.size and every at, feature in project.features {
    (extents[at] is :dropped) == stands(decisions, count, feature.full.name, :drop)
      and (extents[at] is :simpler)
        == (stands(decisions, count, feature.full.name, :simplify) and extents[at] is not :dropped)
  }
}

pub fn position_of(project: Project, name: Text) -> Size {
  project.features.find_where(each => each.full.name == name)
    else fail ImpossibleChoice { feature: name }
}

pub fn is_allowed(feature: Feature, extent: Extent, choice: Choice) -> Bool {
  match choice {
    :keep | :drop => extent is not :dropped
    :simplify => extent is :full and feature.simpler is not none
  }
}

pub fn extent_after(extent: Extent, choice: Choice) -> Extent {
  match choice {
    :keep => extent
    :drop => :dropped
    :simplify => :simpler
  }
}

// Each decision has to have been possible when it was made, even if it's since been taken back.
pub fn check_decisions(project: Project, decisions: [Decision]) {
  claim succeeds == are_possible(project, decisions)

  var extents = List.filled(project.features.size, Extent.full)
  for at, decision in decisions {
    invariant are_left(project, decisions, at, extents)
    invariant every seen in 0..at { is_possible(project, decisions, seen) }

    match decision {
      :choose(name, choice) => {
        feature = position_of(project, name)
        if not is_allowed(project.features[feature], extents[feature], choice) {
          fail ImpossibleChoice { feature: name }
        }

        extents[feature] = extent_after(extents[feature], choice)
      }
      :put_back(name) => {
        feature = position_of(project, name)
        if extents[feature] is :full { fail ImpossibleChoice { feature: name } }
        extents[feature] = :full
      }
      :reconsider => {}
    }
  }
}

pub proof fn stands_after_one_more(decisions: [Decision], count: Int) {
  require 0 <= count < decisions.size
  claim every name: Text {
    every choice: Choice {
      stands(decisions, count + 1, name, choice)
        == (decisions[count] == :choose(name, choice)
          or (stands(decisions, count, name, choice) and decisions[count] != :put_back(name)))
    }
  }
}

pub proof fn later_ones_change_nothing(project: Project, first: [Decision], all: [Decision]) {
  require first.is_prefix_of(all)
  claim every count in 0..=first.size {
    every name: Text {
      every choice: Choice {
        stands(all, count, name, choice) == stands(first, count, name, choice)
      }
    }
  }

  claim every at in 0..first.size {
    is_possible(project, all, at) == is_possible(project, first, at)
  }
}
