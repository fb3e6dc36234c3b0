import ./deciding { Choice }
import ./sample_plans { plan_for, shop_after, try_choice }
import ./scope { Extent }
import ./samples { date, feature, task }

fn simplified_shop() -> Plan {
  shop_after([:choose("Map", :keep), :choose("Chat", :simplify)])
}

test "a new estimate changes what an earlier cut is said to have saved" {
  changed = apply(simplified_shop(), :put_task(3, task("Mailto", "Ana", 4)))
  expect changed.history.map(step => step.saving) == [0, 5] and not changed.fits()
}

test "a renamed task is still needed by the same things" {
  login = apply(simplified_shop(), :put_task(0, task("Sign-in", "Ana", 3))).project.listing
  expect login.tasks[1].after == ["Sign-in"]
  mailto = apply(simplified_shop(), :put_task(3, task("Link", "Ana", 1))).project.listing
  expect mailto.features[1].simpler?.tasks == ["Link"]
  pins = apply(simplified_shop(), :put_task(4, task("Markers", "Ana", 6))).project.listing
  expect pins.features[2].tasks == ["Markers"]
}

test "a task can be removed only if nothing refers to it" {
  expect apply(simplified_shop(), :remove_task(0)) fails Refusal {
    message: `"Login" can't be removed while "Basket" needs it.`,
  }

  without_map = apply(simplified_shop(), :remove_feature(2))
  expect apply(without_map, :remove_task(4)).schedule.length == 9
}

test "decisions follow a feature to its new name, and go when it or its simpler version does" {
  expect apply(simplified_shop(), :put_feature(2, feature("Atlas", 3, ["Pins"]))).decisions()
    == [:choose("Atlas", :keep), :choose("Chat", :simplify)]
  expect apply(simplified_shop(), :put_feature(1, feature("Chat", 2, ["Sockets"]))).decisions()
    == [:choose("Map", :keep)]
  expect apply(simplified_shop(), :remove_feature(2)).decisions() == [:choose("Chat", :simplify)]
}

test "a put-back follows its feature too, and is a keep once its only cut has gone" {
  current = shop_after([
    :choose("Chat", :drop),
    :put_back("Chat"),
    :choose("Chat", :simplify),
    :put_back("Chat"),
  ])
  expect apply(current, :put_feature(1, feature("Talk", 2, ["Sockets"]))).decisions()
    == [:choose("Talk", :drop), :put_back("Talk"), :choose("Talk", :keep)]
  expect apply(current, :remove_feature(1)).decisions().is_empty()
}

test "a change that makes no sense is refused" {
  expect apply(simplified_shop(), :put_task(0, task("Login", "Ana", 3, ["Basket"]))) fails Refusal {
    message: "These tasks wait for each other: Login, Basket.",
  }

  expect apply(simplified_shop(), :put_feature(2, feature("Chat", 3, []))) fails Refusal {
    message: `"Chat" is listed twice.`,
  }
}

test "an earlier deadline can make a plan late again" {
  expect apply(simplified_shop(), :set_dates(date("2027-01-11"), date("2027-01-21"))).days_late()
    == 1
}

type Edit = choose(Choice) | reconsider | put_back | rename | remove_simpler | remove

test "whatever is decided and edited, each feature keeps what was decided about it" (
  seed: u64,
  edits: [(u8, Edit); 12],
) {
  var current = plan_for(samples.random_listing(seed))
  var expected = List.filled(current.extents.size, Extent.full)
  for turn, (pick, action) in edits {
    if expected.is_empty() { break }
    at = Size(pick % expected.size)
    listed = copy current.project.listing.features[at]
    match action {
      :choose(choice) => if try_choice(edit current, at, choice) {
        if choice is :drop { expected[at] = :dropped }
        if choice is :simplify { expected[at] = :simpler }
      }
      :reconsider => current.reconsider()
      :put_back => if expected[at] is not :full {
        current = current.with_put_back(at)
        expected[at] = :full
      }
      :rename => current = apply(current, :put_feature(at, Feature { ..listed, name: "n{turn}" }))
      :remove_simpler => {
        current = apply(current, :put_feature(at, Feature { ..listed, simpler: none }))
        if expected[at] is :simpler { expected[at] = :full }
      }
      :remove => {
        current = apply(current, :remove_feature(at))
        _ = expected.remove(at)
      }
    }

    expect current.extents == expected
  }
}
