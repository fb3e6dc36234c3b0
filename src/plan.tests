import ./listing
import ./sample_plans { drops, plan_for, shop_after, try_choice }
import ./samples { date }

test "the uncut shop is late" {
  plan = shop_after([])
  expect plan.schedule.length == 18 and plan.days_late() == 8 and not plan.fits()
  expect plan.finish_date() == date("2027-02-03")
}

test "a cut saves the change in the finish, and not the days of its tasks" {
  plan = shop_after([])
  expect plan.saving(3, :drop) == 0  // Ben has time for the four days of Themes.
  expect plan.saving(1, :drop) == 9 and plan.saving(1, :simplify) == 8

  // With Chat and Themes gone, Ana's six days on the Map save only one.
  cut = shop_after([:choose("Chat", :drop), :choose("Themes", :drop)])
  expect cut.saving(2, :drop) == 1
}

test "a plan that ends on the day of the deadline fits" {
  plan = shop_after([:choose("Chat", :simplify)])
  expect plan.fits() and plan.finish_date() == date("2027-01-22")
}

test "the history has what each decision saved" {
  plan = shop_after([:choose("Shop", :keep), :choose("Map", :drop), :choose("Chat", :drop)])
  expect plan.history.map(step => step.saving) == [0, 6, 3]
}

test "reconsidering brings back what was kept or simplified, but not what was dropped" {
  decisions: List<Decision> = [
    :choose("Shop", :keep),
    :choose("Chat", :simplify),
    :choose("Map", :drop),
  ]
  expect shop_after(decisions).is_settled == [true, true, true, false]
  expect shop_after(decisions + [:reconsider]).is_settled == [false, false, true, false]
}

test "with everything dropped there's no finish date" {
  plan = shop_after(drops(["Shop", "Chat", "Map", "Themes"]))
  expect plan.fits() and plan.finish_date() is none
}

test "once a feature is put back, the other cuts save what they would have without its cut" {
  plan = shop_after([:choose("Map", :drop), :choose("Chat", :drop)])
  expect plan.cuts().map(cut => cut.saving) == [6, 3]
  expect plan.with_put_back(2).cuts() == [Cut { feature: "Chat", choice: :drop, saving: 9 }]
}

test "a feature that's put back can be cut again, and is then listed last" {
  var plan = shop_after([:choose("Chat", :drop), :choose("Map", :drop), :put_back("Chat")])
  plan.choose(1, :simplify)
  expect plan.cuts().map(cut => "{cut.choice} {cut.feature}") == ["drop Map", "simplify Chat"]
}

test "whatever was decided, putting a feature back changes just that one, and can be undone" (
  seed: u64,
  turns: [(u8, Choice?); 10],
) {
  var plan = plan_for(samples.random_listing(seed)), standing = List<Decision>()
  if plan.extents.is_empty() { return }
  for (pick, chosen) in turns {
    at = Size(pick % plan.extents.size)
    if chosen is some(choice) and try_choice(edit plan, at, choice) {
      if choice is not :keep { standing.push(:choose("f{at}", choice)) }
    } else if plan.extents[at] is :full {
      plan.reconsider()
    } else {
      before = copy plan
      plan = before.with_put_back(at)
      standing.retain(cut => not (cut is :choose(name, _) and name == "f{at}"))
      for other, extent in before.extents {
        expect plan.extents[other] == if other == at { :full } else { extent }
        expect plan.is_settled[other] == (other == at or before.is_settled[other])
      }

      expect plan.undone()?.history == before.history
    }

    // This is what undoing everything, and making the other cuts again, would give.
    by_hand = Plan.new(plan.project, standing)
    expect plan.cuts() == by_hand.cuts()
    expect samples.parts(plan.schedule) == samples.parts(by_hand.schedule)
  }
}

test "a simpler version that brings in no task can still hold up the demo, and add days" {
  var listed = samples.mail_link()
  listed.tasks[2] = samples.task("Email", "Cleo", 12)
  listed.features[0].tasks.push("Email")
  plan = plan_for(listed)
  expect plan.schedule.length == 12 and plan.saving(1, :simplify) == -1
}

test "tasks for everyone follow each other, even if nobody else is named" {
  tasks = [samples.task("a", "Everyone", 2), samples.task("b", "EVERYONE", 3)]
  expect plan_for(samples.two_weeks([], tasks)).schedule.length == 5
}

test "work can run up to the end of the calendar" {
  last_week = listing.Listing {
    start: date("9999-12-27"),
    deadline: date("9999-12-31"),
    tasks: [samples.task("a", "Ana", 4)],
  }

  expect plan_for(last_week).finish_date() == date("9999-12-30")
}

test "a week when everyone is away is in neither the savings nor the days late" {
  listed = samples.chat_and_photos([samples.away("Everyone", 18, 22)])
  var plan = plan_for(listed)
  expect plan.finish_date() == date("2027-01-26") and plan.days_late() == 2
  plan.choose(1, :drop)
  plan.choose(2, :drop)
  expect plan.history.map(step => step.saving) == [1, 3]
  expect plan.finish_date() == date("2027-01-13") and plan.days_late() == -2
}
