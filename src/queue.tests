import time { Date }
import ./listing { Listing }
import ./sample_plans { drops, one_each, plan_after, plan_for, plans_along }
import ./samples { feature, random_listing, task, two_weeks, with_earlier }

fn queue_for(take listed: Listing) -> Queue { Queue.new(plan_for(listed)) }

fn Queue.then(self, choice: Choice) -> Queue { @after(choice) else panic("that's offered") }

fn Queue.shown(self) -> List<Text> {
  @offers.map(offer => "{@plan.project.features[offer.feature].full.name} {offer.drop_saving}")
}

test "features come in order of the time saved for their value" {
  expect queue_for(samples.shop()).shown() == ["Chat 9", "Map 6", "Themes 0", "Shop 0"]

  features = [feature("Big", 9, ["a"]), feature("Small", 1, ["b"])]
  tasks = [task("a", "Ana", 17), task("b", "Ana", 2)]
  expect queue_for(two_weeks(features, tasks)).shown() == ["Small 2", "Big 17"]
}

test "the savings are worked out again after each cut, and the offers stop once it fits" {
  queue = queue_for(samples.shop()).then(:keep).then(:drop)
  expect queue.shown() == ["Themes 0", "Shop 0"] and queue.plan.days_late() == 2
  expect queue_for(samples.shop()).then(:simplify).offers.is_empty()
}

test "when two people both finish last, the first cut saves nothing and says so" {
  features = [feature("Tiny", 1, []), feature("A", 2, ["a"]), feature("B", 2, ["b"])]
  queue = queue_for(two_weeks(features, [task("a", "Ana", 12), task("b", "Ben", 12)]))
  expect queue.shown() == ["A 0", "B 0", "Tiny 0"]
  expect queue.then(:drop).shown() == ["B 12", "Tiny 0"]
}

test "a tie goes to the most work removed for the value, and then to the first listed" {
  features = [
    feature("Least", 4, ["a"]),
    feature("First", 2, ["b"]),
    feature("Second", 1, ["c"]),
    feature("Most", 1, ["d"]),
  ]
  tasks = [
    task("a", "Ben", 6),
    task("b", "Ben", 4),
    task("c", "Ben", 2),
    task("d", "Ben", 3),
    task("report", "Ana", 20),
  ]
  expect queue_for(two_weeks(features, tasks)).shown()
    == ["Most 0", "First 0", "Second 0", "Least 0"]
}

test "in a tie, a task's days count once, however many people it takes" {
  features = [feature("Pair", 1, ["a"]), feature("Solo", 1, ["b"])]
  tasks = [task("a", "Ben & Cy", 3), task("b", "Ben", 4), task("report", "Ana", 20)]
  expect queue_for(two_weeks(features, tasks)).shown() == ["Solo 0", "Pair 0"]
}

test "in a tie, a task's pauses don't count" {
  features = [feature("Paused", 1, ["a"]), feature("Longer", 1, ["b"])]
  tasks = [task("a", "Ben", 3), task("b", "Cy", 4), task("report", "Ana", 20)]
  listed = Listing { ..two_weeks(features, tasks), away: [samples.away("Ben", 12, 20)] }
  expect queue_for(listed).shown() == ["Longer 0", "Paused 0"]
}

test "a simpler version that takes longer shows a negative saving" {
  slow = listing.Version { name: "Slow", value: 1, tasks: ["b"] }
  features = [listing.Feature { ..feature("A", 2, ["a"]), simpler: slow }]
  queue = queue_for(two_weeks(features, [task("a", "Ana", 12), task("b", "Ben", 15)]))
  expect queue.offers[0].simpler_saving == -3
}

test "the largest values compare exactly" {
  features = [feature("A", Int.max_value(), ["a"]), feature("B", Int.max_value() - 1, ["b"])]
  tasks = [task("a", "Ana", 9), task("b", "Ana", 9)]
  expect queue_for(two_weeks(features, tasks)).shown() == ["B 9", "A 9"]
}

test "the features to put back come by their full value, and then as they're listed" {
  less = listing.Version { name: "Less", value: 1 }
  features = [
    feature("Low", 2, ["a"]),
    feature("First", 3, ["a"]),
    feature("Too long", 9, ["b"]),
    listing.Feature { ..feature("High", Int.max_value(), ["a"]), simpler: less },
    feature("Second", 3, ["a"]),
    feature("Whole", 9, []),
  ]
  listed = two_weeks(features, [task("a", "Ana", 10), task("b", "Ana", 11)])
  cut = plan_for(
    listed,
    drops(["Second", "Too long", "Low", "First"]) + [:choose("High", :simplify)],
  )
  expect Queue.new(cut).to_put_back == [3, 1, 4, 0]
}

test "a plan that's late has nothing to put back, even a feature that would make it fit" {
  slow = listing.Version { name: "Slow", value: 1, tasks: ["b"] }
  features = [listing.Feature { ..feature("A", 2, ["a"]), simpler: slow }]
  listed = two_weeks(features, [task("a", "Ana", 10), task("b", "Ben", 15)])
  late = plan_for(listed, [:choose("A", :simplify)])
  expect Queue.new(late).to_put_back.is_empty() and late.with_put_back(0).fits()
}

test "on any project, just the features that the plan still fits with are there to put back" (
  seed: u64,
  choices: [Choice; 6],
  spare: u8,
) {
  for listed in away_or_not(seed) {
    cut = plan_after(listed, one_each(choices))
    deadline = working_dates(listed)[max(cut.schedule.length - 1, 0) + spare % 8]
    queue = Queue.new(plan_for(Listing { ..listed, deadline }, cut.decisions()))
    for at, extent in cut.extents {
      expect queue.to_put_back.has(at)
        == (extent is not :full and queue.plan.with_put_back(at).fits())
    }
  }
}

// With just f9 dropped, the order from before that cut is shorter than what a fresh search finds.
test "a feature is there to put back just when it fits, even if one search can't settle that" {
  set_time_limit(120s)
  var listed = samples.relay(6)
  best = plan_for(listed, [:choose("f9", :drop)])
  days_short = each(0, 1)
  listed.deadline = best.finish_date(days_short) else panic("there's work to do")
  queue = Queue.new(plan_for(listed, [:choose("f0", :drop), :choose("f9", :drop)]))
  expect schedule_for(best.project, best.extents).length > best.schedule.length
  expect queue.plan.fits() and queue.to_put_back.has(0) == (days_short == 0)
}

// Which of a random listing's three people this text is about, however it's punctuated.
fn people_in(who: Str) -> List<Text> {
  team: List<Text> = ["ana", "ben", "cy"]
  team.filter(name => who.lower_ascii().contains(name) or samples.has_everyone(who))
}

// More of them than a random listing can use.
fn working_dates(listed: Listing) -> List<Date> {
  dates = listed.start.through(samples.date("2027-08-01"))
  dates.filter(today => samples.is_working_day(listed.away, today))
}

fn can_work(listed: Listing, who: Str, today: Date) -> Bool {
  away = samples.who_is_away(listed.away, today)
  if samples.has_everyone(who) { return away.is_empty() }
  not people_in(who).any(person => away.contains(person))
}

// A random listing as it is, and with absences.
fn away_or_not(seed: u64) -> [Listing; 2] {
  listed = random_listing(seed)
  [listed, Listing { ..listed, away: samples.random_absences(seed, listed.start) }]
}

// Checks a schedule against the listing itself, by name.
fn expect_no_harm(listed: Listing, current: Plan) {
  var spans = Map<Text, (Int, Int)>()
  for at, span in current.schedule.spans {
    if span is some(days) {
      spans[current.project.tasks[at].name] = (days.start, days.end)
    }
  }

  for (booked, _) in current.bookings() {
    typed = listed.tasks.first_where(job => job.name == booked.name) else panic("it's listed")
    expect people_in(booked.who) == people_in(typed.person)
  }

  var ever_listed = List<Text>(), still_listed = List<Text>()
  for at, wanted in listed.features {
    ever_listed.extend(wanted.tasks)
    if current.extents[at] is :full { still_listed.extend(wanted.tasks) }
    simpler = wanted.simpler else continue
    ever_listed.extend(simpler.tasks)
    if current.extents[at] is :simpler { still_listed.extend(simpler.tasks) }
  }

  feature_work = with_earlier(listed, ever_listed)
  dates = working_dates(listed)
  staying = with_earlier(listed, still_listed)
  var busy = Set<(Text, Int)>()
  for job in listed.tasks {
    expect spans.has(job.name) == (staying.has(job.name) or not feature_work.has(job.name))
    (start, end) = spans.get(job.name) else continue
    is_worked = dates[start..end].map(today => can_work(listed, job.person, today))
    expect is_worked.count(each => each) == job.days and is_worked[0] and is_worked.last() == true
    for first in with_earlier(listed, job.after) {
      if spans.get(first) is some((_, done)) { expect done <= start }
    }

    for person in people_in(job.person) {
      for day in start..end { expect busy.add((person, day)) }
    }
  }
}

test "whatever is cut, just the work that's still wanted is scheduled, and in order" (
  seed: u64,
  choices: [Choice; 6],
) {
  for listed in away_or_not(seed) {
    for current in plans_along(listed, one_each(choices)) { expect_no_harm(listed, current) }
  }
}

// Returns a listing with two features, which have the tasks that are still wanted and all the rest.
// Each wait for a simpler version is written out in it, as the user could have done by hand.
fn with_waits_listed(listed: Listing, extents: [scope.Extent]) -> Listing {
  var wanted = List<Text>(), ever_listed = List<Text>()
  for at, each in listed.features {
    simpler = each.simpler?.tasks else []
    ever_listed.append(each.tasks + simpler)
    if extents[at] is :full { wanted.extend(each.tasks) }
    if extents[at] is :simpler { wanted.extend(simpler) }
  }

  feature_work = with_earlier(listed, ever_listed)
  var tasks = copy listed.tasks
  for edit job in tasks {
    if feature_work.has(job.name) { continue }
    earlier = with_earlier(listed, job.after)
    for at, each in listed.features {
      if extents[at] is not :simpler { continue }
      simpler = each.simpler else panic("it was taken")
      kept = with_earlier(listed, simpler.tasks)
      if each.tasks.any(name => earlier.has(name) and not kept.has(name)) {
        job.after.extend(simpler.tasks)
      }
    }
  }

  two_weeks([feature("Wanted", 1, wanted), feature("Rest", 1, ever_listed)], tasks)
}

test "whatever is taken or dropped, the plan is as if just the waits for simpler versions were listed" (
  seed: u64,
  choices: [(u8, Choice); 8],
) {
  var listed = random_listing(seed)
  shown = listed.tasks[Size(seed % 97) % listed.tasks.size].name
  listed.tasks.insert(0, task("Demo", "Cy", 2, ["Testing"]))
  listed.tasks.insert(0, task("Testing", "Ben", 1, [shown]))
  for current in plans_along(listed, choices) {
    by_hand = with_waits_listed(listed, current.extents)
    expected = plan_for(by_hand, [:choose("Rest", :drop)])
    expect current.schedule.length == expected.schedule.length
    spans = Map.of(current.bookings(), ((job, span)) => (job.name, span))
    for job in by_hand.tasks {
      span = spans.get(job.name) else continue
      for first in with_earlier(by_hand, job.after) {
        if spans.get(first) is some(done) { expect done.end <= span.start }
      }
    }
  }
}

test "on any project, the date moves by the working days that were shown" (
  seed: u64,
  choices: List<Choice>,
) {
  for listed in away_or_not(seed) {
    var queue = queue_for(listed)
    for choice in choices {
      next = queue.after(choice) else continue
      expect_no_harm(listed, next.plan)
      shown = queue.offers[0].saving(choice) else panic("it was offered")
      if choice is not :simplify { expect shown >= 0 }
      if queue.plan.finish_date() is some(before) and next.plan.finish_date() is some(after) {
        dates = min(before, after).through(max(before, after))
        between = dates.count(day => samples.is_working_day(listed.away, day)) - 1
        expect shown == if after <= before { between } else { -between }
        expect next.plan.fits() == (after <= listed.deadline)
      }

      // Opening the project again gives the same plan.
      expect plan_for(listed, next.plan.decisions()).history == next.plan.history
      queue = next
    }
  }
}
