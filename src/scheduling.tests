import random
import ./listing { Days }
import ./plan { Plan }
import ./sample_plans { plan_for }
import ./samples { date }

test "putting a feature back doesn't make another's drop add days, as a fresh search would" {
  plan = plan_for(samples.relay(6), [:choose("f0", :drop), :choose("f9", :drop)])
  after = plan.with_put_back(0)
  expect schedule_for(after.project, after.extents).length > after.uncut_length
  expect after.schedule.length <= after.uncut_length and after.cuts()[0].saving >= 0
}

test "a drop adds no days, even when a fresh search would settle for a longer schedule" {
  (seed, feature) = each((6, 9), (10, 2), (41, 2))
  var plan = plan_for(samples.relay(u64(seed)))
  searched = schedule_for(plan.project, plan.extents_after(feature, :drop))
  expect searched.length > plan.schedule.length

  shown = plan.saving(feature, :drop)
  expect shown >= 0
  plan.choose(feature, :drop)
  expect plan.schedule.length == plan.uncut_length - shown
  expect plan.schedule.lower_bound == searched.lower_bound

  // Neither keeping a feature nor opening the project again brings the longer schedule back.
  dropped = samples.parts(plan.schedule)
  plan.choose(0, :keep)
  expect samples.parts(plan.schedule) == dropped
  expect samples.parts(Plan.new(plan.project, plan.decisions()).schedule) == dropped
}

// Taking the features in the order 3, 0, 2, 7, 11, 9, 5, 6, 8, 4, 10, 1 ends on the deadline.
test "twelve features that four people can build in time aren't said to be late" {
  var listed = samples.pipeline([
    [4, 1, 2, 3],
    [6, 4, 1, 3],
    [1, 3, 5, 4],
    [1, 5, 1, 5],
    [6, 6, 2, 5],
    [5, 3, 2, 5],
    [3, 5, 4, 5],
    [1, 6, 6, 1],
    [5, 5, 3, 4],
    [3, 2, 6, 2],
    [5, 4, 1, 1],
    [4, 5, 1, 5],
  ])
  listed.deadline = date("2027-03-26")
  expect plan_for(listed).days_late() <= 0
}

// The days that a pipeline takes, with its demo, if everyone takes the features in this order.
fn days_in_turn(rows: [[Days; 4]]) -> Int {
  var ends = [0; 4]
  for row in rows {
    for at, days in row {
      ends[at] = max(ends[at], if at == 0 { 0 } else { ends[at - 1] }) + days
    }
  }

  ends[3] + 1
}

// How a student might plan one on paper: largest feature first, each slotted in where it costs
// least.
fn days_by_hand(rows: [[Days; 4]]) -> Int {
  var order = List<[Days; 4]>()
  for row in rows.sorted_by(each => -each.sum(days => Int(days))) {
    tries = List.filled_by(order.size + 1, at => order[..at] + [row] + order[at..])
    order = tries.min_by(each => days_in_turn(each)) else panic("there's a place for it")
  }

  days_in_turn(order)
}

// These are too large to settle, so a search of a fixed number of steps can't win every time.
test "a plan made by hand is seldom shorter, and never by much, before a cut or after it" {
  set_time_limit(120s)
  count = each(10, 12, 15, 20)
  var days_lost = List<Int>()
  for seed in 0..20 {
    var rng = random.new(u64(seed))
    var rows = List.filled(count, [Days(1); 4])
    for edit row in rows {
      for edit days in row { days = 1 + rng.below(6) }
    }

    var plan = plan_for(samples.pipeline(rows))
    days_lost.push(plan.schedule.length - days_by_hand(rows))
    plan.choose(0, :drop)
    days_lost.push(plan.schedule.length - days_by_hand(rows[1..]))
  }

  losses = days_lost.filter(days => days > 0)
  expect losses.size <= days_lost.size / 10 and losses.all(days => days <= 2)
}
