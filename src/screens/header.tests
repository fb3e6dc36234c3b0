// The lines above every page: the pages' names, the bar and the doubt about the finish.
import system { FakeDisk }
import ../app { Page }
import ../listing { Listing }
import ../samples
import ./session { app_for, campus_market, doubt, press, shop_screen }

with Fs, Disk, FileInfo, FileControl = FakeDisk.new()

test "all five pages and the deadline fit in the top line" {
  expect shop_screen("{each(Page.all).key}").lines()[0]
    == "1 Cut 2 Schedule 3 Tasks 4 Features 5 Away Deadline Fri 22 Jan 2027"
}

test "the bar shows what's past the deadline, and what has been saved" {
  expect shop_screen("").contains("█│█") and not shop_screen("").contains("░")
  expect shop_screen("kd").contains("█│█") and shop_screen("kd").contains("█░")
  expect shop_screen("s").contains("█│░")
}

test "every page and the written plan say when a shorter schedule may exist" {
  set_time_limit(120s)
  var listed = samples.relay(1)
  listed.deadline = samples.date(each("2027-01-22", "2028-01-01"))
  var state = app_for(listed)
  for page in Page.all { expect press(edit state, "{page.key}").contains(doubt) }
  if state.queue.plan.fits() {
    _ = press(edit state, "1w")
    expect Fs.files["plan.txt"].contains(doubt)
    expect press(edit state, "w").contains("The plan and its cuts are in plan.txt")
  }
}

// The order of the listing changes where the search looks, but not which schedules there are.
test "a finish is never shown as certain if the same project, listed backward, finishes sooner" {
  set_time_limit(120s)
  var listed = samples.relay(u64(each(0..8)))
  listed.deadline = samples.date("2028-01-01")
  backward = Listing { ..listed, tasks: listed.tasks.reversed() }
  var states = [app_for(listed), app_for(backward)]
  earliest = min(states[0].queue.plan.schedule.length, states[1].queue.plan.schedule.length)
  for edit state in states {
    if state.queue.plan.schedule.length > earliest { expect press(edit state, "").contains(doubt) }
  }
}

test "a small project's finish isn't in doubt, whatever is cut" (seed: u8, keys: [u8; 6]) {
  Fs.files.clear()
  var state = app_for(samples.random_listing(u64(seed)))
  for key in keys {
    expect not press(edit state, ["d", "s", "k", "u"][key % 4]).contains(doubt)
  }
}

// Few drawn projects are like this one, whose shared tasks can go in almost any order.
test "even twelve tasks can be more than the search can settle, and it says so" {
  var state = app_for(samples.random_listing(36221))
  expect press(edit state, "").contains(doubt)
}

test "nothing says so of a finish that's known to be the earliest" {
  (listed, keys) =
    each((campus_market(), "sddsw"), (samples.teamwork(), "dw"), (samples.mail_link(), "dusw"))
  var state = app_for(listed)
  for key in keys.chars {
    for page in Page.all { expect not press(edit state, "{page.key}").contains(doubt) }
    expect not press(edit state, "1{key}").contains(doubt)
  }

  expect not Fs.files["plan.txt"].contains(doubt)
}
