import system { FakeDisk }
import extra/term_ui as ui
import ./listing { Listing }
import ./samples { feature, task, two_weeks }
import ./screens/session {
  app_for, campus_market, clear, doubt, down, open_saved, press, render, shop_screen,
}
import ./storage

with Fs, Disk, FileInfo, FileControl = FakeDisk.new()

test "the bar shows what's past the deadline, and what has been saved" {
  expect shop_screen("").contains("█│█") and not shop_screen("").contains("░")
  expect shop_screen("kd").contains("█│█") and shop_screen("kd").contains("█░")
  expect shop_screen("s").contains("█│░")
}

test "a project is listed from nothing, cut and written" {
  var state = app_for(two_weeks([], []))
  expect press(edit state, "").contains("Nothing to schedule")
  _ = press(edit state, "3aServer\tAna\t12\raLink\tAna\t1\r")
  expect press(edit state, "4aChat\t5\t \tEmail\t2\t{down} \r").contains("Chat 5 Server Email full")
  expect press(edit state, "1").contains("Take Email, value 2 saves 11 working days")
  expect press(edit state, "sw4").contains("Chat 5 Server Email simpler")
  expect Fs.files["plan.txt"].contains("Simplified  Chat  saves 11 working days")
}

test "a closing demo doesn't hold a dropped feature's work in the plan" {
  var state = app_for(samples.closing_demo())
  screen = press(edit state, "")
  expect screen.contains("Finishes Thu 21 Jan 2027, 4 working days late Start")
  expect screen.contains("Cut Messaging?") and screen.contains("Drop it saves 6 working days")
  expect screen.contains("Drops Chat │")
  expect press(edit state, "dw").contains("Finishes Wed 13 Jan 2027, 2 working days to spare Start")
  expect Fs.files["plan.txt"].contains(
    "Tasks dropped\n-------------\nAna  Chat  6 working days\n\n"
  )
  expect Fs.files["plan.txt"].ends_with("""
    --------
    Ana  Login  Mon 11 Jan 2027  to Tue 12 Jan 2027
    Ben  Demo   Wed 13 Jan 2027  to Wed 13 Jan 2027

    """)
}

test "testing that only the demo comes after is work for the whole project too" {
  var listed = samples.closing_demo()
  listed.tasks.push(task("Testing", "Ben", 2, ["Chat"]))
  listed.tasks[2].after = ["Testing"]
  var state = app_for(listed)
  tasks = press(edit state, "3")
  expect tasks.contains("Testing Ben 2 Chat (whole project)")
  expect tasks.contains("Demo Ben 1 Testing (whole project)")
  expect tasks.contains("Finishes Mon 25 Jan 2027")
  offer = press(edit state, "1")
  expect offer.contains("Cut Messaging?") and offer.contains("Drop it saves 6 working days")
  schedule = press(edit state, "d2")
  expect schedule.contains("Finishes Fri 15 Jan 2027, just in time Start")
  expect schedule.contains("Testing 13 Jan 14 Jan") and schedule.contains("Demo 15 Jan 15 Jan")
}

test "a closing demo brings in no work from a simpler version that hasn't been taken" {
  var listed = samples.closing_demo()
  listed.tasks.push(task("Email", "Ana", 1, ["Login"]))
  listed.tasks[2].after = ["Chat", "Email"]
  listed.features[1].simpler = listing.Version { name: "Mail link", value: 1, tasks: ["Email"] }
  var state = app_for(listed)
  expect not press(edit state, "2").contains("Email")
  offer = press(edit state, "1")
  expect offer.contains("Finishes Thu 21 Jan 2027, 4 working days late Start")
  expect offer.contains("Cut Messaging?") and offer.contains("Drop it saves 6 working days")
  expect offer.contains("Take Mail link, value 1 saves 5 working days")
  schedule = press(edit state, "s2")
  expect schedule.contains("Email 13 Jan 13 Jan") and schedule.contains("Demo 14 Jan 14 Jan")
}

test "the demo waits for the simpler version that replaces what it comes after" {
  var state = app_for(samples.mail_link())
  offer = press(edit state, "")
  expect offer.contains("Finishes Thu 21 Jan 2027, 4 working days late Start")
  expect offer.contains("Cut Messaging?") and offer.contains("Drop it saves 6 working days")
  expect offer.contains("Take Mail link, value 1 saves 4 working days")
  schedule = press(edit state, "s2")
  expect schedule.contains("Finishes Fri 15 Jan 2027, just in time Start")
  expect schedule.contains("Email 13 Jan 14 Jan") and schedule.contains("Demo 15 Jan 15 Jan")
  expect state.queue.plan.project.listing == samples.mail_link()

  // These come after nothing that was replaced.
  slides = press(edit state, "3aSlides\tCleo\t3\t \r2")
  expect slides.contains("Slides 13 Jan 15 Jan") and slides.contains("Finishes Fri 15 Jan")
}

test "the demo doesn't wait for a simpler version before it's taken, or once it's undone or dropped" {
  var listed = samples.mail_link()
  listed.tasks.push(task("Mailer", "Cleo", 9))
  listed.features[0].tasks.push("Mailer")
  listed.tasks[2].after.push("Mailer")
  var state = app_for(listed)
  offer = press(edit state, "")
  expect offer.contains("Finishes Thu 21 Jan 2027, 4 working days late Start")
  expect offer.contains("Cut Messaging?") and offer.contains("Drop it saves 0 working days")
  expect offer.contains("Take Mail link, value 1 adds 3 working days")
  expect press(edit state, "s2").contains("Demo 26 Jan 26 Jan")
  expect press(edit state, "1u") == offer
  expect press(edit state, "skr").contains("Cut Mail link?")
  expect press(edit state, "d2").contains("Demo 13 Jan 13 Jan")
}

fn demo_with_alerts() -> App {
  var listed = samples.closing_demo()
  listed.tasks.push(task("Alerts", "Ana", 1, ["Chat"]))
  listed.features.push(feature("Notices", 9, ["Alerts"]))
  app_for(listed)
}

test "another feature's work still holds a task in the plan, until that's cut too" {
  var state = demo_with_alerts()
  first = press(edit state, "")
  expect first.contains("Finishes Thu 21 Jan 2027, 4 working days late Start")
  expect first.contains("Cut Notices?") and first.contains("Drop it saves 0 working days")
  expect first.contains("Messaging value 1, saves 0")
  second = press(edit state, "d")
  expect second.contains("Cut Messaging?") and second.contains("Drop it saves 6 working days")
  expect press(edit state, "d").contains("Finishes Wed 13 Jan 2027, 2 working days to spare Start")
}

test "the demo is never given as the reason that a task stays" {
  var state = demo_with_alerts()
  expect press(edit state, "kk").contains("Leaves Chat (for Alerts)")
  expect press(edit state, "d3").contains("Chat Ana 6 Login Alerts")
}

test "a demo that's too long by itself is all that's left, and the plan isn't written" {
  var listed = samples.closing_demo()
  listed.tasks[2].days = 7
  var state = app_for(listed)
  first = press(edit state, "")
  expect first.contains("Finishes Fri 29 Jan 2027, 10 working days late Start")
  expect first.contains("Cut Messaging?") and first.contains("Drop it saves 6 working days")
  second = press(edit state, "d")
  expect second.contains("Cut Accounts?") and second.contains("Drop it saves 2 working days")
  last = press(edit state, "dw")
  expect last.contains("Finishes Tue 19 Jan 2027, 2 working days late Start")
  expect last.contains("There's no feature left to cut") and not Fs.files.has("plan.txt")
  expect press(edit state, "2").contains("Demo 11 Jan 19 Jan")
  expect state.queue.plan.bookings().size == 1
}

test "every page and the written plan say when a shorter schedule may exist" {
  set_time_limit(120s)
  var listed = samples.relay(1)
  listed.deadline = samples.date(each("2027-01-22", "2028-01-01"))
  var state = app_for(listed)
  for page in Page.all { expect press(edit state, "{page.key}").contains(doubt) }
  if state.queue.plan.fits() {
    _ = press(edit state, "1w")
    expect Fs.files["plan.txt"].contains(doubt)
    expect press(edit state, "w").contains("The plan and its cuts are in plan.txt")
  }
}

// The order of the listing changes where the search looks, but not which schedules there are.
test "a finish is never shown as certain if the same project, listed backward, finishes sooner" {
  set_time_limit(120s)
  var listed = samples.relay(u64(each(0..8)))
  listed.deadline = samples.date("2028-01-01")
  backward = Listing { ..listed, tasks: listed.tasks.reversed() }
  var states = [app_for(listed), app_for(backward)]
  earliest = min(states[0].queue.plan.schedule.length, states[1].queue.plan.schedule.length)
  for edit state in states {
    if state.queue.plan.schedule.length > earliest { expect press(edit state, "").contains(doubt) }
  }
}

test "a small project's finish isn't in doubt, whatever is cut" (seed: u8, keys: [u8; 6]) {
  Fs.files.clear()
  var state = app_for(samples.random_listing(u64(seed)))
  for key in keys {
    expect not press(edit state, ["d", "s", "k", "u"][key % 4]).contains(doubt)
  }
}

// Few drawn projects are like this one, whose shared tasks can go in almost any order.
test "even twelve tasks can be more than the search can settle, and it says so" {
  var state = app_for(samples.random_listing(36221))
  expect press(edit state, "").contains(doubt)
}

test "nothing says so of a finish that's known to be the earliest" {
  (listed, keys) =
    each((campus_market(), "sddsw"), (samples.teamwork(), "dw"), (samples.mail_link(), "dusw"))
  var state = app_for(listed)
  for key in keys.chars {
    for page in Page.all { expect not press(edit state, "{page.key}").contains(doubt) }
    expect not press(edit state, "1{key}").contains(doubt)
  }

  expect not Fs.files["plan.txt"].contains(doubt)
}

test "a saved project keeps its decisions, even one that it no longer needs in order to fit" {
  saved = open_saved("""
    \{"project": \{"start": "2027-01-11", "deadline": "2027-01-15",
      "features": [
        \{"name": "Accounts", "value": 9, "tasks": ["Login"]},
        \{"name": "Messaging", "value": 1, "tasks": ["Chat"]}],
      "tasks": [
        \{"name": "Login", "person": "Ana", "days": 2, "after": []},
        \{"name": "Chat", "person": "Ana", "days": 6, "after": ["Login"]},
        \{"name": "Demo", "person": "Ben", "days": 1, "after": ["Chat"]}]},
     "decisions": [\{"choose": ["Messaging", "drop"]}, \{"choose": ["Accounts", "drop"]}]}
    """)
  expect saved.decisions() == [:choose("Messaging", :drop), :choose("Accounts", :drop)]
  expect saved.history.map(step => step.saving) == [6, 2]
}

test "all five pages and the deadline fit in the top line" {
  expect shop_screen("{each(Page.all).key}").lines()[0]
    == "1 Cut 2 Schedule 3 Tasks 4 Features 5 Away Deadline Fri 22 Jan 2027"
}

const some_keys = [
  "1",
  "2",
  "3",
  "4",
  "5",
  "a",
  "x",
  "t",
  "d",
  "s",
  "k",
  "u",
  "r",
  "w",
  "b",
  "4{down}b",
  " ",
  "\t",
  "\r",
  "\x1b",
  down,
  clear,
  "z\t1\t1\r",
  "5aAna\t2027-01-12\t2027-01-20\r",
]

test "whatever is pressed, on any size of screen, the file has what's shown" (
  keys: [u8; 30],
  columns: u8,
  rows: u8,
) {
  var state = app_for(samples.shop()), session = ui.Session.new((columns % 100, rows % 30))
  state.save()
  for key in keys {
    session.send_keys(some_keys[key % some_keys.size])
    _ = render(edit session, edit state)
  }

  expect Fs.files["p.json"] == storage.encode(state.queue.plan)
}
