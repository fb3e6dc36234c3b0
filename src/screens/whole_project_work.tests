// Work for the whole project, such as a closing demo, as features are cut around it.
import system { FakeDisk }
import ../app { App }
import ../listing
import ../samples { feature, task }
import ./session { app_for, press }

with Fs, Disk, FileInfo, FileControl = FakeDisk.new()

test "a closing demo doesn't hold a dropped feature's work in the plan" {
  var state = app_for(samples.closing_demo())
  screen = press(edit state, "")
  expect screen.contains("Finishes Thu 21 Jan 2027, 4 working days late Start")
  expect screen.contains("Cut Messaging?") and screen.contains("Drop it saves 6 working days")
  expect screen.contains("Drops Chat │")
  expect press(edit state, "dw").contains("Finishes Wed 13 Jan 2027, 2 working days to spare Start")
  expect Fs.files["plan.txt"].contains(
    "Tasks dropped\n-------------\nAna  Chat  6 working days\n\n"
  )
  expect Fs.files["plan.txt"].ends_with("""
    --------
    Ana  Login  Mon 11 Jan 2027  to Tue 12 Jan 2027
    Ben  Demo   Wed 13 Jan 2027  to Wed 13 Jan 2027

    """)
}

test "testing that only the demo comes after is work for the whole project too" {
  var listed = samples.closing_demo()
  listed.tasks.push(task("Testing", "Ben", 2, ["Chat"]))
  listed.tasks[2].after = ["Testing"]
  var state = app_for(listed)
  tasks = press(edit state, "3")
  expect tasks.contains("Testing Ben 2 Chat (whole project)")
  expect tasks.contains("Demo Ben 1 Testing (whole project)")
  expect tasks.contains("Finishes Mon 25 Jan 2027")
  offer = press(edit state, "1")
  expect offer.contains("Cut Messaging?") and offer.contains("Drop it saves 6 working days")
  schedule = press(edit state, "d2")
  expect schedule.contains("Finishes Fri 15 Jan 2027, just in time Start")
  expect schedule.contains("Testing 13 Jan 14 Jan") and schedule.contains("Demo 15 Jan 15 Jan")
}

test "a closing demo brings in no work from a simpler version that hasn't been taken" {
  var listed = samples.closing_demo()
  listed.tasks.push(task("Email", "Ana", 1, ["Login"]))
  listed.tasks[2].after = ["Chat", "Email"]
  listed.features[1].simpler = listing.Version { name: "Mail link", value: 1, tasks: ["Email"] }
  var state = app_for(listed)
  expect not press(edit state, "2").contains("Email")
  offer = press(edit state, "1")
  expect offer.contains("Finishes Thu 21 Jan 2027, 4 working days late Start")
  expect offer.contains("Cut Messaging?") and offer.contains("Drop it saves 6 working days")
  expect offer.contains("Take Mail link, value 1 saves 5 working days")
  schedule = press(edit state, "s2")
  expect schedule.contains("Email 13 Jan 13 Jan") and schedule.contains("Demo 14 Jan 14 Jan")
}

test "the demo waits for the simpler version that replaces what it comes after" {
  var state = app_for(samples.mail_link())
  offer = press(edit state, "")
  expect offer.contains("Finishes Thu 21 Jan 2027, 4 working days late Start")
  expect offer.contains("Cut Messaging?") and offer.contains("Drop it saves 6 working days")
  expect offer.contains("Take Mail link, value 1 saves 4 working days")
  schedule = press(edit state, "s2")
  expect schedule.contains("Finishes Fri 15 Jan 2027, just in time Start")
  expect schedule.contains("Email 13 Jan 14 Jan") and schedule.contains("Demo 15 Jan 15 Jan")
  expect state.queue.plan.project.listing == samples.mail_link()

  // These come after nothing that was replaced.
  slides = press(edit state, "3aSlides\tCleo\t3\t \r2")
  expect slides.contains("Slides 13 Jan 15 Jan") and slides.contains("Finishes Fri 15 Jan")
}

test "the demo doesn't wait for a simpler version before it's taken, or once it's undone or dropped" {
  var listed = samples.mail_link()
  listed.tasks.push(task("Mailer", "Cleo", 9))
  listed.features[0].tasks.push("Mailer")
  listed.tasks[2].after.push("Mailer")
  var state = app_for(listed)
  offer = press(edit state, "")
  expect offer.contains("Finishes Thu 21 Jan 2027, 4 working days late Start")
  expect offer.contains("Cut Messaging?") and offer.contains("Drop it saves 0 working days")
  expect offer.contains("Take Mail link, value 1 adds 3 working days")
  expect press(edit state, "s2").contains("Demo 26 Jan 26 Jan")
  expect press(edit state, "1u") == offer
  expect press(edit state, "skr").contains("Cut Mail link?")
  expect press(edit state, "d2").contains("Demo 13 Jan 13 Jan")
}

fn demo_with_alerts() -> App {
  var listed = samples.closing_demo()
  listed.tasks.push(task("Alerts", "Ana", 1, ["Chat"]))
  listed.features.push(feature("Notices", 9, ["Alerts"]))
  app_for(listed)
}

test "another feature's work still holds a task in the plan, until that's cut too" {
  var state = demo_with_alerts()
  first = press(edit state, "")
  expect first.contains("Finishes Thu 21 Jan 2027, 4 working days late Start")
  expect first.contains("Cut Notices?") and first.contains("Drop it saves 0 working days")
  expect first.contains("Messaging value 1, saves 0")
  second = press(edit state, "d")
  expect second.contains("Cut Messaging?") and second.contains("Drop it saves 6 working days")
  expect press(edit state, "d").contains("Finishes Wed 13 Jan 2027, 2 working days to spare Start")
}

test "the demo is never given as the reason that a task stays" {
  var state = demo_with_alerts()
  expect press(edit state, "kk").contains("Leaves Chat (for Alerts)")
  expect press(edit state, "d3").contains("Chat Ana 6 Login Alerts")
}

test "a demo that's too long by itself is all that's left, and the plan isn't written" {
  var listed = samples.closing_demo()
  listed.tasks[2].days = 7
  var state = app_for(listed)
  first = press(edit state, "")
  expect first.contains("Finishes Fri 29 Jan 2027, 10 working days late Start")
  expect first.contains("Cut Messaging?") and first.contains("Drop it saves 6 working days")
  second = press(edit state, "d")
  expect second.contains("Cut Accounts?") and second.contains("Drop it saves 2 working days")
  last = press(edit state, "dw")
  expect last.contains("Finishes Tue 19 Jan 2027, 2 working days late Start")
  expect last.contains("There's no feature left to cut") and not Fs.files.has("plan.txt")
  expect press(edit state, "2").contains("Demo 11 Jan 19 Jan")
  expect state.queue.plan.bookings().size == 1
}
