import io
import random
import system { FakeDisk }
import extra/term_ui as ui
import ./listing { Listing }
import ./plan
import ./sample_plans { one_each, plan_after, plan_for, try_choice }
import ./samples { feature, task, two_weeks }
import ./screens/session {
  app_for, app_with, campus_market, clear, dialog_after, doubt, down, open_saved, press, render,
  shop_screen, up,
}
import ./storage

with Fs, Disk, FileInfo, FileControl = FakeDisk.new()

test "the bar shows what's past the deadline, and what has been saved" {
  expect shop_screen("").contains("█│█") and not shop_screen("").contains("░")
  expect shop_screen("kd").contains("█│█") and shop_screen("kd").contains("█░")
  expect shop_screen("s").contains("█│░")
}

test "a project is listed from nothing, cut and written" {
  var state = app_for(two_weeks([], []))
  expect press(edit state, "").contains("Nothing to schedule")
  _ = press(edit state, "3aServer\tAna\t12\raLink\tAna\t1\r")
  expect press(edit state, "4aChat\t5\t \tEmail\t2\t{down} \r").contains("Chat 5 Server Email full")
  expect press(edit state, "1").contains("Take Email, value 2 saves 11 working days")
  expect press(edit state, "sw4").contains("Chat 5 Server Email simpler")
  expect Fs.files["plan.txt"].contains("Simplified  Chat  saves 11 working days")
}

test "blanking a simpler version's name asks first" {
  var state = app_for(samples.mail_link())
  state.save()
  saved = io.read_text("p.json")
  blanking = "4{down}\r\t0\t\t{clear}\r"
  question = press(edit state, blanking)
  expect question.contains("This isn't a cut.") and question.contains("work for the whole project")
  dialog = press(edit state, "\x1b")
  expect dialog.contains("Value 20") and dialog.contains("Simpler version its name, if there is")
  expect press(edit state, "\x1b").contains("Messaging 2 Chat Mail link")
  expect io.read_text("p.json") == saved

  tasks = press(edit state, "{blanking}\r3")
  expect tasks.contains("Email Ana 2 Login (whole project)")
    and tasks.contains("Finishes Fri 22 Jan")
  expect press(edit state, "4").contains("Messaging 20 Chat full")
}

// The names of the features and of their simpler versions.
fn versions(state: App) -> List<Text> {
  features = state.queue.plan.project.listing.features
  features.map(each => each.name) + features.filter_map(each => each.simpler?.name)
}

test "whatever is typed for a feature, I'm warned just when a version would be lost" (
  seed: u64,
  pick: u8,
  is_taken: Bool,
) {
  listed = samples.random_listing(seed)
  if listed.features.is_empty() { return }
  at = Size(pick % listed.features.size)
  var current = plan_for(listed)
  if is_taken { _ = try_choice(edit current, at, :simplify) }

  for name in ["", " ", "\u{a0}", "Less"] {
    for value in ["", "7"] {
      Fs.files.clear()
      var state = app_with(current)
      count = versions(state).size
      keys = "4{down.repeat(at)}\r\t{clear}{value}\t\t{clear}{name}\r"
      is_warned = press(edit state, keys).contains("This isn't a cut.")
      expect versions(state).size >= count
      if not is_warned { continue }

      expect storage.encode(state.queue.plan) == storage.encode(current)
        and not Fs.files.has("p.json")
      expect press(edit state, "\x1b\r").contains("This isn't a cut.")
      _ = press(edit state, "\r")
      expect versions(state).size == count - 1 and state.form is none
    }
  }
}

const leaves_the_plan = "This takes work for the whole project out of the plan:"
const is_never_cut = "This turns a feature's work into work for the whole project:"

// The rows of a dialog that follow this heading, as far as its next sentence or its keys.
fn asked(dialog: Str, heading: Str) -> List<Text> {
  (_, some(below)) = dialog.cut_text(heading) else return []
  rows = below.lines()[1..].map(row => "{row}")
  end = rows.find_where(row => ["This ", "Remove ", "enter "].any(start => row.starts_with(start)))
  rows[..end else panic("the keys are shown")]
}

test "I'm asked before a task's new wait takes work for the whole project out of the plan" {
  var state = app_for(samples.one_cut_too_many())
  added = press(edit state, "t\t{clear}2027-02-26\r3aSecurity review\tAna\t10\r")
  expect state.form is none and added.contains("Finishes Fri 12 Feb 2027")
  saved = io.read_text("p.json")

  question = dialog_after(edit state, "{up}\r\t\t\t{down.repeat(4)} \r")
  expect asked(question, leaves_the_plan) == ["Security review"]
  dialog = press(edit state, "\x1b")
  expect dialog.contains("Name Email") and dialog.contains("[x] Security review")
  expect dialog.contains("Finishes Fri 12 Feb 2027") and io.read_text("p.json") == saved
  expect press(edit state, "\r\r").contains("Finishes Fri 29 Jan 2027") and state.form is none
}

test "I'm not asked about a task that I tick in the feature's own dialog" {
  var state = app_for(samples.with_review())
  screen = press(edit state, "4{down.repeat(3)}\r{"\t".repeat(5)}{down.repeat(5)} \r")
  expect state.form is none and screen.contains("Finishes Fri 29 Jan 2027")
}

const untick_chat = "4{down}{down}{down}\r\t\t{down}{down}{down} \r"

test "I'm asked before a dropped feature's task comes back as work for the whole project" {
  var state = app_for(samples.one_cut_too_many())
  expect press(edit state, "ddd").contains("Finishes Wed 13 Jan 2027")
  saved = io.read_text("p.json")
  expect asked(dialog_after(edit state, untick_chat), is_never_cut) == ["Chat"]
  dialog = press(edit state, "\x1b")
  expect dialog.contains("Needs nothing") and dialog.contains("Finishes Wed 13 Jan 2027")
  expect io.read_text("p.json") == saved
  expect press(edit state, "\r\r").contains("Finishes Tue 26 Jan 2027, 3 working days late")
}

test "I'm asked that even if nothing is cut, but not about a new value" {
  var state = app_for(samples.one_cut_too_many())
  expect press(edit state, "4{down.repeat(3)}\r\t0\r").contains("Messaging 150")
  expect state.form is none
  expect asked(dialog_after(edit state, untick_chat), is_never_cut) == ["Chat"]
}

// Messaging is dropped. Its dialog is open, with a new tick for a task that comes after `leaving`
// others. Its simpler version, which has `joining` tasks, has been blanked.
fn crowded_edit(leaving: Size, joining: Size, name: Str = "Job") -> App {
  reviews = List.filled_by(leaving, at => task("{name} out {at}", "Ana", 1))
  emails = List.filled_by(joining, at => task("{name} in {at}", "Ana", 1))
  simpler = listing.Version { name: "Mail link", value: 1, tasks: emails.map(each => each.name) }
  last = task("Last", "Ana", 1, reviews.map(each => each.name))
  listed = two_weeks(
    [listing.Feature { ..feature("Messaging", 1, []), simpler }],
    [last] + reviews + emails,
  )
  var state = app_for(listed, [:choose("Messaging", :drop)])
  _ = press(edit state, "4\r\t\t \t{clear}")
  state
}

// How many tasks a question's list names, and how many more it counts.
fn named_and_counted(rows: [Text]) -> (Int, Int) {
  last = rows.last() else return (0, 0)
  counted = last.trim_prefix("and ").cut(' ').0.to_int() else 0
  (rows.count(row => row.starts_with("Job")), counted)
}

test "on any height of screen, one question says it all, and counts what it has no room to name" {
  (leaving, joining) = each((1, 1), (30, 1), (2, 30), (30, 30))
  name = each("Job", "Job whose name is so long that it has to be wrapped onto a second row")
  var state = crowded_edit(leaving, joining, name)
  rows = each(8, 9, 12, 13, 14, 17, 24)
  screen = dialog_after(edit state, "\r", rows: rows)
  expect screen.contains(`Remove the simpler version "Mail link"?`)
    and screen.contains("esc cancel")
  (named_out, more_out) = named_and_counted(asked(screen, leaves_the_plan))
  (named_in, more_in) = named_and_counted(asked(screen, is_never_cut))
  expect named_out + more_out == leaving and named_in + more_in == joining
  if rows >= 11 { expect screen.contains("the full version takes its place") }
  if rows == 24 and name == "Job" {
    expect named_out + named_in == match leaving + joining {
      2 => 2
      60 => 13
      else => 14
    }
  }

  _ = press(edit state, "\r")
  expect state.form is none and state.question is none
}

test "an edit that's refused gets no question" {
  var state = crowded_edit(leaving: 1, joining: 1)
  expect press(edit state, "{clear}\r").contains("A feature's name can't be blank.")
  expect state.question is none
}

// The names of the tasks that are work for the whole project, going by the listing alone.
fn project_work(listed: Listing) -> List<Text> {
  ticked = listed.features.flat_map(each => each.tasks + (each.simpler?.tasks else []))
  feature_work = samples.with_earlier(listed, ticked)
  listed.tasks.map(each => each.name).filter(name => not feature_work.has(name))
}

fn toggle(edit ticks: List<Text>, name: Text) {
  if ticks.has(name) { ticks.retain(each => each != name) } else { ticks.push(name) }
}

// The dialog of each task and feature, and of a new one, with other ticks and perhaps other names.
fn drawn_forms(listed: Listing, seed: u64) -> List<forms.Form> {
  var rng = random.new(seed)
  var drawn: List<forms.Form> = [forms.for_new_task(), forms.for_new_feature()]
  for at in 0..listed.tasks.size { drawn.push(forms.for_task(listed, at)) }
  for at in 0..listed.features.size { drawn.push(forms.for_feature(listed, at)) }
  for edit form in drawn {
    names = List.filled_by(2, _ => listed.tasks[rng.below(listed.tasks.size)].name)
    if edit form is :task(typed) {
      if rng.below(2) == 0 { typed.after.clear() }
      toggle(edit typed.after, names[0])
      if typed.at is none or rng.below(2) == 0 { typed.name = "New" }
      (typed.person, typed.days) = ("Ana", "1")
    } else if edit form is :feature(typed) {
      if rng.below(2) == 0 { typed.full.tasks.clear() }
      toggle(edit typed.full.tasks, names[0])
      toggle(edit typed.simpler.tasks, names[1])
      (typed.full.name, typed.full.value) = ("New", "1")
      (typed.simpler.name, typed.simpler.value) = (if rng.below(3) == 0 { "" } else { "Less" }, "1")
    }
  }

  drawn
}

test "whatever is cut and ticked, one question names just the work that would go or come" (
  seed: u64,
  choices: [plan.Choice; 6],
) {
  // With fewer ticks, more of the work is for the whole project, or hangs on just one of them.
  var listed = samples.random_listing(seed)
  for edit wanted in listed.features { wanted.tasks.truncate(1) }
  current = plan_after(listed, one_each(choices))
  for form in drawn_forms(listed, seed) {
    Fs.files.clear()
    var state = app_with(current)
    state.form = form
    screen = dialog_after(edit state, "\r", rows: 40)
    is_asked = state.question is not none
    if state.form is not none {
      expect storage.encode(state.queue.plan) == storage.encode(current)
      expect not Fs.files.has("p.json") and is_asked != screen.contains("wait for each other")
      if not is_asked { continue }
      _ = press(edit state, "\x1b")
      expect state.form == form and dialog_after(edit state, "\r", rows: 40) == screen
      _ = press(edit state, "\r")
      expect state.form is none and state.question is none
    }

    edited = state.queue.plan.project.listing
    scheduled = state.queue.plan.bookings().map(((booked, _)) => booked.name)
    var ticked = List<Text>(), gone = List<Text>(), come = List<Text>()
    if form is :feature(typed) {
      ticked = typed.full.tasks + if typed.has_simpler() { typed.simpler.tasks } else { [] }
    }

    for at, job in listed.tasks {
      name = edited.tasks[at].name
      if not project_work(listed).has(job.name) {
        if project_work(edited).has(name) { come.push(name) }
      } else if not scheduled.has(name) and not ticked.has(name) {
        gone.push(name)
      }
    }

    is_blanked = edited.features.count(each => each.simpler is not none)
      < listed.features.count(each => each.simpler is not none)
    expect asked(screen, leaves_the_plan) == gone and asked(screen, is_never_cut) == come
    expect screen.contains("Remove the simpler version") == is_blanked
    expect is_asked == (is_blanked or not gone.is_empty() or not come.is_empty())
  }
}

test "a closing demo doesn't hold a dropped feature's work in the plan" {
  var state = app_for(samples.closing_demo())
  screen = press(edit state, "")
  expect screen.contains("Finishes Thu 21 Jan 2027, 4 working days late Start")
  expect screen.contains("Cut Messaging?") and screen.contains("Drop it saves 6 working days")
  expect screen.contains("Drops Chat │")
  expect press(edit state, "dw").contains("Finishes Wed 13 Jan 2027, 2 working days to spare Start")
  expect Fs.files["plan.txt"].contains(
    "Tasks dropped\n-------------\nAna  Chat  6 working days\n\n"
  )
  expect Fs.files["plan.txt"].ends_with("""
    --------
    Ana  Login  Mon 11 Jan 2027  to Tue 12 Jan 2027
    Ben  Demo   Wed 13 Jan 2027  to Wed 13 Jan 2027

    """)
}

test "testing that only the demo comes after is work for the whole project too" {
  var listed = samples.closing_demo()
  listed.tasks.push(task("Testing", "Ben", 2, ["Chat"]))
  listed.tasks[2].after = ["Testing"]
  var state = app_for(listed)
  tasks = press(edit state, "3")
  expect tasks.contains("Testing Ben 2 Chat (whole project)")
  expect tasks.contains("Demo Ben 1 Testing (whole project)")
  expect tasks.contains("Finishes Mon 25 Jan 2027")
  offer = press(edit state, "1")
  expect offer.contains("Cut Messaging?") and offer.contains("Drop it saves 6 working days")
  schedule = press(edit state, "d2")
  expect schedule.contains("Finishes Fri 15 Jan 2027, just in time Start")
  expect schedule.contains("Testing 13 Jan 14 Jan") and schedule.contains("Demo 15 Jan 15 Jan")
}

test "a closing demo brings in no work from a simpler version that hasn't been taken" {
  var listed = samples.closing_demo()
  listed.tasks.push(task("Email", "Ana", 1, ["Login"]))
  listed.tasks[2].after = ["Chat", "Email"]
  listed.features[1].simpler = listing.Version { name: "Mail link", value: 1, tasks: ["Email"] }
  var state = app_for(listed)
  expect not press(edit state, "2").contains("Email")
  offer = press(edit state, "1")
  expect offer.contains("Finishes Thu 21 Jan 2027, 4 working days late Start")
  expect offer.contains("Cut Messaging?") and offer.contains("Drop it saves 6 working days")
  expect offer.contains("Take Mail link, value 1 saves 5 working days")
  schedule = press(edit state, "s2")
  expect schedule.contains("Email 13 Jan 13 Jan") and schedule.contains("Demo 14 Jan 14 Jan")
}

test "the demo waits for the simpler version that replaces what it comes after" {
  var state = app_for(samples.mail_link())
  offer = press(edit state, "")
  expect offer.contains("Finishes Thu 21 Jan 2027, 4 working days late Start")
  expect offer.contains("Cut Messaging?") and offer.contains("Drop it saves 6 working days")
  expect offer.contains("Take Mail link, value 1 saves 4 working days")
  schedule = press(edit state, "s2")
  expect schedule.contains("Finishes Fri 15 Jan 2027, just in time Start")
  expect schedule.contains("Email 13 Jan 14 Jan") and schedule.contains("Demo 15 Jan 15 Jan")
  expect state.queue.plan.project.listing == samples.mail_link()

  // These come after nothing that was replaced.
  slides = press(edit state, "3aSlides\tCleo\t3\t \r2")
  expect slides.contains("Slides 13 Jan 15 Jan") and slides.contains("Finishes Fri 15 Jan")
}

test "the demo doesn't wait for a simpler version before it's taken, or once it's undone or dropped" {
  var listed = samples.mail_link()
  listed.tasks.push(task("Mailer", "Cleo", 9))
  listed.features[0].tasks.push("Mailer")
  listed.tasks[2].after.push("Mailer")
  var state = app_for(listed)
  offer = press(edit state, "")
  expect offer.contains("Finishes Thu 21 Jan 2027, 4 working days late Start")
  expect offer.contains("Cut Messaging?") and offer.contains("Drop it saves 0 working days")
  expect offer.contains("Take Mail link, value 1 adds 3 working days")
  expect press(edit state, "s2").contains("Demo 26 Jan 26 Jan")
  expect press(edit state, "1u") == offer
  expect press(edit state, "skr").contains("Cut Mail link?")
  expect press(edit state, "d2").contains("Demo 13 Jan 13 Jan")
}

fn demo_with_alerts() -> App {
  var listed = samples.closing_demo()
  listed.tasks.push(task("Alerts", "Ana", 1, ["Chat"]))
  listed.features.push(feature("Notices", 9, ["Alerts"]))
  app_for(listed)
}

test "another feature's work still holds a task in the plan, until that's cut too" {
  var state = demo_with_alerts()
  first = press(edit state, "")
  expect first.contains("Finishes Thu 21 Jan 2027, 4 working days late Start")
  expect first.contains("Cut Notices?") and first.contains("Drop it saves 0 working days")
  expect first.contains("Messaging value 1, saves 0")
  second = press(edit state, "d")
  expect second.contains("Cut Messaging?") and second.contains("Drop it saves 6 working days")
  expect press(edit state, "d").contains("Finishes Wed 13 Jan 2027, 2 working days to spare Start")
}

test "the demo is never given as the reason that a task stays" {
  var state = demo_with_alerts()
  expect press(edit state, "kk").contains("Leaves Chat (for Alerts)")
  expect press(edit state, "d3").contains("Chat Ana 6 Login Alerts")
}

test "a demo that's too long by itself is all that's left, and the plan isn't written" {
  var listed = samples.closing_demo()
  listed.tasks[2].days = 7
  var state = app_for(listed)
  first = press(edit state, "")
  expect first.contains("Finishes Fri 29 Jan 2027, 10 working days late Start")
  expect first.contains("Cut Messaging?") and first.contains("Drop it saves 6 working days")
  second = press(edit state, "d")
  expect second.contains("Cut Accounts?") and second.contains("Drop it saves 2 working days")
  last = press(edit state, "dw")
  expect last.contains("Finishes Tue 19 Jan 2027, 2 working days late Start")
  expect last.contains("There's no feature left to cut") and not Fs.files.has("plan.txt")
  expect press(edit state, "2").contains("Demo 11 Jan 19 Jan")
  expect state.queue.plan.bookings().size == 1
}

test "every page and the written plan say when a shorter schedule may exist" {
  set_time_limit(120s)
  var listed = samples.relay(1)
  listed.deadline = samples.date(each("2027-01-22", "2028-01-01"))
  var state = app_for(listed)
  for page in Page.all { expect press(edit state, "{page.key}").contains(doubt) }
  if state.queue.plan.fits() {
    _ = press(edit state, "1w")
    expect Fs.files["plan.txt"].contains(doubt)
    expect press(edit state, "w").contains("The plan and its cuts are in plan.txt")
  }
}

// The order of the listing changes where the search looks, but not which schedules there are.
test "a finish is never shown as certain if the same project, listed backward, finishes sooner" {
  set_time_limit(120s)
  var listed = samples.relay(u64(each(0..8)))
  listed.deadline = samples.date("2028-01-01")
  backward = Listing { ..listed, tasks: listed.tasks.reversed() }
  var states = [app_for(listed), app_for(backward)]
  earliest = min(states[0].queue.plan.schedule.length, states[1].queue.plan.schedule.length)
  for edit state in states {
    if state.queue.plan.schedule.length > earliest { expect press(edit state, "").contains(doubt) }
  }
}

test "a small project's finish isn't in doubt, whatever is cut" (seed: u8, keys: [u8; 6]) {
  Fs.files.clear()
  var state = app_for(samples.random_listing(u64(seed)))
  for key in keys {
    expect not press(edit state, ["d", "s", "k", "u"][key % 4]).contains(doubt)
  }
}

// Few drawn projects are like this one, whose shared tasks can go in almost any order.
test "even twelve tasks can be more than the search can settle, and it says so" {
  var state = app_for(samples.random_listing(36221))
  expect press(edit state, "").contains(doubt)
}

test "nothing says so of a finish that's known to be the earliest" {
  (listed, keys) =
    each((campus_market(), "sddsw"), (samples.teamwork(), "dw"), (samples.mail_link(), "dusw"))
  var state = app_for(listed)
  for key in keys.chars {
    for page in Page.all { expect not press(edit state, "{page.key}").contains(doubt) }
    expect not press(edit state, "1{key}").contains(doubt)
  }

  expect not Fs.files["plan.txt"].contains(doubt)
}

test "a saved project keeps its decisions, even one that it no longer needs in order to fit" {
  saved = open_saved("""
    \{"project": \{"start": "2027-01-11", "deadline": "2027-01-15",
      "features": [
        \{"name": "Accounts", "value": 9, "tasks": ["Login"]},
        \{"name": "Messaging", "value": 1, "tasks": ["Chat"]}],
      "tasks": [
        \{"name": "Login", "person": "Ana", "days": 2, "after": []},
        \{"name": "Chat", "person": "Ana", "days": 6, "after": ["Login"]},
        \{"name": "Demo", "person": "Ben", "days": 1, "after": ["Chat"]}]},
     "decisions": [\{"choose": ["Messaging", "drop"]}, \{"choose": ["Accounts", "drop"]}]}
    """)
  expect saved.decisions() == [:choose("Messaging", :drop), :choose("Accounts", :drop)]
  expect saved.history.map(step => step.saving) == [6, 2]
}

test "all five pages and the deadline fit in the top line" {
  expect shop_screen("{each(Page.all).key}").lines()[0]
    == "1 Cut 2 Schedule 3 Tasks 4 Features 5 Away Deadline Fri 22 Jan 2027"
}

const some_keys = [
  "1",
  "2",
  "3",
  "4",
  "5",
  "a",
  "x",
  "t",
  "d",
  "s",
  "k",
  "u",
  "r",
  "w",
  "b",
  "4{down}b",
  " ",
  "\t",
  "\r",
  "\x1b",
  down,
  clear,
  "z\t1\t1\r",
  "5aAna\t2027-01-12\t2027-01-20\r",
]

test "whatever is pressed, on any size of screen, the file has what's shown" (
  keys: [u8; 30],
  columns: u8,
  rows: u8,
) {
  var state = app_for(samples.shop()), session = ui.Session.new((columns % 100, rows % 30))
  state.save()
  for key in keys {
    session.send_keys(some_keys[key % some_keys.size])
    _ = render(edit session, edit state)
  }

  expect Fs.files["p.json"] == storage.encode(state.queue.plan)
}
