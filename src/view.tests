import io
import random
import system { FakeDisk }
import extra/term_ui as ui
import ./listing { Listing }
import ./plan
import ./sample_plans { one_each, plan_after, plan_for, try_choice }
import ./samples { away, feature, task, two_weeks }
import ./screens/session {
  add_absence, app_for, app_with, ben_on_mondays_and_fridays, campus_market, clear, dialog_after,
  doubt, down, named_to_put_back, open_saved, press, put_back, render, reopened, shop_screen, up,
}
import ./storage

with Fs, Disk, FileInfo, FileControl = FakeDisk.new()

test "the bar shows what's past the deadline, and what has been saved" {
  expect shop_screen("").contains("█│█") and not shop_screen("").contains("░")
  expect shop_screen("kd").contains("█│█") and shop_screen("kd").contains("█░")
  expect shop_screen("s").contains("█│░")
}

test "a later deadline can make the plan fit" {
  screen = shop_screen("t\t{clear}2027-02-05\r")
  expect screen.contains("2 working days to spare") and screen.contains("It fits")
}

test "a date that's wrong is refused, and what was typed stays" {
  screen = shop_screen("t\t{clear}quick\r")
  expect screen.contains("Write the deadline as a date") and screen.contains("Deadline quick")
  expect shop_screen("t\t{clear}2027-01-01\r").contains("The deadline is before the start.")
  expect shop_screen("t\t{clear}2028-01-01\x1b") == shop_screen("")
}

test "a project is listed from nothing, cut and written" {
  var state = app_for(two_weeks([], []))
  expect press(edit state, "").contains("Nothing to schedule")
  _ = press(edit state, "3aServer\tAna\t12\raLink\tAna\t1\r")
  expect press(edit state, "4aChat\t5\t \tEmail\t2\t{down} \r").contains("Chat 5 Server Email full")
  expect press(edit state, "1").contains("Take Email, value 2 saves 11 working days")
  expect press(edit state, "sw4").contains("Chat 5 Server Email simpler")
  expect Fs.files["plan.txt"].contains("Simplified  Chat  saves 11 working days")
}

test "in an editor's short terminal, I'm told why a feature is refused" {
  var state = app_for(samples.shop())
  expect press(edit state, "4{down}\r\t{clear}\r", rows: 16).contains("Write the value as a whole")
}

test "on any height of screen, a refusal and the way out are shown, from any field" {
  (keys, reason) = each(
    ("t{clear}", "Write the start as a date"),
    ("3a", "Write the days as a whole number"),
    ("3\r{clear}Pins", `"Pins" is listed twice.`),
    ("3x", `"Login" can't be removed`),
    ("4a", "Write the value as a whole number"),
    ("5a", "Write the first date as a date"),
    ("4{down}\r{clear}", "A feature's name can't be blank."),
  )
  var state = app_for(samples.shop())
  screen = press(edit state, "{keys}{"\t".repeat(each(0..6))}\r", rows: each(8..=24))
  expect screen.contains(reason) and screen.contains("esc cancel")
}

test "the field that I'm typing in is shown, on any height of screen" {
  (tabs, shown) = each((0, "Name Chatq"), (1, "Value 2q"), (3, "Email linkq"), (4, "Its value 1q"))
  var state = app_for(samples.shop())
  screen = press(edit state, "4{down}\r{"\t".repeat(tabs)}q", rows: each(8..=24))
  expect screen.contains(shown)
}

test "opening a dialog and accepting it changes nothing" {
  var state = app_for(samples.shop())
  _ = press(edit state, "{each("t", "3", "4")}{down}\r\x1b")
  expect state.form is none and state.queue.plan.project.listing == samples.shop()
}

test "blanking a simpler version's name asks first" {
  var state = app_for(samples.mail_link())
  state.save()
  saved = io.read_text("p.json")
  blanking = "4{down}\r\t0\t\t{clear}\r"
  question = press(edit state, blanking)
  expect question.contains("This isn't a cut.") and question.contains("work for the whole project")
  dialog = press(edit state, "\x1b")
  expect dialog.contains("Value 20") and dialog.contains("Simpler version its name, if there is")
  expect press(edit state, "\x1b").contains("Messaging 2 Chat Mail link")
  expect io.read_text("p.json") == saved

  tasks = press(edit state, "{blanking}\r3")
  expect tasks.contains("Email Ana 2 Login (whole project)")
    and tasks.contains("Finishes Fri 22 Jan")
  expect press(edit state, "4").contains("Messaging 20 Chat full")
}

// The names of the features and of their simpler versions.
fn versions(state: App) -> List<Text> {
  features = state.queue.plan.project.listing.features
  features.map(each => each.name) + features.filter_map(each => each.simpler?.name)
}

test "whatever is typed for a feature, I'm warned just when a version would be lost" (
  seed: u64,
  pick: u8,
  is_taken: Bool,
) {
  listed = samples.random_listing(seed)
  if listed.features.is_empty() { return }
  at = Size(pick % listed.features.size)
  var current = plan_for(listed)
  if is_taken { _ = try_choice(edit current, at, :simplify) }

  for name in ["", " ", "\u{a0}", "Less"] {
    for value in ["", "7"] {
      Fs.files.clear()
      var state = app_with(current)
      count = versions(state).size
      keys = "4{down.repeat(at)}\r\t{clear}{value}\t\t{clear}{name}\r"
      is_warned = press(edit state, keys).contains("This isn't a cut.")
      expect versions(state).size >= count
      if not is_warned { continue }

      expect storage.encode(state.queue.plan) == storage.encode(current)
        and not Fs.files.has("p.json")
      expect press(edit state, "\x1b\r").contains("This isn't a cut.")
      _ = press(edit state, "\r")
      expect versions(state).size == count - 1 and state.form is none
    }
  }
}

const leaves_the_plan = "This takes work for the whole project out of the plan:"
const is_never_cut = "This turns a feature's work into work for the whole project:"

// The rows of a dialog that follow this heading, as far as its next sentence or its keys.
fn asked(dialog: Str, heading: Str) -> List<Text> {
  (_, some(below)) = dialog.cut_text(heading) else return []
  rows = below.lines()[1..].map(row => "{row}")
  end = rows.find_where(row => ["This ", "Remove ", "enter "].any(start => row.starts_with(start)))
  rows[..end else panic("the keys are shown")]
}

test "I'm asked before a task's new wait takes work for the whole project out of the plan" {
  var state = app_for(samples.one_cut_too_many())
  added = press(edit state, "t\t{clear}2027-02-26\r3aSecurity review\tAna\t10\r")
  expect state.form is none and added.contains("Finishes Fri 12 Feb 2027")
  saved = io.read_text("p.json")

  question = dialog_after(edit state, "{up}\r\t\t\t{down.repeat(4)} \r")
  expect asked(question, leaves_the_plan) == ["Security review"]
  dialog = press(edit state, "\x1b")
  expect dialog.contains("Name Email") and dialog.contains("[x] Security review")
  expect dialog.contains("Finishes Fri 12 Feb 2027") and io.read_text("p.json") == saved
  expect press(edit state, "\r\r").contains("Finishes Fri 29 Jan 2027") and state.form is none
}

test "I'm not asked about a task that I tick in the feature's own dialog" {
  var state = app_for(samples.with_review())
  screen = press(edit state, "4{down.repeat(3)}\r{"\t".repeat(5)}{down.repeat(5)} \r")
  expect state.form is none and screen.contains("Finishes Fri 29 Jan 2027")
}

const untick_chat = "4{down}{down}{down}\r\t\t{down}{down}{down} \r"

test "I'm asked before a dropped feature's task comes back as work for the whole project" {
  var state = app_for(samples.one_cut_too_many())
  expect press(edit state, "ddd").contains("Finishes Wed 13 Jan 2027")
  saved = io.read_text("p.json")
  expect asked(dialog_after(edit state, untick_chat), is_never_cut) == ["Chat"]
  dialog = press(edit state, "\x1b")
  expect dialog.contains("Needs nothing") and dialog.contains("Finishes Wed 13 Jan 2027")
  expect io.read_text("p.json") == saved
  expect press(edit state, "\r\r").contains("Finishes Tue 26 Jan 2027, 3 working days late")
}

test "I'm asked that even if nothing is cut, but not about a new value" {
  var state = app_for(samples.one_cut_too_many())
  expect press(edit state, "4{down.repeat(3)}\r\t0\r").contains("Messaging 150")
  expect state.form is none
  expect asked(dialog_after(edit state, untick_chat), is_never_cut) == ["Chat"]
}

// Messaging is dropped. Its dialog is open, with a new tick for a task that comes after `leaving`
// others. Its simpler version, which has `joining` tasks, has been blanked.
fn crowded_edit(leaving: Size, joining: Size, name: Str = "Job") -> App {
  reviews = List.filled_by(leaving, at => task("{name} out {at}", "Ana", 1))
  emails = List.filled_by(joining, at => task("{name} in {at}", "Ana", 1))
  simpler = listing.Version { name: "Mail link", value: 1, tasks: emails.map(each => each.name) }
  last = task("Last", "Ana", 1, reviews.map(each => each.name))
  listed = two_weeks(
    [listing.Feature { ..feature("Messaging", 1, []), simpler }],
    [last] + reviews + emails,
  )
  var state = app_for(listed, [:choose("Messaging", :drop)])
  _ = press(edit state, "4\r\t\t \t{clear}")
  state
}

// How many tasks a question's list names, and how many more it counts.
fn named_and_counted(rows: [Text]) -> (Int, Int) {
  last = rows.last() else return (0, 0)
  counted = last.trim_prefix("and ").cut(' ').0.to_int() else 0
  (rows.count(row => row.starts_with("Job")), counted)
}

test "on any height of screen, one question says it all, and counts what it has no room to name" {
  (leaving, joining) = each((1, 1), (30, 1), (2, 30), (30, 30))
  name = each("Job", "Job whose name is so long that it has to be wrapped onto a second row")
  var state = crowded_edit(leaving, joining, name)
  rows = each(8, 9, 12, 13, 14, 17, 24)
  screen = dialog_after(edit state, "\r", rows: rows)
  expect screen.contains(`Remove the simpler version "Mail link"?`)
    and screen.contains("esc cancel")
  (named_out, more_out) = named_and_counted(asked(screen, leaves_the_plan))
  (named_in, more_in) = named_and_counted(asked(screen, is_never_cut))
  expect named_out + more_out == leaving and named_in + more_in == joining
  if rows >= 11 { expect screen.contains("the full version takes its place") }
  if rows == 24 and name == "Job" {
    expect named_out + named_in == match leaving + joining {
      2 => 2
      60 => 13
      else => 14
    }
  }

  _ = press(edit state, "\r")
  expect state.form is none and state.question is none
}

test "an edit that's refused gets no question" {
  var state = crowded_edit(leaving: 1, joining: 1)
  expect press(edit state, "{clear}\r").contains("A feature's name can't be blank.")
  expect state.question is none
}

// The names of the tasks that are work for the whole project, going by the listing alone.
fn project_work(listed: Listing) -> List<Text> {
  ticked = listed.features.flat_map(each => each.tasks + (each.simpler?.tasks else []))
  feature_work = samples.with_earlier(listed, ticked)
  listed.tasks.map(each => each.name).filter(name => not feature_work.has(name))
}

fn toggle(edit ticks: List<Text>, name: Text) {
  if ticks.has(name) { ticks.retain(each => each != name) } else { ticks.push(name) }
}

// The dialog of each task and feature, and of a new one, with other ticks and perhaps other names.
fn drawn_forms(listed: Listing, seed: u64) -> List<forms.Form> {
  var rng = random.new(seed)
  var drawn: List<forms.Form> = [forms.for_new_task(), forms.for_new_feature()]
  for at in 0..listed.tasks.size { drawn.push(forms.for_task(listed, at)) }
  for at in 0..listed.features.size { drawn.push(forms.for_feature(listed, at)) }
  for edit form in drawn {
    names = List.filled_by(2, _ => listed.tasks[rng.below(listed.tasks.size)].name)
    if edit form is :task(typed) {
      if rng.below(2) == 0 { typed.after.clear() }
      toggle(edit typed.after, names[0])
      if typed.at is none or rng.below(2) == 0 { typed.name = "New" }
      (typed.person, typed.days) = ("Ana", "1")
    } else if edit form is :feature(typed) {
      if rng.below(2) == 0 { typed.full.tasks.clear() }
      toggle(edit typed.full.tasks, names[0])
      toggle(edit typed.simpler.tasks, names[1])
      (typed.full.name, typed.full.value) = ("New", "1")
      (typed.simpler.name, typed.simpler.value) = (if rng.below(3) == 0 { "" } else { "Less" }, "1")
    }
  }

  drawn
}

test "whatever is cut and ticked, one question names just the work that would go or come" (
  seed: u64,
  choices: [plan.Choice; 6],
) {
  // With fewer ticks, more of the work is for the whole project, or hangs on just one of them.
  var listed = samples.random_listing(seed)
  for edit wanted in listed.features { wanted.tasks.truncate(1) }
  current = plan_after(listed, one_each(choices))
  for form in drawn_forms(listed, seed) {
    Fs.files.clear()
    var state = app_with(current)
    state.form = form
    screen = dialog_after(edit state, "\r", rows: 40)
    is_asked = state.question is not none
    if state.form is not none {
      expect storage.encode(state.queue.plan) == storage.encode(current)
      expect not Fs.files.has("p.json") and is_asked != screen.contains("wait for each other")
      if not is_asked { continue }
      _ = press(edit state, "\x1b")
      expect state.form == form and dialog_after(edit state, "\r", rows: 40) == screen
      _ = press(edit state, "\r")
      expect state.form is none and state.question is none
    }

    edited = state.queue.plan.project.listing
    scheduled = state.queue.plan.bookings().map(((booked, _)) => booked.name)
    var ticked = List<Text>(), gone = List<Text>(), come = List<Text>()
    if form is :feature(typed) {
      ticked = typed.full.tasks + if typed.has_simpler() { typed.simpler.tasks } else { [] }
    }

    for at, job in listed.tasks {
      name = edited.tasks[at].name
      if not project_work(listed).has(job.name) {
        if project_work(edited).has(name) { come.push(name) }
      } else if not scheduled.has(name) and not ticked.has(name) {
        gone.push(name)
      }
    }

    is_blanked = edited.features.count(each => each.simpler is not none)
      < listed.features.count(each => each.simpler is not none)
    expect asked(screen, leaves_the_plan) == gone and asked(screen, is_never_cut) == come
    expect screen.contains("Remove the simpler version") == is_blanked
    expect is_asked == (is_blanked or not gone.is_empty() or not come.is_empty())
  }
}

test "a closing demo doesn't hold a dropped feature's work in the plan" {
  var state = app_for(samples.closing_demo())
  screen = press(edit state, "")
  expect screen.contains("Finishes Thu 21 Jan 2027, 4 working days late Start")
  expect screen.contains("Cut Messaging?") and screen.contains("Drop it saves 6 working days")
  expect screen.contains("Drops Chat │")
  expect press(edit state, "dw").contains("Finishes Wed 13 Jan 2027, 2 working days to spare Start")
  expect Fs.files["plan.txt"].contains(
    "Tasks dropped\n-------------\nAna  Chat  6 working days\n\n"
  )
  expect Fs.files["plan.txt"].ends_with("""
    --------
    Ana  Login  Mon 11 Jan 2027  to Tue 12 Jan 2027
    Ben  Demo   Wed 13 Jan 2027  to Wed 13 Jan 2027

    """)
}

test "testing that only the demo comes after is work for the whole project too" {
  var listed = samples.closing_demo()
  listed.tasks.push(task("Testing", "Ben", 2, ["Chat"]))
  listed.tasks[2].after = ["Testing"]
  var state = app_for(listed)
  tasks = press(edit state, "3")
  expect tasks.contains("Testing Ben 2 Chat (whole project)")
  expect tasks.contains("Demo Ben 1 Testing (whole project)")
  expect tasks.contains("Finishes Mon 25 Jan 2027")
  offer = press(edit state, "1")
  expect offer.contains("Cut Messaging?") and offer.contains("Drop it saves 6 working days")
  schedule = press(edit state, "d2")
  expect schedule.contains("Finishes Fri 15 Jan 2027, just in time Start")
  expect schedule.contains("Testing 13 Jan 14 Jan") and schedule.contains("Demo 15 Jan 15 Jan")
}

test "a closing demo brings in no work from a simpler version that hasn't been taken" {
  var listed = samples.closing_demo()
  listed.tasks.push(task("Email", "Ana", 1, ["Login"]))
  listed.tasks[2].after = ["Chat", "Email"]
  listed.features[1].simpler = listing.Version { name: "Mail link", value: 1, tasks: ["Email"] }
  var state = app_for(listed)
  expect not press(edit state, "2").contains("Email")
  offer = press(edit state, "1")
  expect offer.contains("Finishes Thu 21 Jan 2027, 4 working days late Start")
  expect offer.contains("Cut Messaging?") and offer.contains("Drop it saves 6 working days")
  expect offer.contains("Take Mail link, value 1 saves 5 working days")
  schedule = press(edit state, "s2")
  expect schedule.contains("Email 13 Jan 13 Jan") and schedule.contains("Demo 14 Jan 14 Jan")
}

test "the demo waits for the simpler version that replaces what it comes after" {
  var state = app_for(samples.mail_link())
  offer = press(edit state, "")
  expect offer.contains("Finishes Thu 21 Jan 2027, 4 working days late Start")
  expect offer.contains("Cut Messaging?") and offer.contains("Drop it saves 6 working days")
  expect offer.contains("Take Mail link, value 1 saves 4 working days")
  schedule = press(edit state, "s2")
  expect schedule.contains("Finishes Fri 15 Jan 2027, just in time Start")
  expect schedule.contains("Email 13 Jan 14 Jan") and schedule.contains("Demo 15 Jan 15 Jan")
  expect state.queue.plan.project.listing == samples.mail_link()

  // These come after nothing that was replaced.
  slides = press(edit state, "3aSlides\tCleo\t3\t \r2")
  expect slides.contains("Slides 13 Jan 15 Jan") and slides.contains("Finishes Fri 15 Jan")
}

test "the demo doesn't wait for a simpler version before it's taken, or once it's undone or dropped" {
  var listed = samples.mail_link()
  listed.tasks.push(task("Mailer", "Cleo", 9))
  listed.features[0].tasks.push("Mailer")
  listed.tasks[2].after.push("Mailer")
  var state = app_for(listed)
  offer = press(edit state, "")
  expect offer.contains("Finishes Thu 21 Jan 2027, 4 working days late Start")
  expect offer.contains("Cut Messaging?") and offer.contains("Drop it saves 0 working days")
  expect offer.contains("Take Mail link, value 1 adds 3 working days")
  expect press(edit state, "s2").contains("Demo 26 Jan 26 Jan")
  expect press(edit state, "1u") == offer
  expect press(edit state, "skr").contains("Cut Mail link?")
  expect press(edit state, "d2").contains("Demo 13 Jan 13 Jan")
}

fn demo_with_alerts() -> App {
  var listed = samples.closing_demo()
  listed.tasks.push(task("Alerts", "Ana", 1, ["Chat"]))
  listed.features.push(feature("Notices", 9, ["Alerts"]))
  app_for(listed)
}

test "another feature's work still holds a task in the plan, until that's cut too" {
  var state = demo_with_alerts()
  first = press(edit state, "")
  expect first.contains("Finishes Thu 21 Jan 2027, 4 working days late Start")
  expect first.contains("Cut Notices?") and first.contains("Drop it saves 0 working days")
  expect first.contains("Messaging value 1, saves 0")
  second = press(edit state, "d")
  expect second.contains("Cut Messaging?") and second.contains("Drop it saves 6 working days")
  expect press(edit state, "d").contains("Finishes Wed 13 Jan 2027, 2 working days to spare Start")
}

test "the demo is never given as the reason that a task stays" {
  var state = demo_with_alerts()
  expect press(edit state, "kk").contains("Leaves Chat (for Alerts)")
  expect press(edit state, "d3").contains("Chat Ana 6 Login Alerts")
}

test "a demo that's too long by itself is all that's left, and the plan isn't written" {
  var listed = samples.closing_demo()
  listed.tasks[2].days = 7
  var state = app_for(listed)
  first = press(edit state, "")
  expect first.contains("Finishes Fri 29 Jan 2027, 10 working days late Start")
  expect first.contains("Cut Messaging?") and first.contains("Drop it saves 6 working days")
  second = press(edit state, "d")
  expect second.contains("Cut Accounts?") and second.contains("Drop it saves 2 working days")
  last = press(edit state, "dw")
  expect last.contains("Finishes Tue 19 Jan 2027, 2 working days late Start")
  expect last.contains("There's no feature left to cut") and not Fs.files.has("plan.txt")
  expect press(edit state, "2").contains("Demo 11 Jan 19 Jan")
  expect state.queue.plan.bookings().size == 1
}

test "the campus market can be cut when its final report comes after the rest" {
  var listed = campus_market()
  edit report =
    listed.tasks.first_where(each => each.name == "Final report") else panic("it's listed")
  report.after = [
    "Listing pages",
    "Search page",
    "Chat window",
    "Refunds",
    "Photo gallery",
    "Rating API",
    "Profile page",
    "Recommender",
    "Dark theme",
  ]
  var state = app_for(listed)
  offer = press(edit state, "")
  expect offer.contains("Finishes Fri 19 Mar 2027, 20 working days late Start")
  expect offer.contains("Cut Live chat?") and offer.contains("Drop it saves 10 working days")
  expect press(edit state, "d").contains("Finishes Fri 5 Mar 2027, 10 working days late Start")
}

test "every page and the written plan say when a shorter schedule may exist" {
  set_time_limit(120s)
  var listed = samples.relay(1)
  listed.deadline = samples.date(each("2027-01-22", "2028-01-01"))
  var state = app_for(listed)
  for page in Page.all { expect press(edit state, "{page.key}").contains(doubt) }
  if state.queue.plan.fits() {
    _ = press(edit state, "1w")
    expect Fs.files["plan.txt"].contains(doubt)
    expect press(edit state, "w").contains("The plan and its cuts are in plan.txt")
  }
}

// The order of the listing changes where the search looks, but not which schedules there are.
test "a finish is never shown as certain if the same project, listed backward, finishes sooner" {
  set_time_limit(120s)
  var listed = samples.relay(u64(each(0..8)))
  listed.deadline = samples.date("2028-01-01")
  backward = Listing { ..listed, tasks: listed.tasks.reversed() }
  var states = [app_for(listed), app_for(backward)]
  earliest = min(states[0].queue.plan.schedule.length, states[1].queue.plan.schedule.length)
  for edit state in states {
    if state.queue.plan.schedule.length > earliest { expect press(edit state, "").contains(doubt) }
  }
}

test "a small project's finish isn't in doubt, whatever is cut" (seed: u8, keys: [u8; 6]) {
  Fs.files.clear()
  var state = app_for(samples.random_listing(u64(seed)))
  for key in keys {
    expect not press(edit state, ["d", "s", "k", "u"][key % 4]).contains(doubt)
  }
}

// Few drawn projects are like this one, whose shared tasks can go in almost any order.
test "even twelve tasks can be more than the search can settle, and it says so" {
  var state = app_for(samples.random_listing(36221))
  expect press(edit state, "").contains(doubt)
}

test "nothing says so of a finish that's known to be the earliest" {
  (listed, keys) =
    each((campus_market(), "sddsw"), (samples.teamwork(), "dw"), (samples.mail_link(), "dusw"))
  var state = app_for(listed)
  for key in keys.chars {
    for page in Page.all { expect not press(edit state, "{page.key}").contains(doubt) }
    expect not press(edit state, "1{key}").contains(doubt)
  }

  expect not Fs.files["plan.txt"].contains(doubt)
}

test "the campus market is cut to fit as README.md shows" {
  var state = app_for(campus_market())
  expect press(edit state, "sddsw").contains("Finishes Tue 16 Feb 2027")
}

test "a saved project keeps its decisions, even one that it no longer needs in order to fit" {
  saved = open_saved("""
    \{"project": \{"start": "2027-01-11", "deadline": "2027-01-15",
      "features": [
        \{"name": "Accounts", "value": 9, "tasks": ["Login"]},
        \{"name": "Messaging", "value": 1, "tasks": ["Chat"]}],
      "tasks": [
        \{"name": "Login", "person": "Ana", "days": 2, "after": []},
        \{"name": "Chat", "person": "Ana", "days": 6, "after": ["Login"]},
        \{"name": "Demo", "person": "Ben", "days": 1, "after": ["Chat"]}]},
     "decisions": [\{"choose": ["Messaging", "drop"]}, \{"choose": ["Accounts", "drop"]}]}
    """)
  expect saved.decisions() == [:choose("Messaging", :drop), :choose("Accounts", :drop)]
  expect saved.history.map(step => step.saving) == [6, 2]
}

test "all five pages and the deadline fit in the top line" {
  expect shop_screen("{each(Page.all).key}").lines()[0]
    == "1 Cut 2 Schedule 3 Tasks 4 Features 5 Away Deadline Fri 22 Jan 2027"
}

test "an absence moves the finish and the offers, however often it's listed, and is saved" {
  var state = app_for(samples.chat_and_photos())
  expect press(edit state, "5").contains("Finishes Tue 19 Jan 2027, just in time")
  listed = press(edit state, add_absence("Ana", "2027-01-12", "2027-01-13"))
  expect listed.contains("Ana 12 Jan 2027 13 Jan 2027 Mon Tue Wed Thu Fri")
  schedule = press(edit state, "2")
  expect schedule.contains("Login 11 Jan 15 Jan") and schedule.contains("Chat 18 Jan 21 Jan")
  offer = press(edit state, "1")
  expect offer.contains("Finishes Thu 21 Jan 2027, 2 working days late Start")
  expect offer.contains("Cut Messaging?") and not offer.contains(doubt)
  expect offer.contains("Drop it saves 3 working days │\n│ Finishes Mon 18 Jan 2027")

  expect press(edit state, add_absence("ANA", "2027-01-13")).contains("ANA 13 Jan 2027 13 Jan 2027")
  _ = press(edit state, add_absence("Ana", "2027-01-16", "2027-01-17"))
  expect not press(edit state, add_absence("Ben", "2027-01-04", "2027-01-08"))
    .contains("has no task")
  expect press(edit state, "2") == schedule and press(edit state, "1") == offer

  state = reopened()
  expect state.queue.plan.project.listing.away.size == 4
  expect press(edit state, "2") == schedule and press(edit state, "1") == offer
}

test "an absence covers just the weekdays that are ticked" {
  var state = app_for(samples.chat_and_photos())
  expect press(edit state, ben_on_mondays_and_fridays)
    .contains("Ben 11 Jan 2027 31 Jan 2027 Mon Fri │")
  schedule = press(edit state, "2")
  expect schedule.contains("Layout 12 Jan 13 Jan") and schedule.contains("Gallery 14 Jan 21 Jan")
  offer = press(edit state, "1")
  expect offer.contains("Finishes Thu 21 Jan 2027, 2 working days late Start")
  expect offer.contains("Cut Photos?") and not offer.contains(doubt)
  expect offer.contains("Drop it saves 2 working days │\n│ Finishes Tue 19 Jan 2027, just in time")
}

test "editing an absence keeps the cuts, works out what they saved, and isn't undone" {
  var state = app_for(samples.chat_and_photos([away("Everyone", 18, 22)]))
  expect press(edit state, "").contains("Finishes Tue 26 Jan 2027, 2 working days late Start")
  cut = press(edit state, "dd")
  expect cut.contains("Dropped Messaging saves 1") and cut.contains("Dropped Photos saves 3")
  expect cut.contains("Finishes Wed 13 Jan 2027, 2 working days to spare Start")
  edited = press(edit state, "5\r{clear}Ana and Ben\r1")
  expect edited.contains("Dropped Messaging saves 1") and edited.contains("Dropped Photos saves 8")
  expect edited.contains("Finishes Wed 13 Jan 2027, 4 working days to spare Start")
  undone = press(edit state, "uu5")
  expect undone.contains("Ana and Ben 18 Jan 2027 22 Jan 2027") and not undone.contains(doubt)
  expect undone.contains("Finishes Tue 26 Jan 2027, 5 working days late Start")
}

test "an absence is removed after asking" {
  var state = app_for(samples.chat_and_photos([away("Ben", 4, 8), away("Ana", 12, 13)]))
  expect press(edit state, "5{down}x").contains(`Remove "Ana, away from 12 Jan 2027"`)
  expect press(edit state, "\x1b").contains("Finishes Thu 21 Jan")
  expect press(edit state, "x\r").contains("Finishes Tue 19 Jan")
  expect state.queue.plan.project.listing.away == [away("Ben", 4, 8)]
  expect press(edit state, "x\rx\r").contains("Press a to add the days")
}

test "opening an absence and accepting it changes nothing" {
  one_day = listing.Absence {
    person: "Ben & Cy",
    from: samples.date("2027-01-12"),
    on: [:tue, :fri],
  }

  listed = samples.chat_and_photos([each(away("Ana", 12, 13), one_day)])
  var state = app_for(listed)
  _ = press(edit state, "5\r\r")
  expect state.form is none and state.queue.plan.project.listing == listed
}

test "someone who has no task is marked, and holds up only a task for everyone" {
  var state = app_for(samples.chat_and_photos())
  marked = press(edit state, add_absence("Anna", "2027-01-20"))
  expect marked.contains("Anna has no task 20 Jan 2027") and marked.contains("Finishes Tue 19 Jan")
  schedule = press(edit state, "3aDemo\tEveryone\t1\t{down} {down}{down} \r2")
  expect schedule.contains("Demo 21 Jan 21 Jan") and not schedule.contains(doubt)
  expect schedule.contains("Finishes Thu 21 Jan 2027, 2 working days late Start")
  expect press(edit state, "5").contains("Anna has no task")
  expect not press(edit state, "3aLogo\tanna\t1\r5").contains("has no task")
}

test "of several names just the unknown are marked, and not someone whose tasks were cut" {
  var listed = samples.closing_demo()
  listed.tasks[1].person = "Cleo"
  listed.away = [away("cleo, Bne & Everyone and Bartholomew Longname-Longer", 4, 8)]
  var state = app_for(listed)
  screen = press(edit state, "d5")
  expect state.queue.plan.bookings().all(((task, _)) => task.who != "Cleo")
  expect screen.contains("cleo, Everyone 4 Jan 2027") and screen.contains("Bne has no task")
  expect screen.contains("Longname") and screen.count("has no task") == 2
}

test "a bad absence is refused with the reason, and what I typed stays" {
  (who, first, last, ticks, reason) = each(
    (",", "2027-01-12", "", "", "Who is away can't be blank."),
    ("Ana", "2027-02-30", "", "", "Write the first date as a date"),
    ("Ana", "2027-01-12", "2027-02-30", "", "Write the last date as a date"),
    ("Ana", "2027-01-13", "2027-01-12", "", "The last date is before the first"),
    ("Ana", "2027-01-11", "2028-01-12", "", "An absence can't span more than 366 dates"),
    ("Ana", "2027-01-12", "", " \x1b[B \x1b[B \x1b[B \x1b[B ", "No weekday is ticked"),
  )
  var state = app_for(samples.chat_and_photos())
  screen = press(edit state, "5a{who}\t{first}\t{last}\t{ticks}\r")
  expect screen.contains(reason) and screen.contains("Who is away {who}")
  expect screen.contains("First date {first}") and screen.contains("Last date {last}")
  expect screen.count("[x]") == if ticks.is_empty() { 5 } else { 0 }
  expect state.queue.plan.project.listing.away.is_empty() and not Fs.files.has("p.json")
}

test "an absence may span 366 dates" {
  var state = app_for(samples.chat_and_photos())
  schedule = press(edit state, add_absence("Ana", "2027-01-11", "2028-01-11") + "2")
  expect schedule.contains("Login 12 Jan 14 Jan") and schedule.contains("Finishes Thu 20 Jan 2028")
  expect not schedule.contains(doubt)
}

test "a week of exams for Ben makes the cut campus market late again" {
  var state = app_for(campus_market())
  _ = press(edit state, "sdds")
  expect state.queue.plan.history.map(step => step.saving) == [11, 1, 5, 6]
  offer = press(edit state, add_absence("Ben", "2027-02-01", "2027-02-05") + "1w")
  expect state.queue.plan.history.map(step => step.saving) == [7, 0, 10, 1]
  expect offer.contains("Finishes Tue 23 Feb 2027, 2 working days late Start")
  expect offer.contains("Not written") and not Fs.files.has("plan.txt")
  expect offer.contains("Cut Search?") and not offer.contains(doubt)
  expect offer.contains("value 5 saves 7 working days │\n│ Finishes Fri 12 Feb 2027")
  for key in "suuuuu".chars { expect not press(edit state, "{key}").contains(doubt) }
}

test "with a dozen absences, the campus market's finish is never in doubt" (seed: u8) {
  Fs.files.clear()
  var listed = campus_market(), draw = u64(seed) * 100
  while listed.away.size < 12 {
    drawn = samples.random_absences(
      draw,
      listed.start.plus_days(listed.away.size * 4) else panic("it's 2027"),
    )
    listed.away.append(drawn.map(each => listing.Absence {
      ..each,
      person: each.person.replace("Cy", "Cleo"),
    }))

    draw += 1
  }

  listed.away.truncate(12)
  var state = app_for(listed)
  for key in "1sdds".chars { expect not press(edit state, "{key}").contains(doubt) }
}

test "the campus market's walk didn't need to drop Seller ratings" {
  var state = app_for(campus_market())
  expect named_to_put_back(press(edit state, "sdds")) == ["Seller ratings, value 3"]
  screen = press(edit state, put_back(state, "Seller ratings") + "w")
  expect screen.contains("Finishes Thu 18 Feb 2027, 1 working day to spare")
  expect named_to_put_back(screen).is_empty()
    and screen.contains("Simplified Card payments saves 10")
  expect Fs.files["plan.txt"].contains("Simplified  Card payments    saves 10 working days")
}

const some_keys = [
  "1",
  "2",
  "3",
  "4",
  "5",
  "a",
  "x",
  "t",
  "d",
  "s",
  "k",
  "u",
  "r",
  "w",
  "b",
  "4{down}b",
  " ",
  "\t",
  "\r",
  "\x1b",
  down,
  clear,
  "z\t1\t1\r",
  "5aAna\t2027-01-12\t2027-01-20\r",
]

test "whatever is pressed, on any size of screen, the file has what's shown" (
  keys: [u8; 30],
  columns: u8,
  rows: u8,
) {
  var state = app_for(samples.shop()), session = ui.Session.new((columns % 100, rows % 30))
  state.save()
  for key in keys {
    session.send_keys(some_keys[key % some_keys.size])
    _ = render(edit session, edit state)
  }

  expect Fs.files["p.json"] == storage.encode(state.queue.plan)
}
