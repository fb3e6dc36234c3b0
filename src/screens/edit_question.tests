// The question that's asked before an edit moves work, or removes a simpler version.
import io
import random
import system { FakeDisk }
import ../app { App }
import ../deciding { Choice }
import ../forms
import ../listing { Listing }
import ../sample_plans { one_each, plan_after, plan_for, try_choice }
import ../samples { feature, task, two_weeks }
import ../storage
import ./session { app_for, app_with, clear, dialog_after, down, press, up, written_under }

with Fs, Disk, FileInfo, FileControl = FakeDisk.new()

const leaves_the_plan = "This takes work for the whole project out of the plan:"
const is_never_cut = "This turns a feature's work into work for the whole project:"
const untick_chat = "4{down}{down}{down}\r\t\t{down}{down}{down} \r"

// The rows of a dialog that follow this heading, as far as its next sentence or its keys.
fn asked(dialog: Str, heading: Str) -> List<Text> {
  (_, some(below)) = dialog.cut_text(heading) else return []
  rows = below.lines()[1..].map(row => "{row}")
  end = rows.find_where(row => ["This ", "Remove ", "enter "].any(start => row.starts_with(start)))
  rows[..end else panic("the keys are shown")]
}

test "I'm asked before a task's new wait takes work for the whole project out of the plan" {
  var state = app_for(samples.one_cut_too_many())
  added = press(edit state, "t\t{clear}2027-02-26\r3aSecurity review\tAna\t10\r")
  expect state.form is none and added.contains("Finishes Fri 12 Feb 2027")
  saved = io.read_text("p.json")

  question = dialog_after(edit state, "{up}\r\t\t\t{down.repeat(4)} \r")
  expect asked(question, leaves_the_plan) == ["Security review"]
  dialog = press(edit state, "\x1b")
  expect dialog.contains("Name Email") and dialog.contains("[x] Security review")
  expect dialog.contains("Finishes Fri 12 Feb 2027") and io.read_text("p.json") == saved
  expect press(edit state, "\r\r").contains("Finishes Fri 29 Jan 2027") and state.form is none
}

test "I'm not asked about a task that I tick in the feature's own dialog" {
  var state = app_for(samples.with_review())
  screen = press(edit state, "4{down.repeat(3)}\r{"\t".repeat(5)}{down.repeat(5)} \r")
  expect state.form is none and screen.contains("Finishes Fri 29 Jan 2027")
}

test "I'm asked before a dropped feature's task comes back as work for the whole project" {
  var state = app_for(samples.one_cut_too_many())
  expect press(edit state, "ddd").contains("Finishes Wed 13 Jan 2027")
  saved = io.read_text("p.json")
  expect asked(dialog_after(edit state, untick_chat), is_never_cut) == ["Chat"]
  dialog = press(edit state, "\x1b")
  expect dialog.contains("Needs nothing") and dialog.contains("Finishes Wed 13 Jan 2027")
  expect io.read_text("p.json") == saved
  expect press(edit state, "\r\r").contains("Finishes Tue 26 Jan 2027, 3 working days late")
}

test "I'm asked that even if nothing is cut, but not about a new value" {
  var state = app_for(samples.one_cut_too_many())
  expect press(edit state, "4{down.repeat(3)}\r\t0\r").contains("Messaging 150")
  expect state.form is none
  expect asked(dialog_after(edit state, untick_chat), is_never_cut) == ["Chat"]
}

test "blanking a simpler version's name asks first" {
  var state = app_for(samples.mail_link())
  state.save()
  saved = io.read_text("p.json")
  blanking = "4{down}\r\t0\t\t{clear}\r"
  question = press(edit state, blanking)
  expect question.contains("This isn't a cut.") and question.contains("work for the whole project")
  dialog = press(edit state, "\x1b")
  expect dialog.contains("Value 20") and dialog.contains("Simpler version its name, if there is")
  expect press(edit state, "\x1b").contains("Messaging 2 Chat Mail link")
  expect io.read_text("p.json") == saved

  tasks = press(edit state, "{blanking}\r3")
  expect tasks.contains("Email Ana 2 Login (whole project)")
    and tasks.contains("Finishes Fri 22 Jan")
  expect press(edit state, "4").contains("Messaging 20 Chat full")
}

// The names of the features and of their simpler versions.
fn versions(state: App) -> List<Text> {
  features = state.queue.plan.project.listing.features
  features.map(each => each.name) + features.filter_map(each => each.simpler?.name)
}

test "whatever is typed for a feature, I'm warned just when a version would be lost" (
  seed: u64,
  pick: u8,
  is_taken: Bool,
) {
  listed = samples.random_listing(seed)
  if listed.features.is_empty() { return }
  at = Size(pick % listed.features.size)
  var current = plan_for(listed)
  if is_taken { _ = try_choice(edit current, at, :simplify) }

  for name in ["", " ", "\u{a0}", "Less"] {
    for value in ["", "7"] {
      Fs.files.clear()
      var state = app_with(current)
      count = versions(state).size
      keys = "4{down.repeat(at)}\r\t{clear}{value}\t\t{clear}{name}\r"
      is_warned = press(edit state, keys).contains("This isn't a cut.")
      expect versions(state).size >= count
      if not is_warned { continue }

      expect storage.encode(state.queue.plan) == storage.encode(current)
        and not Fs.files.has("p.json")
      expect press(edit state, "\x1b\r").contains("This isn't a cut.")
      _ = press(edit state, "\r")
      expect versions(state).size == count - 1 and state.form is none
    }
  }
}

// Messaging is dropped. Its dialog is open, with a new tick for a task that comes after `leaving`
// others. Its simpler version, which has `joining` tasks, has been blanked.
fn crowded_edit(leaving: Size, joining: Size, name: Str = "Job") -> App {
  reviews = List.filled_by(leaving, at => task("{name} out {at}", "Ana", 1))
  emails = List.filled_by(joining, at => task("{name} in {at}", "Ana", 1))
  simpler = listing.Version { name: "Mail link", value: 1, tasks: emails.map(each => each.name) }
  last = task("Last", "Ana", 1, reviews.map(each => each.name))
  listed = two_weeks(
    [listing.Feature { ..feature("Messaging", 1, []), simpler }],
    [last] + reviews + emails,
  )
  var state = app_for(listed, [:choose("Messaging", :drop)])
  _ = press(edit state, "4\r\t\t \t{clear}")
  state
}

// How many tasks a question's list names, and how many more it counts.
fn named_and_counted(rows: [Text]) -> (Int, Int) {
  last = rows.last() else return (0, 0)
  counted = last.trim_prefix("and ").cut(' ').0.to_int() else 0
  (rows.count(row => row.starts_with("Job")), counted)
}

test "on any height of screen, one question says it all, and counts what it has no room to name" {
  (leaving, joining) = each((1, 1), (30, 1), (2, 30), (30, 30))
  name = each("Job", "Job whose name is so long that it has to be wrapped onto a second row")
  var state = crowded_edit(leaving, joining, name)
  rows = each(8, 9, 12, 13, 14, 17, 24)
  screen = dialog_after(edit state, "\r", rows: rows)
  expect screen.contains(`Remove the simpler version "Mail link"?`)
    and screen.contains("esc cancel")
  (named_out, more_out) = named_and_counted(asked(screen, leaves_the_plan))
  (named_in, more_in) = named_and_counted(asked(screen, is_never_cut))
  expect named_out + more_out == leaving and named_in + more_in == joining
  if rows >= 11 { expect screen.contains("the full version takes its place") }
  if rows == 24 and name == "Job" {
    expect named_out + named_in == match leaving + joining {
      2 => 2
      60 => 13
      else => 14
    }
  }

  _ = press(edit state, "\r")
  expect state.form is none and state.question is none
}

test "an edit that's refused gets no question" {
  var state = crowded_edit(leaving: 1, joining: 1)
  expect press(edit state, "{clear}\r").contains("A feature's name can't be blank.")
  expect state.question is none
}

// The names of the tasks that are work for the whole project, going by the listing alone.
fn project_work(listed: Listing) -> List<Text> {
  ticked = listed.features.flat_map(each => each.tasks + (each.simpler?.tasks else []))
  feature_work = samples.with_earlier(listed, ticked)
  listed.tasks.map(each => each.name).filter(name => not feature_work.has(name))
}

fn toggle(edit ticks: List<Text>, name: Text) {
  if ticks.has(name) { ticks.retain(each => each != name) } else { ticks.push(name) }
}

// The dialog of each task and feature, and of a new one, with other ticks and perhaps other names.
fn drawn_forms(listed: Listing, seed: u64) -> List<forms.Form> {
  var rng = random.new(seed)
  var drawn: List<forms.Form> = [forms.for_new_row(:tasks), forms.for_new_row(:features)]
  for at in 0..listed.tasks.size { drawn.push(forms.for_row(listed, :tasks, at)) }
  for at in 0..listed.features.size { drawn.push(forms.for_row(listed, :features, at)) }
  for edit form in drawn {
    names = List.filled_by(2, _ => listed.tasks[rng.below(listed.tasks.size)].name)
    if edit form is :task(typed) {
      if rng.below(2) == 0 { typed.after.clear() }
      toggle(edit typed.after, names[0])
      if typed.at is none or rng.below(2) == 0 { typed.name = "New" }
      (typed.person, typed.days) = ("Ana", "1")
    } else if edit form is :feature(typed) {
      if rng.below(2) == 0 { typed.full.tasks.clear() }
      toggle(edit typed.full.tasks, names[0])
      toggle(edit typed.simpler.tasks, names[1])
      (typed.full.name, typed.full.value) = ("New", "1")
      (typed.simpler.name, typed.simpler.value) = (if rng.below(3) == 0 { "" } else { "Less" }, "1")
    }
  }

  drawn
}

test "whatever is cut and ticked, one question names just the work that would go or come" (
  seed: u64,
  choices: [Choice; 6],
) {
  // With fewer ticks, more of the work is for the whole project, or hangs on just one of them.
  var listed = samples.random_listing(seed)
  for edit wanted in listed.features { wanted.tasks.truncate(1) }
  current = plan_after(listed, one_each(choices))
  for form in drawn_forms(listed, seed) {
    Fs.files.clear()
    var state = app_with(current)
    state.form = form
    screen = dialog_after(edit state, "\r", rows: 40)
    is_asked = state.question is not none
    if state.form is not none {
      expect storage.encode(state.queue.plan) == storage.encode(current)
      expect not Fs.files.has("p.json") and is_asked != screen.contains("wait for each other")
      if not is_asked { continue }
      _ = press(edit state, "\x1b")
      expect state.form == form and dialog_after(edit state, "\r", rows: 40) == screen
      _ = press(edit state, "\r")
      expect state.form is none and state.question is none
    }

    edited = state.queue.plan.project.listing
    scheduled = state.queue.plan.bookings().map(((booked, _)) => booked.name)
    var ticked = List<Text>(), gone = List<Text>(), come = List<Text>()
    if form is :feature(typed) {
      ticked = typed.full.tasks + if typed.has_simpler() { typed.simpler.tasks } else { [] }
    }

    for at, job in listed.tasks {
      name = edited.tasks[at].name
      if not project_work(listed).has(job.name) {
        if project_work(edited).has(name) { come.push(name) }
      } else if not scheduled.has(name) and not ticked.has(name) {
        gone.push(name)
      }
    }

    is_blanked = edited.features.count(each => each.simpler is not none)
      < listed.features.count(each => each.simpler is not none)
    expect asked(screen, leaves_the_plan) == gone and asked(screen, is_never_cut) == come
    expect screen.contains("Remove the simpler version") == is_blanked
    expect is_asked == (is_blanked or not gone.is_empty() or not come.is_empty())
  }
}

test "work that I agree to give to a dropped feature is then part of what its drop saved" {
  var state = app_for(samples.one_cut_too_many())
  expect press(edit state, "3aDocs\tAna\t2\r1kkd").contains("Finishes Wed 20 Jan 2027")
  question = dialog_after(edit state, "3{up}{up}\r\t\t\t{down.repeat(4)} \r")
  expect asked(question, leaves_the_plan) == ["Docs"]
  expect press(edit state, "\r1w").contains("Finishes Mon 18 Jan 2027, 3 working days to spare")
  expect written_under("Cuts") == ["Dropped Messaging saves 11 working days"]
  expect written_under("Tasks dropped") == ["Ana Docs 2 working days", "Ana Chat 9 working days"]
  expect written_under("Only for simpler versions") == ["Ana Email 1 working day"]
}
