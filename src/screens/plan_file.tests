// The key w, and the file that it writes.
import io
import system { FakeDisk }
import ../listing { Listing }
import ../plan { Plan }
import ../report
import ../sample_plans { plan_for }
import ../samples { feature, task, two_weeks }
import ./session { app_for, app_with, press, written_under }

with Fs, Disk, FileInfo, FileControl = FakeDisk.new()

test "w writes the plan only once it fits" {
  var state = app_for(samples.shop())
  expect press(edit state, "w").contains("Not written: the plan doesn't fit yet")
  expect not press(edit state, "d").contains("Not written")
  expect press(edit state, "w").contains("The plan and its cuts are in plan.txt")
  expect Fs.files["plan.txt"].contains("Dropped  Chat")
}

test "the written plan has Email as only for a simpler version, unless that's taken" {
  (keys, section) = each(
    ("dddw", "\n\nOnly for simpler versions\n-------------------------\nAna  Email  1 working day"),
    ("ddsw", ""),
  )
  var state = app_for(samples.one_cut_too_many())
  _ = press(edit state, keys)
  (above, some(schedule)) = io.read_text("plan.txt").cut_text("Schedule") else panic("it has one")
  expect above.contains("""
    Ana  Theme  1 working day
    Ana  Stars  2 working days
    Ana  Chat   9 working days{section}

    Features to build
    """)
  expect schedule.contains("Login") and schedule.contains("Email") == (keys == "ddsw")
}

type PlanEvent =
  | write(goes_ahead: Bool)
  | cut_otherwise
  | reopen
  | add_note
  | put_back_first_plan
  | put_other_project
  | put_essay
  | make_empty
  | remove

fn written(current: Plan) -> Text { report.plan_text(current) else panic("it fits") }

test "whatever has happened to the plan's file, w loses nothing without asking, and asks no more" (
  events: [PlanEvent; 12],
) {
  Fs.files.clear()
  var state = app_for(samples.shop()), held: Text? = none, last_written: Text? = none
  _ = press(edit state, "d")
  first_plan = written(state.queue.plan)
  for event in events {
    match event {
      :write(goes_ahead) => {
        plan = written(state.queue.plan)
        is_refused = held?.starts_with("My essay") == true
        must_ask =
          held is some(text) and text.contains("Schedule") and text != plan and held != last_written

        screen = press(edit state, "w")
        expect Fs.files.get("plan.txt")?.utf8() == if must_ask or is_refused { held } else { plan }
        expect screen.contains("esc cancel") == must_ask
        expect screen.contains("Not written") == is_refused
        if must_ask {
          _ = press(edit state, if goes_ahead { "\r" } else { "\x1b" })
        }

        if not is_refused and (goes_ahead or not must_ask) { (held, last_written) = (plan, plan) }
        expect Fs.files.get("plan.txt")?.utf8() == held
      }
      :cut_otherwise =>
        _ = press(edit state, if state.queue.plan.extents[1] is :dropped { "us" } else { "ud" })
      :reopen => {
        state = app_with(state.queue.plan)
        last_written = none
      }
      :add_note => if held is some(text) and not text.is_empty() { held = "{text}A note\n" }
      :put_back_first_plan => held = first_plan
      :put_other_project => held = written(plan_for(two_weeks([], [])))
      :put_essay => held = "My essay"
      :make_empty => held = ""
      :remove => held = none
    }

    if held is some(text) { io.save("plan.txt", text) } else { io.remove("plan.txt") }
  }
}

test "Enter replaces only the plan that I was asked about" {
  var state = app_for(samples.shop())
  _ = press(edit state, "dw")
  plan = io.read_text("plan.txt")
  io.save("plan.txt", "{plan}A note\n")
  expect press(edit state, "w").contains("plan.txt holds a different plan. Replace it?")
  expect press(edit state, "uq2").contains("Replace it?") and state.queue.plan.fits()

  io.save("plan.txt", "{plan}Another note\n")
  expect press(edit state, "\r").contains("It has changed since you were asked.")
  expect io.read_text("plan.txt") == "{plan}Another note\n"

  io.save("plan.txt", "My essay")
  expect press(edit state, "\r").contains("Not written: plan.txt holds something other than a plan")
  expect io.read_text("plan.txt") == "My essay"
}

test "dropped tasks follow those that they come after, and a simpler version's are as listed" {
  simpler = listing.Version { name: "Less", value: 2, tasks: ["Button"] }
  chat = listing.Feature { ..feature("Chat", 4, ["Window"]), simpler }
  tasks = [
    task("Window", "ben", 2, ["Server"]),
    task("Server", "Cleo, BEN", 3),
    task("Button", "Ana", 1, ["Mailer"]),
    task("Mailer", "Ana", 1),
  ]
  var state = app_for(Listing { ..two_weeks([chat], tasks), deadline: samples.date("2027-01-12") })
  listed = press(edit state, "3")
  expect listed.contains("Finishes Fri 15 Jan") and listed.contains("Team of 3: ben, Cleo, Ana")
  expect press(edit state, "2").contains("BEN Window")
  _ = press(edit state, "1dw")
  expect written_under("Tasks dropped")
    == ["Cleo, BEN Server 3 working days", "BEN Window 2 working days"]
  expect written_under("Only for simpler versions")
    == ["Ana Button 1 working day", "Ana Mailer 1 working day"]
  expect written_under("Schedule") == ["None"]
}

test "a simpler version that added days and was then dropped has both cuts, and no dropped task" {
  var listed = samples.one_cut_too_many()
  listed.tasks[4].days = 11
  var state = app_for(listed)
  expect press(edit state, "dd").contains("Take Mail link, value 5 adds 2 working days")
  simpler = press(edit state, "s")
  expect simpler.contains("Finishes Thu 28 Jan 2027, 5 working days late Start")
  expect simpler.contains("Simplified Messaging adds 2")
  expect press(edit state, "krdw").contains("Finishes Wed 13 Jan 2027")
  expect written_under("Cuts") == [
    "Dropped Dark mode saves 1 working day",
    "Dropped Ratings saves 2 working days",
    "Simplified Messaging adds 2 working days",
    "Dropped Messaging saves 11 working days",
  ]
  expect written_under("Only for simpler versions") == ["Ana Email 11 working days"]
  expect not written_under("Tasks dropped").any(row => row.contains("Email"))
}
