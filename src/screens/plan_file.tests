// The key w, and the file that it writes.
import io
import system { FakeDisk }
import ../plan { Plan }
import ../report
import ../sample_plans { plan_for }
import ../samples { two_weeks }
import ./session { app_for, app_with, press }

with Fs, Disk, FileInfo, FileControl = FakeDisk.new()

test "w writes the plan only once it fits" {
  var state = app_for(samples.shop())
  expect press(edit state, "w").contains("Not written: the plan doesn't fit yet")
  expect not press(edit state, "d").contains("Not written")
  expect press(edit state, "w").contains("The plan and its cuts are in plan.txt")
  expect Fs.files["plan.txt"].contains("Dropped  Chat")
}

test "the written plan has Email as only for a simpler version, unless that's taken" {
  (keys, section) = each(
    ("dddw", "\n\nOnly for simpler versions\n-------------------------\nAna  Email  1 working day"),
    ("ddsw", ""),
  )
  var state = app_for(samples.one_cut_too_many())
  _ = press(edit state, keys)
  (above, some(schedule)) = io.read_text("plan.txt").cut_text("Schedule") else panic("it has one")
  expect above.contains("""
    Ana  Theme  1 working day
    Ana  Stars  2 working days
    Ana  Chat   9 working days{section}

    Features to build
    """)
  expect schedule.contains("Login") and schedule.contains("Email") == (keys == "ddsw")
}

type PlanEvent =
  | write(goes_ahead: Bool)
  | cut_otherwise
  | reopen
  | add_note
  | put_back_first_plan
  | put_other_project
  | put_essay
  | make_empty
  | remove

fn written(current: Plan) -> Text { report.plan_text(current) else panic("it fits") }

test "whatever has happened to the plan's file, w loses nothing without asking, and asks no more" (
  events: [PlanEvent; 12],
) {
  Fs.files.clear()
  var state = app_for(samples.shop()), held: Text? = none, last_written: Text? = none
  _ = press(edit state, "d")
  first_plan = written(state.queue.plan)
  for event in events {
    match event {
      :write(goes_ahead) => {
        plan = written(state.queue.plan)
        is_refused = held?.starts_with("My essay") == true
        must_ask =
          held is some(text) and text.contains("Schedule") and text != plan and held != last_written

        screen = press(edit state, "w")
        expect Fs.files.get("plan.txt")?.utf8() == if must_ask or is_refused { held } else { plan }
        expect screen.contains("esc cancel") == must_ask
        expect screen.contains("Not written") == is_refused
        if must_ask {
          _ = press(edit state, if goes_ahead { "\r" } else { "\x1b" })
        }

        if not is_refused and (goes_ahead or not must_ask) { (held, last_written) = (plan, plan) }
        expect Fs.files.get("plan.txt")?.utf8() == held
      }
      :cut_otherwise =>
        _ = press(edit state, if state.queue.plan.extents[1] is :dropped { "us" } else { "ud" })
      :reopen => {
        state = app_with(state.queue.plan)
        last_written = none
      }
      :add_note => if held is some(text) and not text.is_empty() { held = "{text}A note\n" }
      :put_back_first_plan => held = first_plan
      :put_other_project => held = written(plan_for(two_weeks([], [])))
      :put_essay => held = "My essay"
      :make_empty => held = ""
      :remove => held = none
    }

    if held is some(text) { io.save("plan.txt", text) } else { io.remove("plan.txt") }
  }
}

test "Enter replaces only the plan that I was asked about" {
  var state = app_for(samples.shop())
  _ = press(edit state, "dw")
  plan = io.read_text("plan.txt")
  io.save("plan.txt", "{plan}A note\n")
  expect press(edit state, "w").contains("plan.txt holds a different plan. Replace it?")
  expect press(edit state, "uq2").contains("Replace it?") and state.queue.plan.fits()

  io.save("plan.txt", "{plan}Another note\n")
  expect press(edit state, "\r").contains("It has changed since you were asked.")
  expect io.read_text("plan.txt") == "{plan}Another note\n"

  io.save("plan.txt", "My essay")
  expect press(edit state, "\r").contains("Not written: plan.txt holds something other than a plan")
  expect io.read_text("plan.txt") == "My essay"
}
