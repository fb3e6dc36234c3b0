import ./deciding { Choice, Decision }
import ./sample_plans { plan_for, plans_along, shop_after }
import ./samples

fn report_after(decisions: [Decision]) -> Text { plan_text(shop_after(decisions)) else "late" }

test "a plan that's late has no report" { expect report_after([:choose("Map", :drop)]) == "late" }

test "the report lists every cut, even one that saved nothing" {
  text =
    report_after([:choose("Shop", :keep), :choose("Themes", :drop), :choose("Chat", :simplify)])
  expect text == """
    Plan
    ----
    Start            Mon 11 Jan 2027
    Deadline         Fri 22 Jan 2027
    Before the cuts  Finishes Wed 3 Feb 2027, 8 working days late
    After the cuts   Finishes Fri 22 Jan 2027, just in time

    Cuts
    ----
    Dropped     Themes  saves 0 working days
    Simplified  Chat    saves 8 working days

    Tasks dropped
    -------------
    Ana  Sockets  9 working days
    Ben  Colors   4 working days

    Features to build
    -----------------
    Shop                          value 9
    Email link, in place of Chat  value 1
    Map                           value 3

    Schedule
    --------
    Ana  Login   Mon 11 Jan 2027  to Wed 13 Jan 2027
    Ana  Mailto  Thu 14 Jan 2027  to Thu 14 Jan 2027
    Ana  Pins    Fri 15 Jan 2027  to Fri 22 Jan 2027
    Ben  Basket  Thu 14 Jan 2027  to Wed 20 Jan 2027

    """
}

test "a project with nothing in it has a report too" {
  text = plan_text(plan_for(samples.two_weeks([], []))) else "late"
  expect text.contains("No work to do") and text.contains("Cuts\n----\nNone\n")
}

test "the report ends with the absences, and their weekdays unless they're all five" {
  listed = samples.chat_and_photos([
    Absence { ..samples.away("Ben", 11, 31), on: [:fri, :mon, :fri, :mon, :mon] },
    Absence { person: "Ana & Cleo", from: samples.date("2027-02-06") },
  ])
  text = plan_text(plan_for(listed, [:choose("Photos", :drop)])) else "late"
  expect text.ends_with("""
    Ben  Layout  Tue 12 Jan 2027  to Wed 13 Jan 2027

    Away
    ----
    Ben         Mon 11 Jan 2027  to Sun 31 Jan 2027  on Mon, Fri
    Ana & Cleo  Sat 6 Feb 2027   to Sat 6 Feb 2027

    """)
}

test "a task that only a simpler version comes after is still in the report, as it's listed" {
  var listed = samples.with_review()
  listed.tasks[4].after.push("Security review")
  text = plan_text(plan_for(listed)) else "late"
  expect text.contains("""
    Tasks dropped
    -------------
    None

    Only for simpler versions
    -------------------------
    Ana  Email            1 working day
    Ana  Security review  10 working days

    Features to build
    """)
}

// The names of a random listing's tasks that are under this heading.
fn tasks_under(text: Str, title: Str) -> List<Text> {
  (_, some(below)) = text.cut_text("\n{title}\n") else return []
  words = below.cut_text("\n\n").0.words().map(word => "{word}")
  words.filter(word => word.starts_with("t") and word != "to")
}

test "whatever is cut, each listed task is in the report just once, under the right heading" (
  seed: u64,
  choices: [(u8, Choice); 6],
) {
  var listed = samples.random_listing(seed)
  listed.deadline = samples.date("2028-01-01")
  plans = plans_along(listed, choices)
  uncut = plans[0].bookings().map(((task, _)) => task.name)
  for current in plans {
    text = plan_text(current) else panic("it fits")
    scheduled = tasks_under(text, "Schedule")
    dropped = tasks_under(text, "Tasks dropped")
    unused = tasks_under(text, "Only for simpler versions")
    names = listed.tasks.map(task => task.name)
    expect (scheduled + dropped + unused).sorted() == names.sorted()
    expect scheduled == current.bookings().map(((task, _)) => task.name)
    expect unused == names.filter(name => not scheduled.has(name) and not uncut.has(name))
    expect text.contains("Only for simpler versions") == not unused.is_empty()
  }
}

test "a dropped task follows the dropped ones that it comes after, wherever it's listed" {
  tasks = [samples.task("t0", "Ana", 1, ["t1"]), samples.task("t1", "Ana", 1)]
  listed = samples.two_weeks([samples.feature("A", 1, ["t0"])], tasks)
  text = plan_text(plan_for(listed, [:choose("A", :drop)])) else "late"
  expect tasks_under(text, "Tasks dropped") == ["t1", "t0"]
}
