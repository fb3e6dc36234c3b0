// The Schedule page: who does what and when, and the bars.
import system { FakeDisk }
import ../samples { task, two_weeks }
import ../timeline
import ./session { add_absence, app_for, ben_on_mondays_and_fridays, press, shop_screen }

with Fs, Disk, FileInfo, FileControl = FakeDisk.new()

test "the schedule has each needed task, and follows the cuts" {
  expect shop_screen("2").contains("Ana Login 11 Jan 13 Jan ━")
    and shop_screen("2").contains("Sockets")
  expect shop_screen("s2").contains("Mailto") and not shop_screen("s2").contains("Sockets")
  expect shop_screen("2d1") == shop_screen("")
}

test "a task for Ana and Ben takes them both, and one for everyone has its day to itself" {
  var state = app_for(samples.teamwork())
  offer = press(edit state, "")
  expect offer.contains("Finishes Tue 19 Jan 2027, 2 working days late Start")
  expect offer.contains("Cut Look?") and offer.contains("Drop it saves 3 working days")
  expect press(edit state, "dw").contains("Finishes Thu 14 Jan 2027, 1 working day to spare Start")
  expect Fs.files["plan.txt"].contains(
    "Tasks dropped\n-------------\nAna, Ben  Design  3 working days\n\n"
  )
  expect Fs.files["plan.txt"].ends_with("""
    --------
    Ana       Login    Mon 11 Jan 2027  to Wed 13 Jan 2027
    Ben       Layout   Mon 11 Jan 2027  to Tue 12 Jan 2027
    Everyone  Kickoff  Thu 14 Jan 2027  to Thu 14 Jan 2027

    """)
}

// The Tasks page names everybody again, below its table.
fn above_the_team(screen: Str) -> Text { screen.cut_text("Team of").0 }

test "two people with similar names aren't shown as one who does two tasks at once" {
  (one, other) = each(
    ("Christina", "Christian"),
    ("Student 1", "Student 2"),
    ("Frontend developer 1", "Frontend developer 2"),
  )
  var state = app_for(two_weeks([], [task("a", one, 3), task("b", other, 3)]))
  screen = above_the_team(press(edit state, each("2", "3")))
  expect screen.contains(one) and screen.contains(other)
}

test "a task is listed once with all of its people, however many they are" {
  team = ["Christina", "Christian", "Bartholomew", "Alexandra", "Dev"]
  var state = app_for(two_weeks([], [task("Design", team.join(" & "), 3), task("Logo", "Ana", 1)]))
  screen = above_the_team(press(edit state, each("2", "3")))
  expect screen.count("Design") == 1 and team.all(name => screen.contains(name))
}

test "a short task just before the deadline isn't hidden by its mark" {
  tasks = [task("a", "Ana", 9), task("b", "Ana", 1, ["a"]), task("c", "Ana", 500, ["b"])]
  var state = app_for(two_weeks([], tasks))
  expect press(edit state, "2").contains("b 22 Jan 22 Jan ━│")
}

// The marks in a task's bar on the Schedule page, without those that repeat the one before.
fn bar_of(screen: Str, name: Str) -> Text {
  line = screen.lines().first_where(each => each.contains(name)) else panic("it's scheduled")
  var marks = line.char_list().filter(char => char is '━' | '·' | '╍')
  marks.dedup()
  marks.map(mark => "{mark}").join("")
}

test "a pause has a mark of its own in a task's bar, which the page explains" {
  var state = app_for(samples.chat_and_photos())
  expect not press(edit state, "2").contains("pause")
  screen = press(edit state, add_absence("Ana", "2027-01-12", "2027-01-13") + "2")
  expect bar_of(screen, "Login") == "━·━" and bar_of(screen, "Chat") == "━"
  expect bar_of(screen, "Gallery") == "━" and screen.contains(timeline.pause_legend)
  expect bar_of(press(edit state, "5x\r{ben_on_mondays_and_fridays}2"), "Gallery") == "━·━"
}

test "however long the plan is, a bar hides neither a pause nor the work, and invents no pause" (
  seed: u64,
  padding: u8,
) {
  var listed = samples.random_listing(seed)
  listed.away = samples.random_absences(seed, listed.start)
  listed.tasks.push(task("Long", "Eve", 1 + Int(padding)))
  var state = app_for(listed)
  screen = press(edit state, "2", rows: 40)
  for (booked, span) in state.queue.plan.bookings() {
    bar = bar_of(screen, "{booked.name} ")
    expect (bar.contains("·") or bar.contains("╍")) == (span.end - span.start > booked.days)
    expect bar.contains("━") or bar.contains("╍")
  }
}
