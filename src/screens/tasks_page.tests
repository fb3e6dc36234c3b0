// The Tasks page, a task's dialog and the line that names the team.
import system { FakeDisk }
import ../listing { Listing }
import ../samples { away, feature, task, two_weeks }
import ../storage { ProjectFile }
import ./session { app_for, clear, down, press, shop_screen }

with Fs, Disk, FileInfo, FileControl = FakeDisk.new()

test "the tasks are listed with what needs them" {
  screen = shop_screen("3")
  expect screen.contains("Basket Ben 5 Login Shop") and screen.contains("Mailto Ana 1 (not needed)")
}

test "a task is added, with what must come first" {
  screen = shop_screen("3aReport\tBen\t2\t{down}{down} \r")
  expect screen.contains("Report Ben 2 Sockets (whole project)")
  expect ProjectFile.open("p.json").1?.project.listing.tasks.size == 7
}

test "a task is edited" {
  screen = shop_screen("3{down}\r\t\t{clear}30\t \r")
  expect screen.contains("Basket Ben 30 Shop") and screen.contains("24 working days late")
}

test "a task's days have to be a whole number that fits the calendar" {
  expect shop_screen("3aReport\tBen\t{each("", "0", "-1", "1.5")}\r").contains("a whole number")
  expect shop_screen("3aReport\tBen\t9999999\r").contains("more days than the calendar has")
}

test "a task's dialog says how to name several people" {
  expect shop_screen(each("3a", "3\r")).contains(`for several, use commas, & or "and", or Everyone`)
}

test "someone who joins later is at the kickoff too" {
  var state = app_for(samples.teamwork())
  expect press(edit state, "3aLogo\tCleo\t7\r").contains("Finishes Wed 20 Jan")
}

test "a task is removed after asking, unless it's needed" {
  expect shop_screen("3x\r").contains(`"Login" can't be removed while "Basket" needs it.`)
  expect shop_screen("3aReport\tBen\t2\rx\x1b").contains("Report")
  expect not shop_screen("3aReport\tBen\t2\rx\r").contains("Report")
}

test "the Tasks page names the team, so that a stray name stands out" {
  (one, other, line) = each(
    ("İpek", "ipek", "Team of 1: İpek"),
    ("Ana", each("Ana/Ben", "Ana + Ben", "Ana; Ben"), "Team of 2: Ana, Ben"),
    ("Ana", each("All", "everybody", "Everyone"), "Team of 1: Ana"),
    ("Ana", "Anna/Ben", "Team of 3: Ana, Anna, Ben"),
    ("All + Ana", "Everyone but Ben", "Team of 2: Ana, Everyone but Ben"),
  )
  var state = app_for(samples.login_and_chat(one, other))
  expect press(edit state, "3").contains("│ {line} │")
}

test "the team is as it's listed, whatever comes first or is cut, and whoever is away" {
  tasks = [task("a", "ben", 20, ["b"]), task("b", "Cleo, BEN", 1), task("c", "Ana", 1)]
  listed = Listing { ..two_weeks([feature("A", 1, ["a"])], tasks), away: [away("Dee", 12, 12)] }
  var state = app_for(listed)
  expect press(edit state, each("3", "d3")).contains("│ Team of 3: ben, Cleo, Ana │")
}

test "the whole team is counted, even if there's no room for its names or its tasks" {
  var state = app_for(two_weeks([], List.filled_by(40, at => task("t{at}", "Student {at}", 1))))
  screen = press(edit state, "3", rows: each(9..=24))
  expect screen.contains("Team of 40: Student 0, Student 1,") and screen.contains("t0 Student 0")
}

test "with nobody named, there's no line for the team" {
  var state = app_for(each(two_weeks([], []), samples.login_and_chat("Everyone", "all")))
  expect not press(edit state, "3").contains("Team of")
}
