// The Away page, an absence's dialog and what an absence does to the plan.
import system { FakeDisk }
import ../listing
import ../samples { away }
import ./session {
  add_absence, app_for, ben_on_mondays_and_fridays, clear, doubt, down, named_to_put_back, press,
  reopened,
}

with Fs, Disk, FileInfo, FileControl = FakeDisk.new()

test "an absence moves the finish and the offers, however often it's listed, and is saved" {
  var state = app_for(samples.chat_and_photos())
  expect press(edit state, "5").contains("Finishes Tue 19 Jan 2027, just in time")
  listed = press(edit state, add_absence("Ana", "2027-01-12", "2027-01-13"))
  expect listed.contains("Ana 12 Jan 2027 13 Jan 2027 Mon Tue Wed Thu Fri")
  schedule = press(edit state, "2")
  expect schedule.contains("Login 11 Jan 15 Jan") and schedule.contains("Chat 18 Jan 21 Jan")
  offer = press(edit state, "1")
  expect offer.contains("Finishes Thu 21 Jan 2027, 2 working days late Start")
  expect offer.contains("Cut Messaging?") and not offer.contains(doubt)
  expect offer.contains("Drop it saves 3 working days │\n│ Finishes Mon 18 Jan 2027")

  expect press(edit state, add_absence("ANA", "2027-01-13")).contains("ANA 13 Jan 2027 13 Jan 2027")
  _ = press(edit state, add_absence("Ana", "2027-01-16", "2027-01-17"))
  expect not press(edit state, add_absence("Ben", "2027-01-04", "2027-01-08"))
    .contains("has no task")
  expect press(edit state, "2") == schedule and press(edit state, "1") == offer

  state = reopened()
  expect state.queue.plan.project.listing.away.size == 4
  expect press(edit state, "2") == schedule and press(edit state, "1") == offer
}

test "an absence covers just the weekdays that are ticked" {
  var state = app_for(samples.chat_and_photos())
  expect press(edit state, ben_on_mondays_and_fridays)
    .contains("Ben 11 Jan 2027 31 Jan 2027 Mon Fri │")
  schedule = press(edit state, "2")
  expect schedule.contains("Layout 12 Jan 13 Jan") and schedule.contains("Gallery 14 Jan 21 Jan")
  offer = press(edit state, "1")
  expect offer.contains("Finishes Thu 21 Jan 2027, 2 working days late Start")
  expect offer.contains("Cut Photos?") and not offer.contains(doubt)
  expect offer.contains("Drop it saves 2 working days │\n│ Finishes Tue 19 Jan 2027, just in time")
}

test "editing an absence keeps the cuts, works out what they saved, and isn't undone" {
  var state = app_for(samples.chat_and_photos([away("Everyone", 18, 22)]))
  expect press(edit state, "").contains("Finishes Tue 26 Jan 2027, 2 working days late Start")
  cut = press(edit state, "dd")
  expect cut.contains("Dropped Messaging saves 1") and cut.contains("Dropped Photos saves 3")
  expect cut.contains("Finishes Wed 13 Jan 2027, 2 working days to spare Start")
  edited = press(edit state, "5\r{clear}Ana and Ben\r1")
  expect edited.contains("Dropped Messaging saves 1") and edited.contains("Dropped Photos saves 8")
  expect edited.contains("Finishes Wed 13 Jan 2027, 4 working days to spare Start")
  undone = press(edit state, "uu5")
  expect undone.contains("Ana and Ben 18 Jan 2027 22 Jan 2027") and not undone.contains(doubt)
  expect undone.contains("Finishes Tue 26 Jan 2027, 5 working days late Start")
}

test "an absence is removed after asking" {
  var state = app_for(samples.chat_and_photos([away("Ben", 4, 8), away("Ana", 12, 13)]))
  expect press(edit state, "5{down}x").contains(`Remove "Ana, away from 12 Jan 2027"`)
  expect press(edit state, "\x1b").contains("Finishes Thu 21 Jan")
  expect press(edit state, "x\r").contains("Finishes Tue 19 Jan")
  expect state.queue.plan.project.listing.away == [away("Ben", 4, 8)]
  expect press(edit state, "x\rx\r").contains("Press a to add the days")
}

test "opening an absence and accepting it changes nothing" {
  one_day = listing.Absence {
    person: "Ben & Cy",
    from: samples.date("2027-01-12"),
    on: [:tue, :fri],
  }

  listed = samples.chat_and_photos([each(away("Ana", 12, 13), one_day)])
  var state = app_for(listed)
  _ = press(edit state, "5\r\r")
  expect state.form is none and state.queue.plan.project.listing == listed
}

test "someone who has no task is marked, and holds up only a task for everyone" {
  var state = app_for(samples.chat_and_photos())
  marked = press(edit state, add_absence("Anna", "2027-01-20"))
  expect marked.contains("Anna has no task 20 Jan 2027") and marked.contains("Finishes Tue 19 Jan")
  schedule = press(edit state, "3aDemo\tEveryone\t1\t{down} {down}{down} \r2")
  expect schedule.contains("Demo 21 Jan 21 Jan") and not schedule.contains(doubt)
  expect schedule.contains("Finishes Thu 21 Jan 2027, 2 working days late Start")
  expect press(edit state, "5").contains("Anna has no task")
  expect not press(edit state, "3aLogo\tanna\t1\r5").contains("has no task")
}

test "of several names just the unknown are marked, and not someone whose tasks were cut" {
  var listed = samples.closing_demo()
  listed.tasks[1].person = "Cleo"
  listed.away = [away("cleo, Bne & Everyone and Bartholomew Longname-Longer", 4, 8)]
  var state = app_for(listed)
  screen = press(edit state, "d5")
  expect state.queue.plan.bookings().all(((task, _)) => task.who != "Cleo")
  expect screen.contains("cleo, Everyone 4 Jan 2027") and screen.contains("Bne has no task")
  expect screen.contains("Longname") and screen.count("has no task") == 2
}

test "a bad absence is refused with the reason, and what I typed stays" {
  (who, first, last, ticks, reason) = each(
    (",", "2027-01-12", "", "", "Who is away can't be blank."),
    ("Ana", "2027-02-30", "", "", "Write the first date as a date"),
    ("Ana", "2027-01-12", "2027-02-30", "", "Write the last date as a date"),
    ("Ana", "2027-01-13", "2027-01-12", "", "The last date is before the first"),
    ("Ana", "2027-01-11", "2028-01-12", "", "An absence can't span more than 366 dates"),
    ("Ana", "2027-01-12", "", " \x1b[B \x1b[B \x1b[B \x1b[B ", "No weekday is ticked"),
  )
  var state = app_for(samples.chat_and_photos())
  screen = press(edit state, "5a{who}\t{first}\t{last}\t{ticks}\r")
  expect screen.contains(reason) and screen.contains("Who is away {who}")
  expect screen.contains("First date {first}") and screen.contains("Last date {last}")
  expect screen.count("[x]") == if ticks.is_empty() { 5 } else { 0 }
  expect state.queue.plan.project.listing.away.is_empty() and not Fs.files.has("p.json")
}

test "an absence may span 366 dates" {
  var state = app_for(samples.chat_and_photos())
  schedule = press(edit state, add_absence("Ana", "2027-01-11", "2028-01-11") + "2")
  expect schedule.contains("Login 12 Jan 14 Jan") and schedule.contains("Finishes Thu 20 Jan 2028")
  expect not schedule.contains(doubt)
}

test "the start and the deadline may be at weekends, and All away on the first weekday" {
  var listed = samples.one_cut_too_many(deadline: 24)
  listed.start = samples.date("2027-01-09")
  var state = app_for(listed)
  late = press(edit state, add_absence("All", "2027-01-11"))
  expect late.contains("Finishes Mon 1 Feb 2027, 6 working days late Start")
  cut = press(edit state, "1ddd")
  expect cut.contains("Finishes Thu 14 Jan 2027, 6 working days to spare Start")
  expect named_to_put_back(cut) == ["Ratings, value 3", "Dark mode, value 1"]
}
