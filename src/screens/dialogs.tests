// The dialog for the dates, and what all of the dialogs have in common.
import system { FakeDisk }
import ../samples
import ./session { app_for, clear, down, press, shop_screen }

with Fs, Disk, FileInfo, FileControl = FakeDisk.new()

test "a later deadline can make the plan fit" {
  screen = shop_screen("t\t{clear}2027-02-05\r")
  expect screen.contains("2 working days to spare") and screen.contains("It fits")
}

test "a date that's wrong is refused, and what was typed stays" {
  screen = shop_screen("t\t{clear}quick\r")
  expect screen.contains("Write the deadline as a date") and screen.contains("Deadline quick")
  expect shop_screen("t\t{clear}2027-01-01\r").contains("The deadline is before the start.")
  expect shop_screen("t\t{clear}2028-01-01\x1b") == shop_screen("")
}

test "in an editor's short terminal, I'm told why a feature is refused" {
  var state = app_for(samples.shop())
  expect press(edit state, "4{down}\r\t{clear}\r", rows: 16).contains("Write the value as a whole")
}

test "on any height of screen, a refusal and the way out are shown, from any field" {
  (keys, reason) = each(
    ("t{clear}", "Write the start as a date"),
    ("3a", "Write the days as a whole number"),
    ("3\r{clear}Pins", `"Pins" is listed twice.`),
    ("3x", `"Login" can't be removed`),
    ("4a", "Write the value as a whole number"),
    ("5a", "Write the first date as a date"),
    ("4{down}\r{clear}", "A feature's name can't be blank."),
  )
  var state = app_for(samples.shop())
  screen = press(edit state, "{keys}{"\t".repeat(each(0..6))}\r", rows: each(8..=24))
  expect screen.contains(reason) and screen.contains("esc cancel")
}

test "the field that I'm typing in is shown, on any height of screen" {
  (tabs, shown) = each((0, "Name Chatq"), (1, "Value 2q"), (3, "Email linkq"), (4, "Its value 1q"))
  var state = app_for(samples.shop())
  screen = press(edit state, "4{down}\r{"\t".repeat(tabs)}q", rows: each(8..=24))
  expect screen.contains(shown)
}

test "opening a dialog and accepting it changes nothing" {
  var state = app_for(samples.shop())
  _ = press(edit state, "{each("t", "3", "4")}{down}\r\x1b")
  expect state.form is none and state.queue.plan.project.listing == samples.shop()
}
