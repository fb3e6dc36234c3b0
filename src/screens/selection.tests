// Which row is selected on the Tasks, Features and Away pages.
import system { FakeDisk }
import ../samples { away }
import ./session { add_absence, app_for, down, press }

with Fs, Disk, FileInfo, FileControl = FakeDisk.new()

test "each page keeps its own selection, which goes to a new row and back from a removed one" {
  var state = app_for(samples.one_cut_too_many())
  expect press(edit state, "4aSearch\t2\r3{down}4x").contains(`Remove "Search"`)
  expect press(edit state, "\rx").contains(`Remove "Messaging"`)
  _ = press(edit state, "\x1b")
  expect press(edit state, "3x").contains(`Remove "Theme"`)
  _ = press(edit state, "\x1b")
  keys = add_absence("Ana", "2027-01-12") + add_absence("Ben", "2027-01-13") + "x"
  expect press(edit state, keys).contains(`Remove "Ben, away from 13 Jan 2027"`)
}

test "editing a row, or the dates, leaves the selection where it was" {
  (page, name) = each(("3", "Chat"), ("4", "Messaging"), ("5", "Ben, away from 5 Jan 2027"))
  absences = [away("Ana", 4, 4), away("Ben", 5, 5), away("Ana", 6, 6)]
  var state = app_for(samples.chat_and_photos(absences))
  expect press(edit state, "{page}{down}\r\rt\rx").contains("Remove \"{name}\"")
}
