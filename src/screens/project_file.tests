// The project's file, as a run begins it, opens it and keeps it up to date.
import system { FakeDisk }
import extra/term_ui as ui
import ../samples { two_weeks }
import ../storage
import ./session { app_for, clear, down, open_saved, press, render }

with Fs, Disk, FileInfo, FileControl = FakeDisk.new()

test "a project is listed from nothing, cut and written" {
  var state = app_for(two_weeks([], []))
  expect press(edit state, "").contains("Nothing to schedule")
  _ = press(edit state, "3aServer\tAna\t12\raLink\tAna\t1\r")
  expect press(edit state, "4aChat\t5\t \tEmail\t2\t{down} \r").contains("Chat 5 Server Email full")
  expect press(edit state, "1").contains("Take Email, value 2 saves 11 working days")
  expect press(edit state, "sw4").contains("Chat 5 Server Email simpler")
  expect Fs.files["plan.txt"].contains("Simplified  Chat  saves 11 working days")
}

test "a saved project keeps its decisions, even one that it no longer needs in order to fit" {
  saved = open_saved("""
    \{"project": \{"start": "2027-01-11", "deadline": "2027-01-15",
      "features": [
        \{"name": "Accounts", "value": 9, "tasks": ["Login"]},
        \{"name": "Messaging", "value": 1, "tasks": ["Chat"]}],
      "tasks": [
        \{"name": "Login", "person": "Ana", "days": 2, "after": []},
        \{"name": "Chat", "person": "Ana", "days": 6, "after": ["Login"]},
        \{"name": "Demo", "person": "Ben", "days": 1, "after": ["Chat"]}]},
     "decisions": [\{"choose": ["Messaging", "drop"]}, \{"choose": ["Accounts", "drop"]}]}
    """)
  expect saved.decisions() == [:choose("Messaging", :drop), :choose("Accounts", :drop)]
  expect saved.history.map(step => step.saving) == [6, 2]
}

const some_keys = [
  "1",
  "2",
  "3",
  "4",
  "5",
  "a",
  "x",
  "t",
  "d",
  "s",
  "k",
  "u",
  "r",
  "w",
  "b",
  "4{down}b",
  " ",
  "\t",
  "\r",
  "\x1b",
  down,
  clear,
  "z\t1\t1\r",
  "5aAna\t2027-01-12\t2027-01-20\r",
]

test "whatever is pressed, on any size of screen, the file has what's shown" (
  keys: [u8; 30],
  columns: u8,
  rows: u8,
) {
  var state = app_for(samples.shop()), session = ui.Session.new((columns % 100, rows % 30))
  state.save()
  for key in keys {
    session.send_keys(some_keys[key % some_keys.size])
    _ = render(edit session, edit state)
  }

  expect Fs.files["p.json"] == storage.encode(state.queue.plan)
}
