// Types into the built program, PROGRAM, on a terminal of its own, and checks what it draws.
//
// Keep this to starting, a key or two and quitting. Test whole screens with a ui.Session.
import exec
import io
import net
import settings
import tasks
import extra/tui

const example: [u8] = embed "../examples/campus-market.json"

// Plays the program's output on `screen`, which is a terminal emulator, until that shows `text`.
fn wait_for(terminal: net.Conn, edit screen: tui.Pane, text: Str) {
  while not screen.frame(0).text().contains(text) {
    output = tasks.limit_waits(10s, () => terminal.next()) catch _ { none }
    _ = screen.push(output else panic("it didn't show {text}, but {screen.frame(0).text()}"))
  }
}

// Types each step's keys once the screen shows its text, and then expects the program to end.
fn play(project: [u8], steps: [(Str, Str)]) {
  program = settings.program("PROGRAM") else panic("PROGRAM isn't set")
  options = exec.Start {
    input: :terminal,
    output: :terminal,
    rows: 24,
    columns: 80,
    input_permit: exec.any_input(),
  }

  io.save("project.json", project)
  :started(child) =
    exec.start("{program} project.json plan.txt", options) else panic("it didn't start")
  terminal = Exec.stream(child, :input) else panic("it has no terminal")
  var screen = tui.Pane.new(80, 24, 0)
  for (text, keys) in steps {
    wait_for(terminal, edit screen, text)
    terminal.add(keys.bytes)
  }

  // Read to the end, since it can't end while the terminal's buffer is full.
  while tasks.limit_waits(10s, () => terminal.next()) is not none {}
  if not exec.wait_for_end(child) is :exited(0) { panic("it didn't end cleanly") }
}

// One person has 500 days of tasks, in 100 features of five each. Another may give a demo after
// all of them.
fn large_project(has_demo: Bool, away: [Text] = []) -> Text {
  var tasks = List.filled_by(500, at => {
    after = if at % 5 == 0 { "" } else { "\"t{at - 1}\"" }
    "\{\"name\": \"t{at}\", \"person\": \"Ana\", \"days\": 1, \"after\": [{after}]}"
  })

  if has_demo {
    after = List.filled_by(500, at => "\"t{at}\"").join(",")
    tasks.push("\{\"name\": \"Demo\", \"person\": \"Ben\", \"days\": 1, \"after\": [{after}]}")
  }

  features = List.filled_by(100, at => {
    "\{\"name\": \"f{at}\", \"value\": {100 - at}, \"tasks\": [\"t{at * 5 + 4}\"]}"
  })

  project_text(features, tasks, away)
}

// Two people share every task of 100 features, which take five days, or one in their simpler
// versions. Everyone gives a demo after the full versions.
fn large_team_project() -> Text {
  var tasks = List.filled_by(600, at => {
    "\{\"name\": \"t{at}\", \"person\": \"Ana and Ben\", \"days\": 1}"
  })

  after = List.filled_by(500, at => "\"t{at}\"")
  tasks.push(
    "\{\"name\": \"Demo\", \"person\": \"Everyone\", \"days\": 1, \"after\": [{after.join(",")}]}"
  )
  features = List.filled_by(100, at => {
    simpler = "\{\"name\": \"s{at}\", \"value\": 1, \"tasks\": [\"t{500 + at}\"]}"
    full = after[at * 5..at * 5 + 5].join(",")
    "\{\"name\": \"f{at}\", \"value\": {100 - at}, \"tasks\": [{full}], \"simpler\": {simpler}}"
  })

  project_text(features, tasks)
}

// Ana is away every Friday for twelve years, in an absence for each.
fn fridays_away() -> List<Text> {
  List.filled_by(12, at => {
    dates = "\"from\": \"{2027 + at}-01-01\", \"to\": \"{2027 + at}-12-31\""
    "\{\"person\": \"Ana\", {dates}, \"on\": [\"Fri\"]}"
  })
}

fn project_text(features: [Text], tasks: [Text], away: [Text] = []) -> Text {
  dates = `"start": "2027-01-11", "deadline": "2027-02-19"` + ", \"away\": [{away.join(",")}]"
  "\{\"project\": \{{dates}, \"features\": [{features.join(",")}], \"tasks\": [{tasks.join(",")}]}}"
}

// The large project with all but its first five features dropped, which leaves five days to spare.
fn large_cut_project() -> Text {
  drops = List.filled_by(95, at => "\{\"choose\": [\"f{99 - at}\", \"drop\"]}")
  "{large_project(has_demo: false).trim_suffix("}")}, \"decisions\": [{drops.join(",")}]}"
}

fn main() {
  play(example, [("20 working days late", "dddddddw"), ("its cuts are in plan.txt", "q")])
  if not io.read_text("plan.txt").contains("Dropped") { panic("the plan lists no cuts") }

  play(large_project(has_demo: false).bytes, [
    ("Cut f99?", "d"),
    ("Cut f98?", "2"),
    ("465 working days late", "q"),
  ])

  play(large_project(has_demo: true).bytes, [
    ("Cut f99?", "d"),
    ("Cut f98?", "2"),
    ("466 working days late", "q"),
  ])

  // The 495 days that are left take 123 weeks and three days, and then the demo takes a Thursday.
  play(large_project(has_demo: true, away: fridays_away()).bytes, [
    ("Cut f99?", "d"),
    ("Cut f98?", "2"),
    ("589 working days late", "5"),
    ("31 Dec 2038", "q"),
  ])

  play(large_team_project().bytes, [
    ("Cut f99?", "s"),
    ("Cut f98?", "2"),
    ("467 working days late", "q"),
  ])

  play(large_cut_project().bytes, [
    ("and 82 more", "4{"\x1b[B".repeat(5)}b"),
    ("f5 is back in full", "1"),
    ("just in time", "u"),
    ("f5, value 95", "q"),
  ])

  // Unticking t4 leaves the first feature with no tasks.
  play(large_cut_project().bytes, [
    ("and 82 more", "3"),
    ("Team of 1: Ana", "4\r\t\t{"\x1b[B".repeat(4)} \r"),
    ("into work for the whole project", "\r1"),
    ("and 82 more", "q"),
  ])
}
