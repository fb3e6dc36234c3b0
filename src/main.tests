// These tests run the real main on a fake terminal. Time is simulated, so waiting takes no time.
import sockets { FakeSignals }
import system { FakeDisk, FakeEnv, FakeLog, FakeStdin, FakeStdout }
import tasks
import unix { FakeTerminal }
import ./sample_plans { plan_for }
import ./samples

fn disk_with_shop() -> FakeDisk {
  shop = plan_for(samples.shop()) catch _ { panic("the sample is valid") }
  var disk = FakeDisk.new()
  disk.files["p.json"] = storage.encode(shop).into_bytes()
  disk
}

with Env = FakeEnv { vars: Map(), arguments: ["p.json", "plan.txt"] },
  Fs, Disk, FileInfo, FileControl = disk_with_shop(),
  Log = FakeLog.new(),
  Signals = FakeSignals.new(),
  Stdin = FakeStdin { input: [], stays_open: true },
  Stdout, Console = FakeStdout.new(),
  Terminal = FakeTerminal.new()

test "a second run carries on with the cuts, and writes the plan" {
  // If the q were lost, the program would rightly keep running.
  run_as_written()
  Stdin.after(1s, "kdq")
  expect main() == 0 and Terminal.mode is :normal
  Stdin.after(1s, "kkrdwq")
  expect main() == 0
  expect Fs.files["plan.txt"].contains("Map   saves 6 working days\nDropped  Chat  saves 3")
}

test "w asks before it replaces a plan that I've added to, and only then" {
  run_as_written()
  io.save("p.json", storage.encode(plan_for(samples.mail_link())))
  Stdin.after(1s, "dwuswq")
  expect main() == 0
  plan = io.read_text("plan.txt")
  expect plan.contains("Simplified  Messaging")
  Stdin.after(1s, "wq")
  expect main() == 0 and not Stdout.out.contains("Replace")

  io.save("plan.txt", "{plan}Book the room\n")
  Stdin.after(1s, "w")
  Stdin.after(2s, "\x1b")
  Stdin.after(3s, "q")
  expect main() == 0 and io.read_text("plan.txt") == "{plan}Book the room\n"
  expect Stdout.out.contains("Replace")
  Stdin.after(1s, "w\rq")
  expect main() == 0 and io.read_text("plan.txt") == plan
}

test "a new project starts by asking for its dates" {
  run_as_written()
  Fs.files.clear()
  Stdin.after(1s, "\x152027-03-01\t\x152027-04-09\rq")
  expect main() == 0 and Fs.files["p.json"].contains(`"deadline": "2027-04-09"`)
}

test "a project that can't be saved is printed at the end" {
  run_as_written()
  Fs.free_bytes = 0
  Stdin.after(1s, "d")
  Stdin.after(2s, "q")
  expect main() == 1
  expect Stdout.out.contains("Not saved") and Stdout.out.contains(`"drop"`)
}

test "cuts that an editor overwrites just before I quit are printed" {
  run_as_written()
  in_the_editor = io.read_text("p.json")
  Stdin.after(1s, "d")
  Stdin.after(3s, "q")
  exit_code = main_with_interference(2s, in_the_editor)
  expect Fs.files["p.json"] == in_the_editor
  expect exit_code == 1 and Stdout.out.contains(`"drop"`)
}

// Types the keys after 2 s, and ends the run after 4 s, in each of the ways that there are.
fn type_and_end(keys: Str) {
  Stdin.after(2s, keys)
  match each("q", "\x03", "SIGTERM") {
    "SIGTERM" => Signals.after(4s, :term)
    key => Stdin.after(4s, key)
  }
}

// Runs main, while something else replaces the project's file, or removes it.
fn main_with_interference(delay: Duration, contents: Text?) -> u8 {
  (exit_code, _) = tasks.all(
    () => main(),
    () => {
      _ = tasks.sleep(delay)
      if contents is some(text) { io.save("p.json", text) } else { io.remove("p.json") }
    },
  )

  exit_code
}

test "whatever happens to the file, and whenever, my work ends up in it or is printed" {
  run_as_written()
  keys = each("d", "kd", "du", "t\t\x152027-02-05\r", "3aReport\tBen\t2\r", "4x\r")
  at_first = io.read("p.json")
  Stdin.after(1s, "{keys}q")
  expect main() == 0
  my_work = io.read_text("p.json")

  io.save("p.json", at_first)
  theirs: Text? = each("\{}", "", none)
  type_and_end(keys)
  exit_code = main_with_interference(each(1s, 3s), theirs)
  if theirs is some(text) {
    expect io.read_text("p.json") == text and Stdout.out.contains(my_work) and exit_code == 1
  } else {
    expect io.read_text("p.json") == my_work
  }
}

test "a run that changes nothing writes nothing, and has nothing to lose" {
  run_as_written()
  type_and_end("234")
  expect main_with_interference(each(1s, 3s), none) != 1 and not io.exists("p.json")
}

test "a file that isn't a project is left alone" {
  Fs.files["p.json"] = copy "shopping list".bytes
  Stdin.after(1s, "q")
  expect main() == 1 and Fs.files["p.json"] == "shopping list"
  expect Log.lines.any(line => line.contains("can't open the project"))
}

test "a misspelled key is refused as one, and its task is named" {
  good = storage.encode(plan_for(samples.mail_link()))
  (start, rest) = good.cut_text(`"name": "Chat"`)
  (middle, end) = (rest else panic("Chat is listed")).cut_text(`"after"`)
  typed = "{start}\"name\": \"Chat\"{middle}\"afer\"{end else panic("it comes after Login")}"
  io.save("p.json", typed)
  expect main() == 1 and io.read_text("p.json") == typed
  expect Log.lines.any(
    line => line.contains(`project.tasks[1] ("Chat")`) and line.contains("may be misspelled")
  )
}

test "a file with a bad absence is left alone" {
  good = storage.encode(plan_for(samples.chat_and_photos([samples.away("Ana", 12, 13)])))
  (right, wrong) = each(("2027-01-13", "2027-01-11"), ("2027-01-13", "2027-02-30"), ("Mon", "Sat"))
  io.save("p.json", good.replace(right, wrong))
  expect main() == 1 and io.read_text("p.json") == good.replace(right, wrong)
  expect Log.lines.any(line => line.contains("can't open the project"))
}

test "Ctrl-C isn't a success" {
  run_as_written()
  Stdin.after(1s, "\x03")
  expect main() == 130
}

test "the terminal is put back after SIGTERM" {
  run_as_written()  // If the signal were lost, the program would rightly keep running.
  Signals.after(1s, :term)
  _ = main()
  expect Terminal.mode is :normal and Signals.exit_signal == :term
}

test "it says so if there's no terminal" {
  Terminal.attached = false
  expect main() == 1 and Log.lines.any(line => line.contains("can't use the terminal"))
}
