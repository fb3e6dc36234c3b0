// These tests run the real main on a fake terminal. Time is simulated, so waiting takes no time.
import sockets { FakeSignals }
import system { FakeDisk, FakeEnv, FakeLog, FakeStdin, FakeStdout }
import tasks
import unix { FakeTerminal }
import ./samples

fn disk_with_shop() -> FakeDisk {
  shop = Plan.new(Project.new(samples.shop()), []) catch _ { panic("the sample is valid") }
  var disk = FakeDisk.new()
  disk.files["p.json"] = storage.encode(shop).into_bytes()
  disk
}

with Env = FakeEnv { vars: Map(), arguments: ["p.json", "plan.txt"] },
  Fs, Disk, FileInfo, FileControl = disk_with_shop(),
  Log = FakeLog.new(),
  Signals = FakeSignals.new(),
  Stdin = FakeStdin { input: [], stays_open: true },
  Stdout, Console = FakeStdout.new(),
  Terminal = FakeTerminal.new()

test "a second run carries on with the cuts, and writes the plan" {
  // If the q were lost, the program would rightly keep running.
  run_as_written()
  Stdin.after(1s, "kdq")
  expect main() == 0 and Terminal.mode is :normal
  Stdin.after(1s, "kkrdwq")
  expect main() == 0
  expect Fs.files["plan.txt"].contains("Map   saves 6 working days\nDropped  Chat  saves 3")
}

test "a new project starts by asking for its dates" {
  run_as_written()
  Fs.files.clear()
  Stdin.after(1s, "\x152027-03-01\t\x152027-04-09\rq")
  expect main() == 0 and Fs.files["p.json"].contains(`"deadline": "2027-04-09"`)
}

test "a project that can't be saved is printed at the end" {
  run_as_written()
  Fs.free_bytes = 0
  Stdin.after(1s, "d")
  Stdin.after(2s, "q")
  expect main() == 1
  expect Stdout.out.contains("Not saved") and Stdout.out.contains(`"drop"`)
}

test "cuts that an editor overwrites just before I quit are printed" {
  run_as_written()
  in_the_editor = copy Fs.files["p.json"]
  Stdin.after(1s, "d")
  Stdin.after(3s, "q")
  (exit_code, _) = tasks.all(
    () => main(),
    () => {
      _ = tasks.sleep(2s)
      io.save("p.json", in_the_editor)
    },
  )

  expect Fs.files["p.json"] == in_the_editor
  expect exit_code == 1 and Stdout.out.contains(`"drop"`)
}

test "a file that isn't a project is left alone" {
  Fs.files["p.json"] = copy "shopping list".bytes
  Stdin.after(1s, "q")
  expect main() == 1 and Fs.files["p.json"] == "shopping list"
  expect Log.lines.any(line => line.contains("can't open the project"))
}

test "Ctrl-C isn't a success" {
  run_as_written()
  Stdin.after(1s, "\x03")
  expect main() == 130
}

test "the terminal is put back after SIGTERM" {
  run_as_written()  // If the signal were lost, the program would rightly keep running.
  Signals.after(1s, :term)
  _ = main()
  expect Terminal.mode is :normal and Signals.exit_signal == :term
}

test "it says so if there's no terminal" {
  Terminal.attached = false
  expect main() == 1 and Log.lines.any(line => line.contains("can't use the terminal"))
}
