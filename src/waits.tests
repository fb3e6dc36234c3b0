import ./listing { Version }
import ./samples { feature, task, two_weeks }

// The full version lists Server and Window. Alerts is another feature's, and the last three tasks
// are for the whole project.
fn chat(take simpler: List<Text>) -> Project {
  full = feature("Chat", 1, ["Server", "Window"])
  features = [
    listing.Feature { ..full, simpler: Version { name: "Less", value: 1, tasks: simpler } },
    feature("Rest", 1, ["Alerts", "Email", "Bot"]),
  ]
  tasks = [
    task("Server", "Ana", 1),
    task("Window", "Ana", 1),
    task("Protocol", "Ana", 1, ["Server"]),
    task("Bot", "Ana", 1, ["Protocol"]),
    task("Alerts", "Ana", 1, ["Server"]),
    task("Email", "Ana", 1),
    task("Testing", "Ben", 1, ["Alerts"]),
    task("Demo", "Ben", 1, ["Testing"]),
    task("Poster", "Ben", 1, ["Window"]),
  ]
  Project.new(two_weeks(features, tasks))
}

// The tasks that wait for Email, which none is listed to.
fn held_up(take simpler: List<Text>, extents: [Extent]) -> List<Text> {
  tasks = tasks_at(chat(simpler), extents)
  waiting = tasks.filter(each => each.after.any(first => tasks[first].name == "Email"))
  waiting.map(each => each.name).sorted()
}

test "work for the whole project waits, however far back the replaced task is, but no feature's does" {
  expect held_up(["Email"], [:simpler, each(:full, :dropped)]) == ["Demo", "Poster", "Testing"]
}

test "a task isn't replaced if the simpler version lists it, or one that comes after it" {
  expect held_up(["Email", each("Server", "Protocol", "Bot")], [:simpler, :full]) == ["Poster"]
  expect held_up(["Email", "Server", "Window"], [:simpler, :full]) == []
}

test "nothing waits for a simpler version that isn't in the plan" {
  expect held_up(["Email"], [each(:full, :dropped), :full]) == []
}
