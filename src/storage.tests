import system { FakeDisk }
import tasks
import ./deciding { Choice }
import ./sample_plans { drawn_feature, plan_for, shop_after, try_choice }
import ./samples

with Fs, Disk, FileInfo, FileControl = FakeDisk.new()

fn saved_decisions() -> List<Decision>? {
  ProjectFile.open("p.json").1.map(saved => saved.decisions())
}

fn save_plan(path: Path, current: Plan) {
  var file = PlanFile.new(path)
  file.save(current)
}

fn refusal(contents: Str) -> Text {
  _ = decode(contents) catch e { return e.message }
  "accepted"
}

test "a project and its decisions are read back" {
  (opened, missing) = ProjectFile.open("p.json")
  expect missing is none
  var file = opened
  file.save(shop_after([]))
  current = shop_after([:choose("Chat", :simplify), :reconsider, :choose("Shop", :keep)])
  file.save(current)
  loaded = ProjectFile.open("p.json").1 else panic("it was saved")
  expect loaded.project.listing == samples.shop() and loaded.history == current.history
}

test "whatever the names, absences and decisions, the file gives back the same plan" (
  seed: u64,
  name: Text,
  choices: [(u8, Choice?); 8],
) {
  var listed = samples.random_listing(seed)
  listed.features.insert(0, samples.feature("a{name}", 1, ["t0"]))
  listed.away = samples.random_absences(seed, listed.start)
  var current = Plan.new(Project.new(listed) catch :unprintable(_) { return }, [])
  for (pick, chosen) in choices {
    at = Size(pick % listed.features.size)
    match chosen {
      some(choice) => _ = try_choice(edit current, at, choice)
      none => current.reconsider()
    }
  }

  loaded = decode(encode(current))
  expect loaded.project.listing == listed and loaded.history == current.history
  expect loaded.is_settled == current.is_settled
  expect samples.parts(loaded.schedule) == samples.parts(current.schedule)
}

test "a feature that was put back is saved with its cut, and refused without it" {
  current = shop_after([:choose("Map", :drop), :put_back("Map")])
  expect encode(current).contains(`"put_back": "Map"`)
  expect decode(encode(current)).decisions() == current.decisions()
  expect refusal(encode(current).replace(`"drop"`, `"keep"`))
    == `a decision about "Map" can't be made`
}

test "a file that's wrong is refused with the reason" {
  good = encode(shop_after([:choose("Map", :drop)]))
  expect refusal(good) == "accepted"
  expect refusal(good.replace(`"days": 9`, `"days": 0`)).contains("tasks[2].days")
  expect refusal(good.replace(`"value": 9`, `"value": 0`)).contains("features[0].value")
  expect refusal(good.replace(`"after"`, `"afterr"`))
    == `project.tasks[0] ("Login") has a key that may be misspelled: "afterr"`
  expect refusal(good.replace(`"name": "Pins"`, `"name": "Pin"`))
    == `"Map" needs "Pins", which isn't a task.`
  expect refusal(good.replace(`"drop"`, `"simplify"`)) == `a decision about "Map" can't be made`
}

test "a misspelled key's place is given, with its entry's name if that can be read" {
  good = encode(shop_after([]))
  (right, wrong, place) = each(
    (`"project"`, `"projet"`, "the file"),
    (`"start"`, `"st.art*"`, "project"),
    (`"name": "Pins"`, `"nmae": "Pins"`, "project.tasks[4]"),
    (`"value": 1,`, `"vlaue": 1,`, `project.features[1].simpler ("Email link")`),
  )
  expect refusal(good.replace(right, wrong))
    == "{place} has a key that may be misspelled: {wrong.cut(':').0}"
}

test "other mistakes in the file aren't put down to a key" {
  good = encode(shop_after([:choose("Map", :drop)]))
  (right, wrong) = each(
    ("2027-01-11", "*"),
    (`"drop"`, `"dorp"`),
    (`"days": 9`, `"days": *`),
    (`"person": "Ben",`, ""),
  )
  message = refusal(good.replace(right, wrong))
  expect message != "accepted" and not message.contains("misspelled")
}

test "whichever key is misspelled, I'm told which, and never of a newer version" {
  lines = encode(shop_after([:choose("Map", :drop)])).lines()
  for at, line in lines {
    (start, some(rest)) = line.cut_text(`":`) else continue
    var typed = lines.map(each => "{each}")
    typed[at] = "{start}x\":{rest}"
    message = refusal(typed.join("\n"))
    expect message.ends_with("has a key that may be misspelled: {start.trim()}x\"")
    expect not message.contains("newer")
  }
}

// A file with this one absence, as it might be written by hand.
fn with_absence(fields: Str) -> Text {
  empty = encode(plan_for(samples.chat_and_photos()))
  empty.replace(`"away": []`, "\"away\": [\{{fields}}]")
}

test "an absence is saved beside the tasks, and read back" {
  fields = `"person": "Ben", "from": "2027-01-11", "to": "2027-01-31", "on": ["Mon", "Fri"]`
  loaded = decode(with_absence(fields))
  expect loaded.project.listing.away
    == [listing.Absence { ..samples.away("Ben", 11, 31), on: [:mon, :fri] }]
  expect encode(loaded) == json.pretty(with_absence(fields)) + "\n"
}

test "by hand I may leave out the absences, a last date or the weekdays" {
  expect decode(
    `{"project": {"start": "2027-01-11", "deadline": "2027-01-19"}}`
  ).project.listing.away == []
  [absence] = decode(with_absence(`"person": "Ben", "from": "2027-01-12"`)).project.listing.away
    else panic("one is listed")
  expect absence.last() == samples.date("2027-01-12") and absence.on == listing.Weekday.all
}

test "a file with a bad absence is refused, with the reason" {
  (fields, reason) = each(
    (`"person": ",", "from": "2027-01-12"`, "Who is away can't be blank."),
    (`"person": "A\nna", "from": "2027-01-12"`, "Who is away can't have control characters."),
    (`"person": "Ana", "from": "2027-02-30"`, "project.away[0].from"),
    (`"person": "Ana", "from": "2027-01-12", "to": "2027-02-30"`, "project.away[0].to"),
    (
      `"person": "Ana", "from": "2027-01-13", "to": "2027-01-12"`,
      "The last date is before the first (Ana, from 2027-01-13).",
    ),
    (
      `"person": "Ana", "from": "2027-01-11", "to": "2028-01-12"`,
      "An absence can't span more than 366 dates (Ana, from 2027-01-11).",
    ),
    (
      `"person": "Ana", "from": "2027-01-12", "on": []`,
      "No weekday is ticked (Ana, from 2027-01-12).",
    ),
    (`"person": "Ana", "from": "2027-01-12", "on": ["Sat"]`, "project.away[0].on[0]"),
    (
      `"person": "Ana", "from": "2027-01-12", "too": "2027-01-13"`,
      `project.away[0] ("Ana") has a key that may be misspelled: "too"`,
    ),
  )
  message = refusal(with_absence(fields))
  expect message.contains(reason) and not message.contains("newer")
}

test "of two runs that save at once, one is kept and the other is told" {
  choices: List<Decision> = [:choose("Map", :drop), :choose("Chat", :drop)]
  files = [ProjectFile.open("p.json").0, ProjectFile.open("p.json").0]
  was_saved = tasks.map([0, 1], run => {
    var file = copy files[run]
    file.save(shop_after([choices[run]])) catch _ { return false }
    true
  })

  expect was_saved.count(each => each) == 1
  expect saved_decisions() == [choices[if was_saved[0] { 0 } else { 1 }]]
}

test "a plan replaces this run's earlier plan, and never what isn't a plan" {
  var file = PlanFile.new("plan.txt")
  file.save(shop_after([:choose("Chat", :simplify)]))
  file.save(shop_after([:choose("Chat", :drop)]))
  expect Fs.files["plan.txt"].contains("Dropped  Chat  saves 9 working days")

  Fs.files["essay.txt"] = copy "My essay".bytes
  expect save_plan("essay.txt", shop_after([:choose("Chat", :drop)])) fails Error { .. }
  expect Fs.files["essay.txt"] == "My essay"
}

test "of two runs that write different plans at once, one is kept and the other has to ask" {
  plans = [shop_after([:choose("Chat", :simplify)]), shop_after([:choose("Chat", :drop)])]
  was_saved = tasks.map([0, 1], run => {
    save_plan("plan.txt", plans[run]) catch OtherPlan(_) { return false }
    true
  })

  expect was_saved.count(each => each) == 1
  expect report.plan_text(plans[if was_saved[0] { 0 } else { 1 }]) == io.read_text("plan.txt")
}

test "the plan's file lists each cut that was made, in order, and no other" (
  seed: u64,
  choices: [(u8, Choice); 8],
) {
  var listed = samples.random_listing(seed), expected = List<Text>()
  listed.deadline = samples.date("2028-01-01")
  var current = plan_for(listed)
  for (pick, choice) in choices {
    (at, length) = (drawn_feature(pick), current.schedule.length)
    if not try_choice(edit current, at, choice) { continue }
    current.reconsider()
    if choice is :keep { continue }
    done = if choice is :drop { "Dropped" } else { "Simplified" }
    saved = length - current.schedule.length
    expected.push("{done} f{at} {if saved < 0 { "adds" } else { "saves" }} {saved.abs()}")
  }

  save_plan("plan.txt", current)
  lines = io.read_text("plan.txt").lines().map(line => line.words().list().first_items(4).join(" "))
  start = (lines.find("Cuts") else panic("it has that heading")) + 2
  end = (lines.find("Tasks dropped") else panic("it has that heading")) - 1
  if expected.is_empty() { expected.push("None") }
  expect lines[start..end] == expected
}

test "a plan that's late isn't saved" {
  expect save_plan("plan.txt", shop_after([])) fails Error { message: "the plan doesn't fit yet" }
  expect not Fs.files.has("plan.txt")
}

test "whatever the disk does, a save isn't lost, and saving works again afterward" {
  decisions: List<Decision> = [:choose("Map", :keep), :choose("Chat", :drop), :reconsider]
  var file = ProjectFile.open("p.json").0, last_saved = 0
  file.save(shop_after([]))
  simulate(() => {
    for count in 1..=decisions.size {
      file.save(shop_after(decisions[..count])) catch Error(_) { continue }
      last_saved = count
    }
  })

  expect saved_decisions() is some(saved) and saved.size >= last_saved
  file.save(shop_after([:choose("Shop", :keep)]))
  expect saved_decisions() == [:choose("Shop", :keep)]
}
