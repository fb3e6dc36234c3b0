// Projects for the other tests to use.
import random
import time { Date }
import ./calendar
import ./listing { Absence, Days, Feature, Listing, Task, Value, Version, Weekday }
import ./project
import ./schedule { Schedule, Span }

pub fn date(text: Str) -> Date { Date.read(text) else panic("that's a date") }

pub fn task(name: Str, person: Str, days: Days, take after: List<Text> = []) -> Task {
  Task { name, person, days, after }
}

// A task as the scheduler sees it, which goes by positions and not by names.
pub fn job(person: Size, days: u8, take after: List<Size> = []) -> project.Task {
  project.Task { name: "", who: "", people: [person], days, after }
}

pub fn feature(name: Str, value: Value, take tasks: List<Text>) -> Feature {
  Feature { name, value, tasks }
}

// From one day of January 2027 to another, on all five weekdays.
pub fn away(person: Str, first: time.Day, last: time.Day) -> Absence {
  Absence {
    person,
    from: Date { year: 2027, month: 1, day: first },
    to: Date { year: 2027, month: 1, day: last },
  }
}

// All that a schedule holds when the program runs, in a form that can be compared.
pub fn parts(days: Schedule) -> (List<Span?>, Size, List<Size>, Int) {
  (days.spans, days.length, days.order, days.lower_bound)
}

// There are ten working days for these, from Monday 11 January.
pub fn two_weeks(take features: List<Feature>, take tasks: List<Task>) -> Listing {
  Listing { start: date("2027-01-11"), deadline: date("2027-01-22"), features, tasks }
}

// Ana has 18 days of work, and Ben has 9. Shop and Chat share the login.
pub fn shop() -> Listing {
  email = Version { name: "Email link", value: 1, tasks: ["Mailto"] }
  two_weeks(
    [
      feature("Shop", 9, ["Basket"]),
      Feature { name: "Chat", value: 2, tasks: ["Sockets"], simpler: email },
      feature("Map", 3, ["Pins"]),
      feature("Themes", 1, ["Colors"]),
    ],
    [
      task("Login", "Ana", 3),
      task("Basket", "Ben", 5, ["Login"]),
      task("Sockets", "Ana", 9, ["Login"]),
      task("Mailto", "Ana", 1),
      task("Pins", "Ana", 6),
      task("Colors", "Ben", 4),
    ],
  )
}

// There are five working days for these. No feature lists the demo.
pub fn closing_demo() -> Listing {
  Listing {
    start: date("2027-01-11"),
    deadline: date("2027-01-15"),
    features: [feature("Accounts", 9, ["Login"]), feature("Messaging", 1, ["Chat"])],
    tasks: [
      task("Login", "Ana", 2),
      task("Chat", "Ana", 6, ["Login"]),
      task("Demo", "Ben", 1, ["Chat"]),
    ],
  }
}

// The demo comes after Chat, and isn't listed as coming after the Email that may replace it.
pub fn mail_link() -> Listing {
  var listed = closing_demo()
  listed.tasks.insert(2, task("Email", "Ana", 2, ["Login"]))
  listed.features[1].value = 2
  listed.features[1].simpler = Version { name: "Mail link", value: 1, tasks: ["Email"] }
  listed
}

// There are five working days for these. All of the team is at the kickoff.
pub fn teamwork(designers: Str = "Ana and Ben") -> Listing {
  Listing {
    start: date("2027-01-11"),
    deadline: date("2027-01-15"),
    features: [feature("Accounts", 9, ["Login", "Layout"]), feature("Look", 2, ["Design"])],
    tasks: [
      task("Login", "Ana", 3),
      task("Layout", "Ben", 2),
      task("Design", designers, 3),
      task("Kickoff", "Everyone", 1),
    ],
  }
}

// There are seven working days for these, which is just enough if nobody is away.
pub fn chat_and_photos(take absences: List<Absence> = []) -> Listing {
  Listing {
    start: date("2027-01-11"),
    deadline: date("2027-01-19"),
    features: [
      feature("Accounts", 9, ["Login", "Layout"]),
      feature("Messaging", 2, ["Chat"]),
      feature("Photos", 2, ["Gallery"]),
    ],
    tasks: [
      task("Login", "Ana", 3),
      task("Chat", "Ana", 4, ["Login"]),
      task("Layout", "Ben", 2),
      task("Gallery", "Ben", 4, ["Layout"]),
    ],
    away: absences,
  }
}

// Ana has 15 days of work. Dark mode, Ratings and Messaging are offered in that order.
pub fn one_cut_too_many(deadline: time.Day = 21) -> Listing {
  mail_link = Version { name: "Mail link", value: 5, tasks: ["Email"] }
  Listing {
    start: date("2027-01-11"),
    deadline: Date { year: 2027, month: 1, day: deadline },
    features: [
      feature("Accounts", 20, ["Login"]),
      feature("Dark mode", 1, ["Theme"]),
      feature("Ratings", 3, ["Stars"]),
      Feature { name: "Messaging", value: 15, tasks: ["Chat"], simpler: mail_link },
    ],
    tasks: [
      task("Login", "Ana", 3),
      task("Theme", "Ana", 1),
      task("Stars", "Ana", 2),
      task("Chat", "Ana", 9, ["Login"]),
      task("Email", "Ana", 1, ["Login"]),
    ],
  }
}

// The same with time for it all, and a security review that's work for the whole project.
pub fn with_review() -> Listing {
  var listed = one_cut_too_many()
  listed.deadline = date("2027-02-26")
  listed.tasks.push(task("Security review", "Ana", 10))
  listed
}

// There are five working days for these, which is enough only if different people do them.
pub fn login_and_chat(one: Str, other: Str, take absences: List<Absence> = []) -> Listing {
  Listing {
    start: date("2027-01-11"),
    deadline: date("2027-01-15"),
    tasks: [task("Login", one, 5), task("Chat", other, 5)],
    away: absences,
  }
}

// Each of ten features passes through the hands of the same ten people, in an order of its own.
// That's more than the search can settle in the steps that it has.
pub fn relay(seed: u64) -> Listing {
  var rng = random.new(seed), listed = two_weeks([], [])
  for chain in 0..10 {
    var team = List.filled_by(10, at => "p{at}")
    rng.shuffle(edit team)
    for at, person in team {
      after: List<Text> = if at == 0 { [] } else { ["t{chain}.{at - 1}"] }
      listed.tasks.push(task("t{chain}.{at}", person, 1 + rng.below(9), after))
    }

    listed.features.push(feature("f{chain}", 1, ["t{chain}.9"]))
  }

  listed
}

// A feature's value, and then a digit for each of its tasks: who does it, and its days.
const long_relay_rows: List<(Value, Text, Text)> = [
  (9, "9176204385", "6158479924"),
  (1, "4162073895", "4521468499"),
  (4, "5362740891", "5547843491"),
  (2, "2054769138", "5381377284"),
  (5, "9786305124", "2458831192"),
  (8, "9532476810", "7858883785"),
  (6, "5924367180", "3591813126"),
  (2, "7031248659", "8426634631"),
  (8, "1073584269", "3588134888"),
  (1, "8475902136", "1295558786"),
  (8, "1384509726", "1476232793"),
  (4, "7120946358", "5397443736"),
  (1, "8061234975", "4965333372"),
  (3, "0976854213", "1947452821"),
  (6, "7185904263", "5844945159"),
  (8, "8102679435", "7163116281"),
  (8, "4198653207", "7798553514"),
  (6, "1296047583", "8899847381"),
  (9, "6451278039", "3274247733"),
  (4, "0872643195", "3123992222"),
]

// A relay of twenty features through ten people. With F0 to F10 dropped, putting F9 back ends on
// the deadline, but a single search can neither find that schedule nor rule it out.
pub fn long_relay() -> Listing {
  var listed = Listing { start: date("2027-01-11"), deadline: date("2027-05-10") }
  for chain, (value, people, days) in long_relay_rows {
    for at in 0..10 {
      after: List<Text> = if at == 0 { [] } else { ["F{chain}.{at - 1}"] }
      listed.tasks.push(task("F{chain}.{at}", "P{Char(people[at])}", Int(days[at] - '0'), after))
    }

    listed.features.push(feature("F{chain}", value, ["F{chain}.9"]))
  }

  listed
}

// Each feature is designed, given a server, given a page and tested, by the same four people. It
// has a row here, with the days of those tasks. A day's demo comes after them all.
pub fn pipeline(rows: [[Days; 4]]) -> Listing {
  var listed = two_weeks([], [])
  for chain, row in rows {
    for at, person in ["Ana", "Ben", "Cleo", "Dev"] {
      after: List<Text> = if at == 0 { [] } else { ["t{chain}.{at - 1}"] }
      listed.tasks.push(task("t{chain}.{at}", person, row[at], after))
    }

    listed.features.push(feature("f{chain}", 1, ["t{chain}.3"]))
  }

  listed.tasks.push(task("Demo", "Ana", 1, listed.features.flat_map(each => each.tasks)))
  listed
}

pub const max_random_features = 6

const alone = ["Ana", "ana", "Ben", "BEN", "Cy"]

// Each row has the same people, typed in three ways.
const together = [
  ["Ana and Ben", "Ana/Ben", "Ana + Ben"],
  ["cy,ANA", "cy;ANA", "cy+ANA"],
  ["Ben & Cy", "Ben; Cy", "Ben / Cy"],
  ["Cy, Ben, AND cy", "Cy/Ben/AND/cy", "+Cy;;Ben,"],
  ["everyone", "All", "everybody"],
  ["Ana&EVERYONE", "Ana/EVERYBODY", "aLL + Ana"],
]

// Lists the tasks backward, so that they have to be sorted, and spells each person in several ways.
// With an odd seed, some tasks take several people.
pub fn random_listing(seed: u64) -> Listing {
  var rng = random.new(seed), listed = two_weeks([], [])
  count = 1 + rng.below(12)
  for at in reverse 0..count {
    var after = List<Text>()
    for _ in 0..min(at, rng.below(3)) { after.push("t{rng.below(at)}") }
    is_shared = seed % 2 == 1 and rng.below(3) == 0
    person = if is_shared {
      together[rng.below(together.size)][at % 3]
    } else {
      alone[rng.below(5)]
    }

    listed.tasks.push(task("t{at}", person, 1 + rng.below(8), after))
  }

  for at in 0..rng.below(max_random_features + 1) {
    var added = feature("f{at}", 1 + rng.below(5), [])
    for _ in 0..3 { added.tasks.push("t{rng.below(count)}") }
    if rng.below(2) == 0 {
      added.simpler = Version { name: "s{at}", value: 1, tasks: ["t{rng.below(count)}"] }
    }

    listed.features.push(added)
  }

  listed
}

// Up to six absences around `start`. They may overlap, and one of those who are away has no task.
pub fn random_absences(seed: u64, start: Date) -> List<Absence> {
  var rng = random.new(seed), absences = List<Absence>()
  for at in 0..rng.below(7) {
    person = if rng.below(4) == 0 {
      together[rng.below(together.size)][at % 3]
    } else {
      [alone[rng.below(5)], alone[rng.below(5)], "Dee"][rng.below(3)]
    }

    from = start.plus_days(rng.below(40) - 7) else continue
    var absence = Absence { person, from }
    if rng.below(4) > 0 { absence.to = from.plus_days(rng.below(20)) }
    if rng.below(2) == 0 {
      absence.on = List.filled_by(1 + rng.below(3), _ => Weekday.all[rng.below(5)])
    }

    absences.push(absence)
  }

  absences
}

// Who is away on this date, in lower case and with whatever punctuation was typed.
pub fn who_is_away(absences: [Absence], today: Date) -> Text {
  on_today = absences.filter(absence => {
    absence.from <= today <= (absence.to else absence.from)
      and absence.on.any(weekday => calendar.date_text(today).starts_with(weekday.title))
  })

  on_today.map(absence => absence.person.lower_ascii()).join(",")
}

pub fn is_working_day(absences: [Absence], today: Date) -> Bool {
  today.weekday() <= 5 and not has_everyone(who_is_away(absences, today))
}

// Whether this text, from a random listing, is about the whole team.
pub fn has_everyone(who: Str) -> Bool {
  ["everyone", "everybody", "all"].any(word => who.lower_ascii().contains(word))
}

// Returns these tasks and all that come before them, however far back.
pub fn with_earlier(listed: Listing, names: [Text]) -> Set<Text> {
  var found = Set.of(names)
  for _ in listed.tasks {
    for later in listed.tasks {
      if found.has(later.name) { found.extend(later.after) }
    }
  }

  found
}
