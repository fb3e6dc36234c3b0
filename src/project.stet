// A project that has been checked, with its names turned into positions.
import graph
import time { Date }
import unicode
import ./calendar
import ./listing { Days, Listing, Value }

pub data Task { name: Text, person: Size, days: Days, after: List<Size> }
pub data Version { name: Text, value: Value, tasks: List<Size> }
pub data Feature { full: Version, simpler: Version? }

// The features are in the listing's order. The tasks are sorted, so that each one is later than
// those that must come first.
pub type Project {
  pub readonly listing: Listing,
  pub readonly people: List<Text>,
  pub readonly tasks: List<Task>,
  pub readonly features: List<Feature>,
}
  where every at, task in tasks {
    task.person < people.size and task.after.all(first => first < at)
  }

// Whether `first` is the same task as `last`, or comes before it, however far back. `tasks` has to
// be sorted as a project's are.
pub spec fn leads_to(tasks: [Task], first: Int, last: Int) -> Bool {
  decreases tasks.size - first

  first == last or any next in 0..tasks.size {
    0 <= first < next and tasks[next].after.has(first) and leads_to(tasks, next, last)
  }
}

pub type Mistake =
  | blank(what: Text)
  | unprintable(what: Text)
  | listed_twice(name: Text)
  | unknown_task(user: Text, task: Text)
  | circle(List<Text>)
  | deadline_before_start
  | too_much_work

pub fn Mistake.message(self) -> Text {
  match self {
    :blank(what) => "{what} can't be blank."
    :unprintable(what) => "{what} can't have control characters."
    :listed_twice(name) => "\"{name}\" is listed twice."
    :unknown_task(user, task) => "\"{user}\" needs \"{task}\", which isn't a task."
    :circle(names) => "These tasks wait for each other: {names.join(", ")}."
    :deadline_before_start => "The deadline is before the start."
    :too_much_work => "End to end, the tasks would run past the year 9999."
  }
}

pub fn Project.new(take listed: Listing) -> Project {
  if listed.deadline < listed.start { fail Mistake.deadline_before_start }
  check_names("A feature's name", listed.features.map(feature => feature.name))
  check_names("A task's name", listed.tasks.map(task => task.name))

  // No schedule is longer than this, so each of its days has a date.
  total_days = listed.tasks.sum(task => Size(task.days))
  if calendar.date_of_day(listed.start, total_days) is none { fail Mistake.too_much_work }

  sorted = in_dependency_order(listed.tasks)
  positions = positions_by_name(sorted)
  var people = List<Text>(), tasks = List<Task>()
  for task in sorted {
    person = find_or_add_person(edit people, task.person)
    after = find_tasks(positions, task.name, task.after)
    tasks.push(Task { name: task.name, person, days: task.days, after })
  }

  features = listed.features.map(feature => resolve_feature(positions, feature))
  Project { listing: listed, people, tasks, features }
}

// The working days that there are to do the work in.
pub fn Project.days_available(self) -> Int {
  calendar.working_days(@listing.start, @listing.deadline)
}

// Returns the date of a working day of a schedule, where the first is day 0.
pub fn Project.date_of_day(self, day: Size) -> Date {
  calendar.date_of_day(@listing.start, day) else panic("all of the work fits in the calendar")
}

fn check_name(what: Str, name: Str) {
  if unicode.trim(name).is_empty() { fail Mistake.blank(what) }
  if name.chars.any(char => char.is_unsafe_to_print() or char is '\n' | '\t') {
    fail Mistake.unprintable(what)
  }
}

fn check_names(what: Str, names: [Text]) {
  var seen = Set<Text>()
  for name in names {
    check_name(what, name)
    if not seen.add(unicode.name_key(name)) { fail Mistake.listed_twice(name) }
  }
}

// "Ana" and "ana" have to be one person, or she could be given two tasks at once.
fn find_or_add_person(edit people: List<Text>, name: Str) -> Size {
  check_name("Who does a task", name)
  key = unicode.name_key(name)
  if people.find_where(person => unicode.name_key(person) == key) is some(at) { return at }
  people.push(unicode.trim(name))
  people.size - 1
}

fn positions_by_name(tasks: [listing.Task]) -> Map<Text, Size> {
  var positions = Map<Text, Size>()
  for at, task in tasks { positions[task.name] = at }
  positions
}

fn find_tasks(positions: Map<Text, Size>, user: Str, names: [Text]) -> List<Size> {
  var found = Set<Size>()
  for name in names {
    found.add(positions.get(name) else fail Mistake.unknown_task(user, name))
  }

  found.keys()
}

fn in_dependency_order(tasks: [listing.Task]) -> List<listing.Task> {
  positions = positions_by_name(tasks)
  var edges = List<(Size, Size)>()
  for at, task in tasks {
    for first in find_tasks(positions, task.name, task.after) { edges.push((at, first)) }
  }

  match graph.dependency_order(positions.values(), edges) {
    :sorted(order) => order.map(at => tasks[at])
    :cycle(members) => fail Mistake.circle(members.map(at => tasks[at].name))
  }
}

fn resolve_feature(positions: Map<Text, Size>, feature: listing.Feature) -> Feature {
  tasks = find_tasks(positions, feature.name, feature.tasks)
  full = Version { name: feature.name, value: feature.value, tasks }
  simpler = feature.simpler else return Feature { full, simpler: none }
  check_name("A simpler version's name", simpler.name)
  simpler_tasks = find_tasks(positions, simpler.name, simpler.tasks)
  Feature {
    full,
    simpler: Version { name: simpler.name, value: simpler.value, tasks: simpler_tasks },
  }
}
