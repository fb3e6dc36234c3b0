// A project that has been checked, with its names turned into positions.
import graph
import time { Date }
import unicode
import ./days_off { DaysOff }
import ./listing { Days, Listing, Value }
import ./team { Team }
import ./workdays { Workdays }

const max_dates_away = 366

// `people` are all whose time the task needs, and `who` is how they're shown. `off` has the working
// days on which any of them is away.
pub data Task {
  name: Text,
  who: Text,
  people: List<Size>,
  days: Days,
  after: List<Size>,
  off: DaysOff = DaysOff.new(),
}

pub data Version { name: Text, value: Value, tasks: List<Size> }
pub data Feature { full: Version, simpler: Version? }

// The features are in the listing's order. The tasks are sorted, so that each one is later than
// those that must come first.
pub type Project {
  pub readonly listing: Listing,

  // Whose time the tasks take, which isn't the team to show the user. It has "Everyone" as a person
  // if a task names that, and its order and spellings come from the sorted tasks. `team.members`
  // gives the team as it's listed.
  pub readonly people: List<Text>,

  pub readonly tasks: List<Task>,
  pub readonly features: List<Feature>,
  pub readonly workdays: Workdays,

  // Where each task is in the listing.
  pub readonly origins: List<Size>,
}
  where every at, task in tasks {
    task.people.all(person => person < people.size) and task.after.all(first => first < at)
  }
  // Each listed task is here once, with its name, its days and just the waits that were listed.
  claim is_reordering(@origins, @listing.tasks.size) and @tasks.size == @origins.size
  claim every at, task in @tasks { is_task(@tasks, task, @listing.tasks[@origins[at]]) }
  // Each task has just the people that were typed for it, or all of them if that was "Everyone".
  claim every at, task in @tasks {
    are_staffed(@people, task.people, team.names_in(@listing.tasks[@origins[at]].person))
  }
  // Each task is off on just the days when someone who was typed for it is away.
  claim every at, task in @tasks {
    workdays.are_days_away(@workdays, team.names_in(@listing.tasks[@origins[at]].person), task.off)
  }
  // Each feature has the name, the value and just the tasks that were listed, in both versions.
  claim @features.size == @listing.features.size
  claim every at, feature in @features { is_feature(@tasks, feature, @listing.features[at]) }
  claim @listing.start <= @listing.deadline
  // The working days are counted from the start, with just the absences that were listed.
  claim @workdays.start == @listing.start and @workdays.away.size == @listing.away.size
  claim every at, absence in @workdays.away {
    absence.listed == @listing.away[at] and absence.names == team.names_in(@listing.away[at].person)
  }
  // A name never stands for two tasks, or for two features.
  claim @tasks.all_distinct(task => task.name)
  claim @features.all_distinct(feature => feature.full.name)

// `order` has each number below `count` once.
spec fn is_reordering(order: [Size], count: Int) -> Bool {
  order.size == count
    and order.all_distinct(at => at)
    and (every at in order { at < count })
    and every at in 0..count { order.has(at) }
}

// These positions and these names are of the same tasks.
spec fn are_named(tasks: [Task], positions: [Size], names: [Text]) -> Bool {
  (every at in positions { at < tasks.size and names.has(tasks[at].name) })
    and every name in names {
      any at in positions { tasks[at].name == name }
    }
}

spec fn is_task(tasks: [Task], task: Task, listed: listing.Task) -> Bool {
  task.name == listed.name
    and task.days == listed.days
    and are_named(tasks, task.after, listed.after)
}

// Someone is named, all who are named are in the team, and `taken` has just those that the names
// take.
spec fn are_staffed(people: [Text], taken: [Size], names: [Text]) -> Bool {
  not names.is_empty()
    and (every name in names { team.is_named(people, name) })
    and every at, person in people { taken.has(at) == team.takes(names, person) }
}

spec fn is_feature(tasks: [Task], feature: Feature, listed: listing.Feature) -> Bool {
  feature.full.name == listed.name
    and feature.full.value == listed.value
    and are_named(tasks, feature.full.tasks, listed.tasks)
    and (feature.simpler is none) == (listed.simpler is none)
    and if feature.simpler is some(simpler) and listed.simpler is some(typed) {
      simpler.name == typed.name
        and simpler.value == typed.value
        and are_named(tasks, simpler.tasks, typed.tasks)
    }
}

// Whether `first` is the same task as `last`, or comes before it, however far back. `tasks` has to
// be sorted as a project's are.
pub spec fn leads_to(tasks: [Task], first: Int, last: Int) -> Bool {
  decreases tasks.size - first

  first == last or any next in 0..tasks.size {
    0 <= first < next and tasks[next].after.has(first) and leads_to(tasks, next, last)
  }
}

// Two tasks have a person in common just when they name one, or either is for "Everyone".
pub proof fn Project.shares_as_named(self, one: Size, other: Size) {
  require one < @tasks.size, other < @tasks.size
  claim if team.names_in(@listing.tasks[@origins[one]].person) returns mine
      and team.names_in(@listing.tasks[@origins[other]].person) returns theirs {
    @tasks[one].people.any(person => @tasks[other].people.has(person)) == team.overlap(mine, theirs)
  }

  if team.names_in(@listing.tasks[@origins[one]].person) returns mine
      and team.names_in(@listing.tasks[@origins[other]].person) returns theirs {
    share_as_named(@people, @tasks[one].people, mine, @tasks[other].people, theirs)
  }
}

proof fn share_as_named(people: [Text], one: [Size], mine: [Text], other: [Size], theirs: [Text]) {
  require are_staffed(people, one, mine), are_staffed(people, other, theirs)
  require every person in one { person < people.size }
  claim one.any(person => other.has(person)) == team.overlap(mine, theirs)

  // A task for "Everyone" would take the first person whom the other one names.
  if one.first_where(person => other.has(person)) is none {
    prove not team.takes(theirs, mine[0])
    prove team.is_named(people, theirs[0])
  }
}

// A chain can be taken apart from its end too.
pub proof fn chains_end_in_a_wait(tasks: [Task], from: Int) {
  require 0 <= from <= tasks.size
  decreases tasks.size - from
  claim every first in from..tasks.size {
    every last in 0..tasks.size {
      leads_to(tasks, first, last)
        == (first == last
          or any before in tasks[last].after { before < last and leads_to(tasks, first, before) })
    }
  }

  if from < tasks.size { chains_end_in_a_wait(tasks, from + 1) }
}

pub type Mistake =
  | blank(what: Text)
  | unprintable(what: Text)
  | listed_twice(name: Text)
  | unknown_task(user: Text, task: Text)
  | circle(List<Text>)
  | deadline_before_start
  | too_much_work
  | absence_backward(listing.Absence)
  | absence_too_long(listing.Absence)
  | no_weekday(listing.Absence)

pub fn Mistake.message(self) -> Text {
  match self {
    :blank(what) => "{what} can't be blank."
    :unprintable(what) => "{what} can't have control characters."
    :listed_twice(name) => "\"{name}\" is listed twice."
    :unknown_task(user, task) => "\"{user}\" needs \"{task}\", which isn't a task."
    :circle(names) => "These tasks wait for each other: {names.join(", ")}."
    :deadline_before_start => "The deadline is before the start."
    :too_much_work => "End to end, the tasks would run past the year 9999."
    :absence_backward(absence) => "The last date is before the first {which(absence)}."
    :absence_too_long(absence) =>
      "An absence can't span more than {max_dates_away} dates {which(absence)}."
    :no_weekday(absence) => "No weekday is ticked {which(absence)}."
  }
}

fn which(absence: listing.Absence) -> Text { "({absence.person}, from {absence.from})" }

pub fn Project.new(take listed: Listing) -> Project {
  claim if succeeds { result.listing == listed }

  if listed.deadline < listed.start { fail Mistake.deadline_before_start }
  check_names("A feature's name", listed.features.map(feature => feature.name))
  check_names("A task's name", listed.tasks.map(task => task.name))
  days = Workdays.new(listed.start, resolve_absences(listed.away))
  if not fits_the_calendar(days, listed.tasks) { fail Mistake.too_much_work }

  order = dependency_order(listed.tasks)
  sorted = order.map(at => listed.tasks[at])
  positions = positions_by_name(sorted)
  prove sorted.all_distinct(task => task.name)
  prove every at, task in sorted {
    every name in task.after {
      if positions.get(name) is some(first) { first < at }
    }
  }

  Staffed { people, tasks } = resolve_tasks(positions, days, sorted)
  features = listed.features.map(feature => resolve_feature(positions, feature))
  prove every at, feature in features { is_feature(tasks, feature, listed.features[at]) } by {
    resolves_to_the_feature(positions, tasks, feature, listed.features[at])
  }

  // So the `where` on Project never fails.
  prove every at, task in tasks {
    task.people.all(person => person < people.size) and task.after.all(first => first < at)
  }

  Project { listing: listed, people, tasks, features, workdays: days, origins: order }
}

// The tasks' positions, in the listing's order.
pub fn Project.as_listed(self) -> List<Size> {
  claim result.size == @tasks.size
  claim every listed, at in result { at < @tasks.size and @origins[at] == listed }
  claim every at, listed in @origins { result[listed] == at }

  List.filled_by(@tasks.size, listed => @origins.find(listed) else panic("each task is here"))
}

// The working days that there are to do the work in.
pub fn Project.days_available(self) -> Int {
  claim result == workdays.working_days_through(@workdays, @listing.deadline)

  @workdays.count_through(@listing.deadline)
}

// Returns the date of a working day of a schedule, where the first is day 0.
pub fn Project.date_of_day(self, day: Size) -> Date {
  claim workdays.is_date_of_day(@workdays, day, result)

  @workdays.date_of_day(day) else panic("all of the work fits in the calendar")
}

// No schedule is longer than the tasks end to end, with all of them pausing whenever any has to. So
// if that fits, each of its days has a date.
fn fits_the_calendar(days: Workdays, tasks: [listing.Task]) -> Bool {
  anyone_off = days.days_away(tasks.flat_map(task => team.names_in(task.person)))
  days.date_of_day(anyone_off.nth_worked(tasks.sum(task => Size(task.days)))) is not none
}

fn check_name(what: Str, name: Str) {
  if unicode.trim(name).is_empty() { fail Mistake.blank(what) }
  if name.chars.any(char => char.is_unsafe_to_print() or char is '\n' | '\t') {
    fail Mistake.unprintable(what)
  }
}

fn check_names(what: Str, names: [Text]) {
  claim if succeeds { names.all_distinct(name => name) }

  var seen = Set<Text>()
  for name in names {
    check_name(what, name)
    if not seen.add(unicode.name_key(name)) { fail Mistake.listed_twice(name) }
  }
}

fn resolve_absences(listed: [listing.Absence]) -> List<workdays.Absence> {
  claim if succeeds {
    result.size == listed.size and every at, absence in result {
      absence.listed == listed[at] and absence.names == team.names_in(listed[at].person)
    }
  }

  for absence in listed { check_absence(absence) }
  listed.map(absence => workdays.Absence { names: team.names_in(absence.person), listed: absence })
}

fn check_absence(absence: listing.Absence) {
  check_name("Who is away", absence.person)
  if team.names_in(absence.person).is_empty() { fail Mistake.blank("Who is away") }
  dates = time.days_between(absence.from, absence.last()) + 1
  if dates < 1 { fail Mistake.absence_backward(absence) }
  if dates > max_dates_away { fail Mistake.absence_too_long(absence) }
  if absence.on.is_empty() { fail Mistake.no_weekday(absence) }
}

fn positions_by_name(tasks: [listing.Task]) -> Map<Text, Size> {
  claim every name, at in result { at < tasks.size and tasks[at].name == name }

  var positions = Map<Text, Size>()
  for at, task in tasks { positions[task.name] = at }
  positions
}

spec fn are_found(positions: Map<Text, Size>, found: [Size], names: [Text]) -> Bool {
  (every at in found {
    any name in names { positions.get(name) == at }
  }) and every name in names { positions.get(name) is some(at) and found.has(at) }
}

fn find_tasks(positions: Map<Text, Size>, user: Str, names: [Text]) -> List<Size> {
  claim fails == any name in names { not positions.has(name) }
  claim if succeeds { are_found(positions, result, names) }

  var found = Set<Size>()
  for name in names {
    found.add(positions.get(name) else fail Mistake.unknown_task(user, name))
  }

  found.keys()
}

// Returns the tasks' positions, each after those that it waits for.
fn dependency_order(tasks: [listing.Task]) -> List<Size> {
  claim if succeeds { is_reordering(result, tasks.size) }
  claim if succeeds {
    every turn in 0..result.size {
      every name in tasks[result[turn]].after {
        any earlier in 0..turn { tasks[result[earlier]].name == name }
      }
    }
  }

  positions = positions_by_name(tasks)
  var edges = List<(Int, Int)>()
  for at, task in tasks {
    invariant every seen in 0..at {
      every name in tasks[seen].after {
        positions.get(name) is some(first) and edges.has((seen, first))
      }
    }

    edges.append(find_tasks(positions, task.name, task.after).map(first => (Int(at), Int(first))))
  }

  waits = graph.Graph.from_edges(tasks.size, edges) else panic("there are fewer than 2^30 waits")
  sorted = waits.reverse_toposort() catch cycle {
    fail Mistake.circle(cycle.nodes.map(at => tasks[at].name))
  }

  order = sorted.map(at => Size(at))
  proof pigeonhole(range_list(0, tasks.size), at => at, order.map(at => Int(at)))
  order
}

// The tasks, and the people whose positions they have.
data Staffed { people: List<Text>, tasks: List<Task> }

fn resolve_tasks(positions: Map<Text, Size>, days: Workdays, sorted: [listing.Task]) -> Staffed {
  claim if succeeds {
    result.tasks.size == sorted.size and every at, task in result.tasks {
      task.name == sorted[at].name
        and task.days == sorted[at].days
        and are_found(positions, task.after, sorted[at].after)
        and task.people.all(person => person < result.people.size)
        and are_staffed(result.people, task.people, team.names_in(sorted[at].person))
        and workdays.are_days_away(days, team.names_in(sorted[at].person), task.off)
    }
  }

  named = sorted.map(task => team.names_in(task.person))
  staff = Team.new(named)
  tasks =
    List.filled_by(sorted.size, at => resolve_task(positions, days, staff, sorted[at], named[at]))
  Staffed { people: staff.people, tasks }
}

// `names` are those of the task's people.
fn resolve_task(
  positions: Map<Text, Size>,
  days: Workdays,
  staff: Team,
  task: listing.Task,
  names: [Text],
) -> Task {
  proved require every name in names { team.is_named(staff.people, name) }
  claim if succeeds {
    result.name == task.name
      and result.days == task.days
      and are_found(positions, result.after, task.after)
      and result.people.all(person => person < staff.people.size)
      and are_staffed(staff.people, result.people, names)
      and workdays.are_days_away(days, names, result.off)
  }

  check_name("Who does a task", task.person)
  if names.is_empty() { fail Mistake.blank("Who does a task") }
  Task {
    name: task.name,
    who: staff.spell(names),
    people: staff.taken_by(names),
    days: task.days,
    after: find_tasks(positions, task.name, task.after),
    off: days.days_away(names),
  }
}

spec fn is_resolved(positions: Map<Text, Size>, feature: Feature, listed: listing.Feature) -> Bool {
  feature.full.name == listed.name
    and feature.full.value == listed.value
    and are_found(positions, feature.full.tasks, listed.tasks)
    and (feature.simpler is none) == (listed.simpler is none)
    and if feature.simpler is some(simpler) and listed.simpler is some(typed) {
      simpler.name == typed.name
        and simpler.value == typed.value
        and are_found(positions, simpler.tasks, typed.tasks)
    }
}

proof fn resolves_to_the_feature(
  positions: Map<Text, Size>,
  tasks: [Task],
  feature: Feature,
  listed: listing.Feature,
) {
  require every name, at in positions { at < tasks.size and tasks[at].name == name }
  require is_resolved(positions, feature, listed)
  claim is_feature(tasks, feature, listed)
}

fn resolve_feature(positions: Map<Text, Size>, feature: listing.Feature) -> Feature {
  claim if succeeds { is_resolved(positions, result, feature) }

  tasks = find_tasks(positions, feature.name, feature.tasks)
  full = Version { name: feature.name, value: feature.value, tasks }
  simpler = feature.simpler else return Feature { full, simpler: none }
  check_name("A simpler version's name", simpler.name)
  simpler_tasks = find_tasks(positions, simpler.name, simpler.tasks)
  Feature {
    full,
    simpler: Version { name: simpler.name, value: simpler.value, tasks: simpler_tasks },
  }
}
