// What has been typed into a dialog, and the change that it asks for.
import time { Date }
import unicode
import ./calendar { short_date_text }
import ./editing { Change, Refusal }
import ./listing { Absence, Days, Feature, Listing, Section, Task, Version, Weekday }

pub data DatesForm { start: Text, deadline: Text }

// `at` is the task's position in the listing, or none for a new one.
pub data TaskForm {
  at: Size? = none,
  name: Text = "",
  person: Text = "",
  days: Text = "",
  after: List<Text> = [],
  selected: Size = 0,
}

pub data VersionForm {
  name: Text = "",
  value: Text = "",
  tasks: List<Text> = [],
  selected: Size = 0,
}

pub data FeatureForm {
  at: Size? = none,
  full: VersionForm = VersionForm {},
  simpler: VersionForm = VersionForm {},
}

pub fn FeatureForm.has_simpler(self) -> Bool { not unicode.trim(@simpler.name).is_empty() }

// `on` has the titles of the weekdays that are ticked.
pub data AbsenceForm {
  at: Size? = none,
  person: Text = "",
  from: Text = "",
  to: Text = "",
  on: List<Text>,
  selected: Size = 0,
}

pub type Form =
  | dates(DatesForm)
  | task(TaskForm)
  | feature(FeatureForm)
  | absence(AbsenceForm)
  | removal(name: Text, Change)

pub fn for_dates(listed: Listing) -> Form {
  :dates(DatesForm { start: "{listed.start}", deadline: "{listed.deadline}" })
}

pub fn for_new_row(section: Section) -> Form {
  match section {
    :tasks => :task(TaskForm {})
    :features => :feature(FeatureForm {})
    :away => :absence(AbsenceForm { on: listing.titles(Weekday.all) })
  }
}

pub fn for_row(listed: Listing, section: Section, at: Size) -> Form {
  match section {
    :tasks => for_task(listed, at)
    :features => for_feature(listed, at)
    :away => for_absence(listed, at)
  }
}

pub fn for_removal(listed: Listing, section: Section, at: Size) -> Form {
  match section {
    :tasks => :removal(listed.tasks[at].name, :remove_task(at))
    :features => :removal(listed.features[at].name, :remove_feature(at))
    :away => {
      absence = listed.away[at]
      :removal("{absence.person}, away from {short_date_text(absence.from)}", :remove_absence(at))
    }
  }
}

fn for_task(listed: Listing, at: Size) -> Form {
  task = listed.tasks[at]
  :task(TaskForm {
    at,
    name: task.name,
    person: task.person,
    days: "{task.days}",
    after: task.after,
  })
}

fn for_feature(listed: Listing, at: Size) -> Form {
  feature = listed.features[at]
  full = VersionForm { name: feature.name, value: "{feature.value}", tasks: feature.tasks }
  var form = FeatureForm { at, full }
  if feature.simpler is some(simpler) {
    form.simpler = VersionForm {
      name: simpler.name,
      value: "{simpler.value}",
      tasks: simpler.tasks,
    }
  }

  :feature(form)
}

fn for_absence(listed: Listing, at: Size) -> Form {
  absence = listed.away[at]
  :absence(AbsenceForm {
    at,
    person: absence.person,
    from: "{absence.from}",
    to: if absence.to is some(last) { "{last}" } else { "" },
    on: listing.titles(absence.on),
  })
}

pub fn Form.change(self) -> Change {
  match self {
    :dates(form) => :set_dates(read_date("start", form.start), read_date("deadline", form.deadline))
    :task(form) => :put_task(form.at, read_task(form))
    :feature(form) => :put_feature(form.at, read_feature(form))
    :absence(form) => :put_absence(form.at, read_absence(form))
    :removal(_, change) => change
  }
}

fn read_task(form: TaskForm) -> Task {
  number = read_number("days", form.days)
  days = Days.of(number) else fail Refusal { message: "That's more days than the calendar has." }
  Task { name: unicode.trim(form.name), person: unicode.trim(form.person), days, after: form.after }
}

fn read_feature(form: FeatureForm) -> Feature {
  Version { name, value, tasks } = read_version("value", form.full)
  if not form.has_simpler() { return Feature { name, value, tasks } }
  Feature { name, value, tasks, simpler: read_version("simpler version's value", form.simpler) }
}

fn read_version(what: Str, form: VersionForm) -> Version {
  Version { name: unicode.trim(form.name), value: read_number(what, form.value), tasks: form.tasks }
}

fn read_absence(form: AbsenceForm) -> Absence {
  Absence {
    person: unicode.trim(form.person),
    from: read_date("first date", form.from),
    to: if unicode.trim(form.to).is_empty() { none } else { read_date("last date", form.to) },
    on: Weekday.all.filter(weekday => form.on.has(weekday.title)),
  }
}

fn read_number(what: Str, typed: Str) -> Int {
  if unicode.trim(typed).to_int() is some(number) and number >= 1 { return number }
  fail Refusal { message: "Write the {what} as a whole number, 1 or more." }
}

fn read_date(what: Str, typed: Str) -> Date {
  Date.read(unicode.trim(typed))
    else fail Refusal { message: "Write the {what} as a date like 2027-02-19." }
}
