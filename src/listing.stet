// A project as its author lists it. Tasks are referred to by name, and nothing here says that the
// names make sense. src/project.stet checks that.
import json { Json }
import time { Date }

// No task can be longer than the calendar, which has 10,000 years.
pub type Days = Int where 1 <= it <= 3_652_425
pub type Value = Int where it >= 1

// `person` may have several names, and `after` names the tasks that must come first.
pub data Task { name: Text, person: Text, days: Days, after: List<Text> = [] }

pub data Version { name: Text, value: Value, tasks: List<Text> = [] }

// The tasks of a simpler version take the place of the feature's own, and may include some of them.
pub data Feature { name: Text, value: Value, tasks: List<Text> = [], simpler: Version? = none }

pub table Weekday | title: Str {
  mon             | "Mon"
  tue             | "Tue"
  wed             | "Wed"
  thu             | "Thu"
  fri             | "Fri"
}

pub Weekday is Json { casing = :pascal }

// In the order of the week, each once.
pub fn titles(weekdays: [Weekday]) -> List<Text> {
  Weekday.all.filter(weekday => weekdays.has(weekday)).map(weekday => "{weekday.title}")
}

// `person` may have several names. It covers the weekdays `on`, among the dates `from` and `to` and
// those between them.
pub data Absence {
  person: Text,
  from: Date,
  to: Date? = none,
  on: List<Weekday> = [:mon, :tue, :wed, :thu, :fri],
}

pub fn Absence.last(self) -> Date { @to else @from }

pub data Listing {
  start: Date,
  deadline: Date,
  features: List<Feature> = [],
  tasks: List<Task> = [],
  away: List<Absence> = [],
}

// The listing's three lists, each of which has a page.
pub type Section = tasks | features | away

pub fn Listing.size_of(self, section: Section) -> Size {
  match section {
    :tasks => @tasks.size
    :features => @features.size
    :away => @away.size
  }
}
