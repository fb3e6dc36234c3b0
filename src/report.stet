// The finished plan, as plain text for the team to read.
import unicode
import ./calendar { date_text }
import ./listing { Absence, Weekday }
import ./plan { Plan }
import ./scope { Extent }
import ./wording

// Returns none unless the plan fits.
pub fn plan_text(current: Plan) -> Text? {
  claim (result is not none) == current.fits()
  claim if result is some(text) { text.contains(section("Cuts", cuts(current))) }

  if not current.fits() { return none }
  Unscheduled { dropped, for_simpler } = unscheduled_tasks(current)
  var sections: List<Text> = [
    section("Plan", summary(current)),
    section("Cuts", cuts(current)),
    section("Tasks dropped", task_rows(current, dropped)),
  ]
  if not for_simpler.is_empty() {
    sections.push(section("Only for simpler versions", task_rows(current, for_simpler)))
  }

  sections.push(section("Features to build", features(current)))
  sections.push(section("Schedule", schedule_rows(current)))
  absences = current.project.listing.away
  if not absences.is_empty() {
    sections.push(section("Away", absences.map(each => away_row(each))))
  }

  sections.join("\n")
}

pub fn is_plan(contents: [u8]) -> Bool { contents.starts_with("Plan\n----\nStart ") }

fn section(title: Str, rows: [List<Text>]) -> Text {
  body = if rows.is_empty() { "None\n" } else { unicode.format_table(rows, []) }
  "{title}\n{"-".repeat(title.size)}\n{body}"
}

fn summary(current: Plan) -> List<List<Text>> {
  listed = current.project.listing
  var rows: List<List<Text>> = [
    ["Start", date_text(listed.start)],
    ["Deadline", date_text(listed.deadline)],
    [
      "Before the cuts",
      wording.finish_text(current, current.schedule.length - current.uncut_length),
    ],
    ["After the cuts", wording.finish_text(current)],
  ]

  if wording.doubt_text(current) is some(doubt) { rows.push(["", doubt]) }
  rows
}

fn cuts(current: Plan) -> List<List<Text>> {
  // There's a row for each cut, which says what was done to which feature, and what that saved.
  claim result.size == current.cuts().size
  claim every at, cut in current.cuts() {
    result[at] is [done, feature, saved]
      and done == (if cut.choice is :drop { "Dropped" } else { "Simplified" })
      and feature == cut.feature
      and saved == wording.saving_text(cut.saving)
  }

  current.cuts().map(cut => {
    row: List<Text> = [
      wording.choice_text(cut.choice),
      cut.feature,
      wording.saving_text(cut.saving),
    ]
    row
  })
}

// The tasks that the cuts dropped, and those that only simpler versions need. The owner chose the
// two orders: a dropped task follows those that it comes after, and the others are as listed.
data Unscheduled { dropped: List<Size>, for_simpler: List<Size> }

fn unscheduled_tasks(current: Plan) -> Unscheduled {
  // Each task is scheduled, or else is in just one of the lists, once.
  claim every at, span in current.schedule.spans {
    Int(span is not none) + Int(result.dropped.has(at)) + Int(result.for_simpler.has(at)) == 1
  }

  claim result.dropped.all_distinct(at => at) and result.for_simpler.all_distinct(at => at)

  was_needed = scope.needed_tasks(current.project, List.filled(current.extents.size, Extent.full))
  left_out = current.project.as_listed().filter(at => current.schedule.spans[at] is none)

  // Sorting the positions gives the project's order, which has each task after those it waits for.
  Unscheduled {
    dropped: left_out.filter(at => was_needed[at]).sorted(),
    for_simpler: left_out.filter(at => not was_needed[at]),
  }
}

fn task_rows(current: Plan, tasks: [Size]) -> List<List<Text>> {
  tasks.map(at => {
    task = current.project.tasks[at]
    row: List<Text> = [task.who, task.name, calendar.days_text(task.days)]
    row
  })
}

fn features(current: Plan) -> List<List<Text>> {
  var rows = List<List<Text>>()
  for at, feature in current.project.features {
    version = current.version(at) else continue
    note = if current.extents[at] is :simpler { ", in place of {feature.full.name}" } else { "" }
    rows.push(["{version.name}{note}", "value {version.value}"])
  }

  rows
}

fn schedule_rows(current: Plan) -> List<List<Text>> {
  current.bookings().map(((task, span)) => {
    first = date_text(current.project.date_of_day(span.start))
    last = date_text(current.project.date_of_day(span.end - 1))
    row: List<Text> = [task.who, task.name, first, "to {last}"]
    row
  })
}

fn away_row(absence: Absence) -> List<Text> {
  who = unicode.trim(absence.person)
  var row: List<Text> = [who, date_text(absence.from), "to {date_text(absence.last())}"]
  weekdays = listing.titles(absence.on)
  if weekdays.size < Weekday.all.size { row.push("on {weekdays.join(", ")}") }
  row
}
