// The pages that show what's listed, and open the dialogs that change it.
import extra/term_ui as ui
import extra/tui { Style }
import ./app { App }
import ./calendar { short_date_text }
import ./forms
import ./listing { Section }
import ./plan { Plan }
import ./scope
import ./styles
import ./team

const task_columns = [
  ui.TableColumn { title: "Task", width: :weighted(4) },
  ui.TableColumn { title: "Who", width: :at_most(20) },
  ui.TableColumn { title: "Days", width: :fixed(7), align: :right },
  ui.TableColumn { title: "After", width: :weighted(4) },
  ui.TableColumn { title: "Needed by", width: :weighted(4) },
]

const feature_columns = [
  ui.TableColumn { title: "Feature", width: :weighted(3) },
  ui.TableColumn { title: "Value", width: :fixed(5), align: :right },
  ui.TableColumn { title: "Needs", width: :weighted(4) },
  ui.TableColumn { title: "Simpler version", width: :weighted(3) },
  ui.TableColumn { title: "Plan", width: :fixed(7) },
]

const away_columns = [
  ui.TableColumn { title: "Who" },
  ui.TableColumn { title: "From", width: :fixed(11), align: :right },
  ui.TableColumn { title: "To", width: :fixed(11), align: :right },
  ui.TableColumn { title: "On", width: :fixed(19) },
]

table empty_message(section: Section) -> Str {
  :tasks    => "Press a to add a task. Then press 4 to list the features."
  :features => "Press a to add a feature, and tick the tasks it needs."
  :away     => "Press a to add the days when someone is away."
}

pub fn show(edit state: App, section: Section) {
  current = state.queue.plan
  var selected = state.selection.row(section)
  is_empty = current.project.listing.size_of(section) == 0
  ui.panel(state.page.title, height: :fill, padding: (1, 0), () => {
    if is_empty { return ui.text(empty_message(section)) }
    match section {
      :tasks => task_table(current, edit selected)
      :features => feature_table(current, edit selected)
      :away => away_table(current, edit selected)
    }
  })

  state.selection.select(section, selected)
  if ui.is_pressed(:char('a'), help: "add") { state.form = forms.for_new_row(section) }
  if not is_empty { handle_row_keys(edit state, section, selected) }
}

fn handle_row_keys(edit state: App, section: Section, row: Size) {
  listed = state.queue.plan.project.listing
  if ui.is_pressed(:enter, help: "edit") { state.form = forms.for_row(listed, section, row) }
  if ui.is_pressed(:char('x'), help: "remove") {
    state.form = forms.for_removal(listed, section, row)
  }

  if section is :features and ui.is_pressed(:char('b'), help: "put back") { state.put_back(row) }
}

fn task_table(current: Plan, edit selected: Size) {
  tasks = current.project.listing.tasks
  needed = current.schedule.spans.map(span => span is not none)
  selected = ui.table_list("tasks", task_columns, tasks.size, selected, (row, column) => {
    task = tasks[row]
    match column {
      0 => ui.label(task.name)
      1 => ui.text(task.person)
      2 => ui.label("{task.days}", align: :right)
      3 => ui.label(task.after.join(", "))
      else => needed_by_label(current, needed, task.name)
    }
  })

  team_label(tasks)
}

// The project's own list of people is in the order of its sorted tasks, and not as they're listed.
fn team_label(tasks: [listing.Task]) {
  members = team.members(tasks.map(task => task.person))
  if not members.is_empty() { ui.label("Team of {members.size}: {members.join(", ")}") }
}

fn needed_by_label(current: Plan, needed: [Bool], name: Str) {
  task = current.project.tasks.find_where(each => each.name == name) else panic("it's listed")
  if not needed[task] { return ui.label("(not needed)", style: styles.muted) }
  match scope.needed_by(current.project, current.extents, task) {
    some(user) => ui.label(user)
    none => ui.label("(whole project)", style: Style { color: :yellow })
  }
}

fn feature_table(current: Plan, edit selected: Size) {
  features = current.project.listing.features
  selected = ui.table_list("features", feature_columns, features.size, selected, (row, column) => {
    feature = features[row]
    match column {
      0 => ui.label(feature.name)
      1 => ui.label("{feature.value}", align: :right)
      2 => ui.label(feature.tasks.join(", "))
      3 => ui.label(feature.simpler?.name else "")
      else => ui.label(current.extents[row].name)
    }
  })
}

fn away_table(current: Plan, edit selected: Size) {
  absences = current.project.listing.away
  selected = ui.table_list("away", away_columns, absences.size, selected, (row, column) => {
    absence = absences[row]
    match column {
      0 => who_is_away(current.project.people, absence.person)
      1 => ui.label(short_date_text(absence.from), align: :right)
      2 => ui.label(short_date_text(absence.last()), align: :right)
      else => ui.label(listing.titles(absence.on).join(" "))
    }
  })
}

// A name that may be a typo gets a row of its own, so that it's clear which one is marked.
fn who_is_away(people: [Text], typed: Str) {
  names = team.names_in(typed)
  strangers = names.filter(name => not team.has_name(people, name) and not team.is_everyone([name]))
  if strangers.is_empty() { return ui.text(typed) }

  ui.column(() => {
    others = names.filter(name => not strangers.has(name))
    if not others.is_empty() { ui.text(others.join(", ")) }
    for name in strangers {
      ui.row(gap: 1, () => {
        ui.text(name, width: :at_most(16))
        ui.label("has no task", style: Style { color: :yellow }, width: :fit)
      })
    }
  })
}
