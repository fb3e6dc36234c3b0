// The pages that show what's listed, and open the dialogs that change it.
import extra/term_ui as ui
import extra/tui { Style }
import ./app { App }
import ./calendar { short_date_text }
import ./forms
import ./listing
import ./plan { Plan }
import ./scope
import ./styles
import ./team

const task_columns = [
  ui.TableColumn { title: "Task", width: :weighted(4) },
  ui.TableColumn { title: "Who", width: :at_most(20) },
  ui.TableColumn { title: "Days", width: :fixed(7), align: :right },
  ui.TableColumn { title: "After", width: :weighted(4) },
  ui.TableColumn { title: "Needed by", width: :weighted(4) },
]

const feature_columns = [
  ui.TableColumn { title: "Feature", width: :weighted(3) },
  ui.TableColumn { title: "Value", width: :fixed(5), align: :right },
  ui.TableColumn { title: "Needs", width: :weighted(4) },
  ui.TableColumn { title: "Simpler version", width: :weighted(3) },
  ui.TableColumn { title: "Plan", width: :fixed(7) },
]

const away_columns = [
  ui.TableColumn { title: "Who" },
  ui.TableColumn { title: "From", width: :fixed(11), align: :right },
  ui.TableColumn { title: "To", width: :fixed(11), align: :right },
  ui.TableColumn { title: "On", width: :fixed(19) },
]

pub fn tasks_page(edit state: App) {
  current = state.queue.plan
  tasks = current.project.listing.tasks
  var selected = state.selected_task
  ui.panel("Tasks", height: :fill, padding: (1, 0), () => {
    if tasks.is_empty() {
      return ui.text("Press a to add a task. Then press 4 to list the features.")
    }

    needed = current.schedule.spans.map(span => span is not none)
    selected = ui.table_list("tasks", task_columns, tasks.size, selected, (row, column) => {
      task = tasks[row]
      match column {
        0 => ui.label(task.name)
        1 => ui.text(task.person)
        2 => ui.label("{task.days}", align: :right)
        3 => ui.label(task.after.join(", "))
        else => needed_by_label(current, needed, task.name)
      }
    })

    team_label(tasks)
  })

  state.selected_task = selected
  listed = current.project.listing
  if ui.is_pressed(:char('a'), help: "add") { state.form = forms.for_new_task() }
  if tasks.is_empty() { return }
  if ui.is_pressed(:enter, help: "edit") { state.form = forms.for_task(listed, selected) }
  if ui.is_pressed(:char('x'), help: "remove") {
    state.form = :removal(tasks[selected].name, :remove_task(selected))
  }
}

// The project's own list of people is in the order of its sorted tasks, and not as they're listed.
fn team_label(tasks: [listing.Task]) {
  members = team.members(tasks.map(task => task.person))
  if not members.is_empty() { ui.label("Team of {members.size}: {members.join(", ")}") }
}

fn needed_by_label(current: Plan, needed: [Bool], name: Str) {
  task = current.project.tasks.find_where(each => each.name == name) else panic("it's listed")
  if not needed[task] { return ui.label("(not needed)", style: styles.muted) }
  match scope.needed_by(current.project, current.extents, task) {
    some(user) => ui.label(user)
    none => ui.label("(whole project)", style: Style { color: :yellow })
  }
}

pub fn features_page(edit state: App) {
  current = state.queue.plan
  features = current.project.listing.features
  var selected = state.selected_feature
  ui.panel("Features", height: :fill, padding: (1, 0), () => {
    if features.is_empty() {
      return ui.text("Press a to add a feature, and tick the tasks it needs.")
    }

    selected = ui.table_list(
      "features",
      feature_columns,
      features.size,
      selected,
      (row, column) => {
        feature = features[row]
        match column {
          0 => ui.label(feature.name)
          1 => ui.label("{feature.value}", align: :right)
          2 => ui.label(feature.tasks.join(", "))
          3 => ui.label(feature.simpler?.name else "")
          else => ui.label(current.extents[row].name)
        }
      },
    )
  })

  state.selected_feature = selected
  listed = current.project.listing
  if ui.is_pressed(:char('a'), help: "add") { state.form = forms.for_new_feature() }
  if features.is_empty() { return }
  if ui.is_pressed(:enter, help: "edit") { state.form = forms.for_feature(listed, selected) }
  if ui.is_pressed(:char('x'), help: "remove") {
    state.form = :removal(features[selected].name, :remove_feature(selected))
  }

  if ui.is_pressed(:char('b'), help: "put back") { state.put_back(selected) }
}

pub fn away_page(edit state: App) {
  current = state.queue.plan
  absences = current.project.listing.away
  var selected = state.selected_absence
  ui.panel("Away", height: :fill, padding: (1, 0), () => {
    if absences.is_empty() {
      return ui.text("Press a to add the days when someone is away.")
    }

    selected = ui.table_list("away", away_columns, absences.size, selected, (row, column) => {
      absence = absences[row]
      match column {
        0 => who_is_away(current.project.people, absence.person)
        1 => ui.label(short_date_text(absence.from), align: :right)
        2 => ui.label(short_date_text(absence.last()), align: :right)
        else => ui.label(listing.titles(absence.on).join(" "))
      }
    })
  })

  state.selected_absence = selected
  listed = current.project.listing
  if ui.is_pressed(:char('a'), help: "add") { state.form = forms.for_new_absence() }
  if absences.is_empty() { return }
  if ui.is_pressed(:enter, help: "edit") { state.form = forms.for_absence(listed, selected) }
  if ui.is_pressed(:char('x'), help: "remove") {
    name = "{absences[selected].person}, away from {short_date_text(absences[selected].from)}"
    state.form = :removal(name, :remove_absence(selected))
  }
}

// A name that may be a typo gets a row of its own, so that it's clear which one is marked.
fn who_is_away(people: [Text], typed: Str) {
  names = team.names_in(typed)
  strangers = names.filter(name => not team.has_name(people, name) and not team.is_everyone([name]))
  if strangers.is_empty() { return ui.text(typed) }

  ui.column(() => {
    others = names.filter(name => not strangers.has(name))
    if not others.is_empty() { ui.text(others.join(", ")) }
    for name in strangers {
      ui.row(gap: 1, () => {
        ui.text(name, width: :at_most(16))
        ui.label("has no task", style: Style { color: :yellow }, width: :fit)
      })
    }
  })
}
