// The pages that show what's listed, and open the dialogs that change it.
import extra/term_ui as ui
import extra/tui { Style }
import ./app { App }
import ./forms
import ./plan { Plan }
import ./scope

const task_columns = [
  ui.TableColumn { title: "Task", width: :weighted(4) },
  ui.TableColumn { title: "Who", width: :at_most(20) },
  ui.TableColumn { title: "Days", width: :fixed(7), align: :right },
  ui.TableColumn { title: "After", width: :weighted(4) },
  ui.TableColumn { title: "Needed by", width: :weighted(4) },
]

const feature_columns = [
  ui.TableColumn { title: "Feature", width: :weighted(3) },
  ui.TableColumn { title: "Value", width: :fixed(5), align: :right },
  ui.TableColumn { title: "Needs", width: :weighted(4) },
  ui.TableColumn { title: "Simpler version", width: :weighted(3) },
  ui.TableColumn { title: "Plan", width: :fixed(7) },
]

pub fn tasks_page(edit state: App) {
  current = state.queue.plan
  tasks = current.project.listing.tasks
  var selected = state.selected_task
  ui.panel("Tasks", height: :fill, padding: (1, 0), () => {
    if tasks.is_empty() {
      return ui.text("Press a to add a task. Then press 4 to list the features.")
    }

    needed = current.schedule.spans.map(span => span is not none)
    selected = ui.table_list("tasks", task_columns, tasks.size, selected, (row, column) => {
      task = tasks[row]
      match column {
        0 => ui.label(task.name)
        1 => ui.text(task.person)
        2 => ui.label("{task.days}", align: :right)
        3 => ui.label(task.after.join(", "))
        else => needed_by_label(current, needed, task.name)
      }
    })
  })

  state.selected_task = selected
  listed = current.project.listing
  if ui.is_pressed(:char('a'), help: "add") { state.form = forms.for_new_task() }
  if tasks.is_empty() { return }
  if ui.is_pressed(:enter, help: "edit") { state.form = forms.for_task(listed, selected) }
  if ui.is_pressed(:char('x'), help: "remove") {
    state.form = :removal(tasks[selected].name, :remove_task(selected))
  }
}

fn needed_by_label(current: Plan, needed: [Bool], name: Str) {
  task = current.project.tasks.find_where(each => each.name == name) else panic("it's listed")
  if not needed[task] { return ui.label("(not needed)", style: Style { dim: true }) }
  match scope.needed_by(current.project, current.extents, task) {
    some(user) => ui.label(user)
    none => ui.label("(whole project)", style: Style { color: :yellow })
  }
}

pub fn features_page(edit state: App) {
  current = state.queue.plan
  features = current.project.listing.features
  var selected = state.selected_feature
  ui.panel("Features", height: :fill, padding: (1, 0), () => {
    if features.is_empty() {
      return ui.text("Press a to add a feature, and tick the tasks it needs.")
    }

    selected = ui.table_list(
      "features",
      feature_columns,
      features.size,
      selected,
      (row, column) => {
        feature = features[row]
        match column {
          0 => ui.label(feature.name)
          1 => ui.label("{feature.value}", align: :right)
          2 => ui.label(feature.tasks.join(", "))
          3 => ui.label(feature.simpler?.name else "")
          else => ui.label(current.extents[row].name)
        }
      },
    )
  })

  state.selected_feature = selected
  listed = current.project.listing
  if ui.is_pressed(:char('a'), help: "add") { state.form = forms.for_new_feature() }
  if features.is_empty() { return }
  if ui.is_pressed(:enter, help: "edit") { state.form = forms.for_feature(listed, selected) }
  if ui.is_pressed(:char('x'), help: "remove") {
    state.form = :removal(features[selected].name, :remove_feature(selected))
  }
}
