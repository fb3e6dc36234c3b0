// The dialogs in which the project is listed.
import extra/term_ui as ui
import extra/tui { Style }
import ./app { App }
import ./dialog
import ./forms { AbsenceForm, DatesForm, FeatureForm, Form, TaskForm }
import ./listing { Weekday }
import ./question_view
import ./styles

const label_width = 17
const checklist_rows = 5

pub fn show(edit state: App) {
  task_names = state.queue.plan.project.listing.tasks.map(task => task.name)
  edit form = state.form else return
  keys = if form is :removal(_, _) { "enter remove" } else { "tab next field  enter done" }
  answer = dialog.show("form", title(form), keys, state.notice, () => {
    match edit form {
      :dates(dates) => dates_fields(edit dates)
      :task(task) => task_fields(edit task, task_names)
      :feature(feature) => feature_fields(edit feature, task_names)
      :absence(absence) => absence_fields(edit absence)
      :removal(name, change) => question_view.removal(name, change)
    }
  })

  if answer is some(:accepted) { state.submit_form() }
  if answer is some(:canceled) { state.form = none }
}

table title(form: Form) -> Text {
  :dates(_)      => "Dates"
  :task(_)       => "Task"
  :feature(_)    => "Feature"
  :absence(_)    => "Absence"
  :removal(_, _) => "Remove"
}

fn dates_fields(edit form: DatesForm) {
  field("Work starts", edit form.start, "YYYY-MM-DD")
  field("Deadline", edit form.deadline, "YYYY-MM-DD")
}

fn task_fields(edit form: TaskForm, task_names: [Text]) {
  field("Name", edit form.name, "")
  people_field("Who does it", edit form.person)
  field("Working days", edit form.days, "")

  var others = copy task_names
  if form.at is some(at) { _ = others.remove(at) }
  checklist("Comes after", others, edit form.after, edit form.selected)
}

fn feature_fields(edit form: FeatureForm, task_names: [Text]) {
  field("Name", edit form.full.name, "")
  field("Value", edit form.full.value, "higher is more wanted")
  checklist("Needs", task_names, edit form.full.tasks, edit form.full.selected)
  ui.separator()
  field("Simpler version", edit form.simpler.name, "its name, if there is one")
  if form.has_simpler() {
    field("Its value", edit form.simpler.value, "")
    checklist("It needs", task_names, edit form.simpler.tasks, edit form.simpler.selected)
  }
}

fn absence_fields(edit form: AbsenceForm) {
  people_field("Who is away", edit form.person)
  field("First date", edit form.from, "YYYY-MM-DD")
  field("Last date", edit form.to, "YYYY-MM-DD, or blank for one day")
  checklist("Away on", listing.titles(Weekday.all), edit form.on, edit form.selected)
}

fn people_field(name: Str, edit value: Text) {
  field(name, edit value, "")
  ui.row(() => {
    ui.label("", width: :fixed(label_width))
    ui.label(`for several, use commas, & or "and", or Everyone`, style: styles.muted)
  })
}

fn checklist(name: Str, options: [Text], edit checked: List<Text>, edit selected: Size) {
  if options.is_empty() { return }

  // The ticks may be scrolled out of sight, so they're named here too.
  ui.row(() => {
    field_label(name)
    ui.label(if checked.is_empty() { "nothing" } else { checked.join(", ") }, width: :fill)
  })

  ui.row(() => {
    ui.label("  space ticks", style: styles.muted, width: :fixed(label_width))
    height = ui.Length.fixed(min(options.size, checklist_rows))
    selected = ui.list(name, options.size, selected, height: height, item: at => {
      ui.label("[{if checked.has(options[at]) { "x" } else { " " }}] {options[at]}")
    })
  })

  if ui.has_focus(name) and ui.is_pressed(:char(' ')) {
    option = options[selected]
    if checked.has(option) { checked.retain(each => each != option) } else { checked.push(option) }
  }
}

fn field(name: Str, edit value: Text, hint: Str) {
  ui.row(() => {
    field_label(name)
    _ = ui.text_input(name, edit value, placeholder: hint)
  })
}

fn field_label(name: Str) {
  style = if ui.has_focus(name) { ui.theme().focus } else { Style {} }
  ui.label(name, style: style, width: :fixed(label_width))
}
