// The dialogs in which the project is listed.
import extra/term_ui as ui
import extra/tui { Style }
import ./app { App }
import ./forms { DatesForm, Form, TaskForm }

const label_width = 17
const checklist_rows = 7
const muted = Style { dim: true }

pub fn show(edit state: App) {
  task_names = state.queue.plan.project.listing.tasks.map(task => task.name)
  edit form = state.form else return
  var is_submitted = false, is_canceled = false
  heading = title(form)
  ui.dialog("form", heading, width: :fixed(70), () => {
    match edit form {
      :dates(dates) => dates_fields(edit dates)
      :task(task) => task_fields(edit task, task_names)
      :removal(name, _) => ui.text("Remove \"{name}\" from the project? This can't be undone.")
    }

    if state.notice is some(:refused(message)) {
      ui.text(message, style: Style { color: :red, bold: true })
    }

    keys = if form is :removal(_, _) { "enter remove" } else { "tab next field  enter done" }
    ui.label("{keys}  esc cancel", style: muted)

    // An input would take Enter for itself, and it means the same in all of them.
    ui.intercept_keys(event => {
      if event is :key(:enter, :plain) { is_submitted = true }
      event is :key(:enter, :plain)
    })

    is_canceled = ui.is_pressed(:escape)
  })

  if is_submitted { state.submit_form() }
  if is_canceled { state.form = none }
}

table title(form: Form) -> Text {
  :dates(_)      => "Dates"
  :task(_)       => "Task"
  :removal(_, _) => "Remove"
}

fn dates_fields(edit form: DatesForm) {
  field("Work starts", edit form.start, "YYYY-MM-DD")
  field("Deadline", edit form.deadline, "YYYY-MM-DD")
}

fn task_fields(edit form: TaskForm, task_names: [Text]) {
  field("Name", edit form.name, "")
  field("Who does it", edit form.person, "")
  field("Working days", edit form.days, "")

  var others = copy task_names
  if form.at is some(at) { _ = others.remove(at) }
  checklist("Comes after", others, edit form.after, edit form.selected)
}

fn checklist(name: Str, options: [Text], edit checked: List<Text>, edit selected: Size) {
  if options.is_empty() { return }
  ui.row(() => {
    ui.column(width: :fixed(label_width), () => {
      field_label(name)
      ui.label("space ticks", style: muted)
    })

    height = ui.Length.fixed(min(max(options.size, 2), checklist_rows))
    selected = ui.list(name, options.size, selected, height: height, item: at => {
      ui.label("[{if checked.has(options[at]) { "x" } else { " " }}] {options[at]}")
    })
  })

  if ui.has_focus(name) and ui.is_pressed(:char(' ')) {
    option = options[selected]
    if checked.has(option) { checked.retain(each => each != option) } else { checked.push(option) }
  }
}

fn field(name: Str, edit value: Text, hint: Str) {
  ui.row(() => {
    field_label(name)
    _ = ui.text_input(name, edit value, placeholder: hint)
  })
}

fn field_label(name: Str) {
  style = if ui.has_focus(name) { ui.theme().focus } else { Style {} }
  ui.label(name, style: style, width: :fixed(label_width))
}
