// The dialogs in which the project is listed.
import extra/term_ui as ui
import extra/tui { Style }
import ./app { App }
import ./forms { DatesForm, Form }

const label_width = 17

pub fn show(edit state: App) {
  edit form = state.form else return
  var is_submitted = false, is_canceled = false
  heading = title(form)
  ui.dialog("form", heading, width: :fixed(70), () => {
    match edit form {
      :dates(dates) => dates_fields(edit dates)
    }

    if state.notice is some(:refused(message)) {
      ui.text(message, style: Style { color: :red, bold: true })
    }

    ui.label("tab next field  enter done  esc cancel", style: Style { dim: true })

    // An input would take Enter for itself, and it means the same in all of them.
    ui.intercept_keys(event => {
      if event is :key(:enter, :plain) { is_submitted = true }
      event is :key(:enter, :plain)
    })

    is_canceled = ui.is_pressed(:escape)
  })

  if is_submitted { state.submit_form() }
  if is_canceled { state.form = none }
}

table title(form: Form) -> Text { :dates(_) => "Dates" }

fn dates_fields(edit form: DatesForm) {
  field("Work starts", edit form.start, "YYYY-MM-DD")
  field("Deadline", edit form.deadline, "YYYY-MM-DD")
}

fn field(name: Str, edit value: Text, hint: Str) {
  ui.row(() => {
    field_label(name)
    _ = ui.text_input(name, edit value, placeholder: hint)
  })
}

fn field_label(name: Str) {
  style = if ui.has_focus(name) { ui.theme().focus } else { Style {} }
  ui.label(name, style: style, width: :fixed(label_width))
}
