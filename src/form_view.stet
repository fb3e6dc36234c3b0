// The dialogs in which the project is listed, and those that ask before something is lost, or
// work comes or goes.
import extra/term_ui as ui
import extra/tui { Style }
import ./app { App, Notice, Question }
import ./editing { Change }
import ./fitting
import ./forms { AbsenceForm, DatesForm, FeatureForm, Form, TaskForm }
import ./listing { Weekday }
import ./proposal { EditQuestion, MovedWork }

const label_width = 17
const checklist_rows = 5

// A dialog's two borders and its line of keys.
const frame_rows = 3

const muted = Style { dim: true }

const not_a_cut = "This isn't a cut. Its tasks stay, and any that nothing else refers to become work for the whole project."

type Answer = accepted | canceled

pub fn show(edit state: App, screen_rows: Size) {
  if state.question is some(question) {
    match question_dialog(state, question, screen_rows) {
      some(:accepted) => state.go_ahead()
      some(:canceled) => state.question = none
      none => {}
    }

    return
  }

  task_names = state.queue.plan.project.listing.tasks.map(task => task.name)
  edit form = state.form else return
  keys = if form is :removal(_, _) { "enter remove" } else { "tab next field  enter done" }
  answer = dialog("form", title(form), keys, state.notice, () => {
    match edit form {
      :dates(dates) => dates_fields(edit dates)
      :task(task) => task_fields(edit task, task_names)
      :feature(feature) => feature_fields(edit feature, task_names)
      :absence(absence) => absence_fields(edit absence)
      :removal(name, change) => removal_question(name, change)
    }
  })

  if answer is some(:accepted) { state.submit_form() }
  if answer is some(:canceled) { state.form = none }
}

fn question_dialog(state: App, question: Question, screen_rows: Size) -> Answer? {
  match question {
    :replace_plan(_) => dialog("question", "Replace", "enter replace", state.notice, () => {
      ui.text("{state.plan_file.path.display()} holds a different plan. Replace it?")
      ui.text("It may have your notes, or be another project's. This can't be undone.")
    })
    :accept_form(EditQuestion { blanked, moved }) => {
      (heading, keys) = if moved.is_empty() {
        ("Remove", "enter remove")
      } else {
        ("Go ahead?", "enter go ahead")
      }

      dialog("question", heading, keys, state.notice, () => {
        ui.with_size(height: :fit, children: (columns, _) => {
          form_question(blanked, moved, columns, screen_rows - frame_rows)
        })
      })
    }
  }
}

// The tasks' names get the rows that the sentences leave. Two long lists get half of those each.
fn form_question(blanked: Text?, moved: MovedWork, columns: Size, rows: Int) {
  var lists: List<(Text, List<Text>)> = [
    ("This takes work for the whole project out of the plan:", moved.leaving),
    ("This turns a feature's work into work for the whole project:", moved.joining),
  ]
  lists.retain(((_, names)) => not names.is_empty())
  removal = if blanked is some(name) { simpler_removal(name) } else { [] }

  var room = rows - fitting.rows_for(lists.map(each => each.0) + removal, columns)
  for at, (heading, names) in lists {
    later = fitting.rows_for(lists[at + 1..].flat_map(each => each.1), columns)
    share = max(room - min(later, room / 2), 1)
    ui.text(heading)
    name_list(names, fitting.count_that_fit(names, columns, share))
    room -= min(share, fitting.rows_for(names, columns))
  }

  for sentence in removal { ui.text(sentence) }
}

fn name_list(names: [Text], shown: Size) {
  for name in names[..shown] { ui.text(name, style: Style { bold: true }) }
  rest = names.size - shown
  if rest == 0 { return }
  ui.label(if shown == 0 { rest.with_noun("task", "tasks") } else { "and {rest} more" })
}

fn simpler_removal(name: Str) -> List<Text> {
  [
    "Remove the simpler version \"{name}\"? This can't be undone.",
    not_a_cut,
    "If it's in the plan, the full version takes its place.",
  ]
}

// Returns none until Enter or Esc is pressed.
fn dialog(name: Str, heading: Str, keys: Str, notice: Notice?, fields: fn()) -> Answer? {
  var answer: Answer? = none
  ui.dialog(name, heading, width: :fixed(70), () => {
    // On a short screen only the fields scroll, so that what's below them stays in sight.
    ui.scroll("fields", takes_focus: false, height: :fit, () => fields())
    if notice is some(:refused(message)) {
      ui.text(message, style: Style { color: :red, bold: true })
    }

    ui.label("{keys}  esc cancel", style: muted)

    // An input would take Enter for itself, and it means the same in all of them.
    ui.intercept_keys(event => {
      if event is :key(:enter, :plain) { answer = :accepted }
      event is :key(:enter, :plain)
    })

    if ui.is_pressed(:escape) { answer = :canceled }
  })

  answer
}

table title(form: Form) -> Text {
  :dates(_)      => "Dates"
  :task(_)       => "Task"
  :feature(_)    => "Feature"
  :absence(_)    => "Absence"
  :removal(_, _) => "Remove"
}

fn dates_fields(edit form: DatesForm) {
  field("Work starts", edit form.start, "YYYY-MM-DD")
  field("Deadline", edit form.deadline, "YYYY-MM-DD")
}

fn task_fields(edit form: TaskForm, task_names: [Text]) {
  field("Name", edit form.name, "")
  people_field("Who does it", edit form.person)
  field("Working days", edit form.days, "")

  var others = copy task_names
  if form.at is some(at) { _ = others.remove(at) }
  checklist("Comes after", others, edit form.after, edit form.selected)
}

fn feature_fields(edit form: FeatureForm, task_names: [Text]) {
  field("Name", edit form.full.name, "")
  field("Value", edit form.full.value, "higher is more wanted")
  checklist("Needs", task_names, edit form.full.tasks, edit form.full.selected)
  ui.separator()
  field("Simpler version", edit form.simpler.name, "its name, if there is one")
  if form.has_simpler() {
    field("Its value", edit form.simpler.value, "")
    checklist("It needs", task_names, edit form.simpler.tasks, edit form.simpler.selected)
  }
}

fn absence_fields(edit form: AbsenceForm) {
  people_field("Who is away", edit form.person)
  field("First date", edit form.from, "YYYY-MM-DD")
  field("Last date", edit form.to, "YYYY-MM-DD, or blank for one day")
  checklist("Away on", listing.titles(Weekday.all), edit form.on, edit form.selected)
}

fn people_field(name: Str, edit value: Text) {
  field(name, edit value, "")
  ui.row(() => {
    ui.label("", width: :fixed(label_width))
    ui.label(`for several, use commas, & or "and", or Everyone`, style: muted)
  })
}

fn removal_question(name: Str, change: Change) {
  ui.text("Remove \"{name}\" from the project? This can't be undone.")
  if change is :remove_feature(_) { ui.text(not_a_cut) }
}

fn checklist(name: Str, options: [Text], edit checked: List<Text>, edit selected: Size) {
  if options.is_empty() { return }

  // The ticks may be scrolled out of sight, so they're named here too.
  ui.row(() => {
    field_label(name)
    ui.label(if checked.is_empty() { "nothing" } else { checked.join(", ") }, width: :fill)
  })

  ui.row(() => {
    ui.label("  space ticks", style: muted, width: :fixed(label_width))
    height = ui.Length.fixed(min(options.size, checklist_rows))
    selected = ui.list(name, options.size, selected, height: height, item: at => {
      ui.label("[{if checked.has(options[at]) { "x" } else { " " }}] {options[at]}")
    })
  })

  if ui.has_focus(name) and ui.is_pressed(:char(' ')) {
    option = options[selected]
    if checked.has(option) { checked.retain(each => each != option) } else { checked.push(option) }
  }
}

fn field(name: Str, edit value: Text, hint: Str) {
  ui.row(() => {
    field_label(name)
    _ = ui.text_input(name, edit value, placeholder: hint)
  })
}

fn field_label(name: Str) {
  style = if ui.has_focus(name) { ui.theme().focus } else { Style {} }
  ui.label(name, style: style, width: :fixed(label_width))
}
