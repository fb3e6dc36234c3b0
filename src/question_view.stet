// What the user is asked before something of hers is lost, or work comes or goes.
import extra/term_ui as ui
import extra/tui { Style }
import ./app { App }
import ./dialog
import ./editing { Change }
import ./fitting
import ./proposal { EditQuestion }

const not_a_cut = "This isn't a cut. Its tasks stay, and any that nothing else refers to become work for the whole project."

pub fn show(edit state: App, screen_rows: Size) {
  question = state.question else return
  answer = match question {
    :replace_plan(_) => replace_dialog(state)
    :accept_form(asked) => edit_dialog(state, asked, screen_rows)
  }

  if answer is some(:accepted) { state.go_ahead() }
  if answer is some(:canceled) { state.question = none }
}

fn replace_dialog(state: App) -> dialog.Answer? {
  dialog.show("question", "Replace", "enter replace", state.notice, () => {
    ui.text("{state.plan_file.path.display()} holds a different plan. Replace it?")
    ui.text("It may have your notes, or be another project's. This can't be undone.")
  })
}

fn edit_dialog(state: App, asked: EditQuestion, screen_rows: Size) -> dialog.Answer? {
  (heading, keys) = if asked.moved.is_empty() {
    ("Remove", "enter remove")
  } else {
    ("Go ahead?", "enter go ahead")
  }

  dialog.show("question", heading, keys, state.notice, () => {
    ui.with_size(height: :fit, children: (columns, _) => {
      edit_question(asked, columns, screen_rows - dialog.frame_rows)
    })
  })
}

// The tasks' names get the rows that the sentences leave. Two long lists get half of those each.
fn edit_question(asked: EditQuestion, columns: Size, rows: Int) {
  var lists: List<(Text, List<Text>)> = [
    ("This takes work for the whole project out of the plan:", asked.moved.leaving),
    ("This turns a feature's work into work for the whole project:", asked.moved.joining),
  ]
  lists.retain(((_, names)) => not names.is_empty())
  sentences = if asked.blanked is some(name) { simpler_removal(name) } else { [] }

  var room = rows - fitting.rows_for(lists.map(each => each.0) + sentences, columns)
  for at, (heading, names) in lists {
    later = fitting.rows_for(lists[at + 1..].flat_map(each => each.1), columns)
    share = max(room - min(later, room / 2), 1)
    ui.text(heading)
    name_list(names, fitting.count_that_fit(names, columns, share))
    room -= min(share, fitting.rows_for(names, columns))
  }

  for sentence in sentences { ui.text(sentence) }
}

fn name_list(names: [Text], shown: Size) {
  for name in names[..shown] { ui.text(name, style: Style { bold: true }) }
  rest = names.size - shown
  if rest == 0 { return }
  ui.label(if shown == 0 { rest.with_noun("task", "tasks") } else { "and {rest} more" })
}

fn simpler_removal(name: Str) -> List<Text> {
  [
    "Remove the simpler version \"{name}\"? This can't be undone.",
    not_a_cut,
    "If it's in the plan, the full version takes its place.",
  ]
}

pub fn removal(name: Str, change: Change) {
  ui.text("Remove \"{name}\" from the project? This can't be undone.")
  if change is :remove_feature(_) { ui.text(not_a_cut) }
}
