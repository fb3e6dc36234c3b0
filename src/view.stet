// What the screen shows, and what each key does.
import extra/term_ui as ui
import extra/tui { Style }
import ./app { App }
import ./calendar
import ./cut_view
import ./plan { Plan }
import ./wording

// This runs again after every key, so change the state only inside a handler.
pub fn show(edit state: App) {
  ui.intercept_keys(_ => {
    state.notice = none
    false
  })

  ui.column(height: :fill, padding: (1, 0), () => {
    header(state.queue.plan)
    cut_view.show(edit state)
    if ui.is_pressed(:char('q'), help: "quit") { ui.quit() }
    footer(state)
  })
}

fn header(current: Plan) {
  style = Style { bold: true, color: if current.fits() { :green } else { :red } }
  ui.row(gap: 1, () => {
    ui.label(wording.finish_text(current), style: style, width: :fill)
    ui.label("Deadline {calendar.date_text(current.project.listing.deadline)}", width: :fit)
  })
}

fn footer(state: App) {
  alarm = Style { color: :red, bold: true }
  if state.save_problem is some(problem) { ui.text("Not saved: {problem}", style: alarm) }
  match state.notice {
    some(:done(message)) => ui.text(message, style: Style { color: :green })
    some(:refused(message)) => ui.text(message, style: alarm)
    none => {}
  }

  ui.key_help()
}
