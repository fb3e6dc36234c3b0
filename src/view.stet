// What the screen shows, and what each key does.
import extra/term_ui as ui
import extra/tui { Style }
import ./app { App, Page }
import ./calendar
import ./cut_view
import ./form_view
import ./forms
import ./listing_view
import ./plan { Plan }
import ./question_view
import ./schedule_view
import ./styles
import ./timeline
import ./wording

// This runs again after every key, so change the state only inside a handler.
pub fn show(edit state: App) {
  ui.intercept_keys(_ => {
    state.notice = none
    false
  })

  ui.with_size((_, rows) => {
    ui.column(height: :fill, padding: (1, 0), () => {
      header(edit state)
      match state.page {
        :cut => cut_view.show(edit state)
        :schedule => schedule_view.show(state.queue.plan, edit state.selected_booking)
        :tasks => listing_view.show(edit state, :tasks)
        :features => listing_view.show(edit state, :features)
        :away => listing_view.show(edit state, :away)
      }

      if ui.is_pressed(:char('t'), help: "dates") {
        state.form = forms.for_dates(state.queue.plan.project.listing)
      }

      if ui.is_pressed(:char('q'), help: "quit") { ui.quit() }
      footer(state)
    })

    // A form stays open behind its question, and isn't drawn until that's answered.
    if state.question is none {
      form_view.show(edit state)
    } else {
      question_view.show(edit state, rows)
    }
  })
}

fn header(edit state: App) {
  ui.row(gap: 1, () => {
    for page in Page.all {
      style = Style { reverse: page == state.page }
      ui.label(" {page.key} {page.title} ", style: style, width: :fit)
      if ui.is_pressed(:char(page.key)) { state.page = page }
    }

    deadline = state.queue.plan.project.listing.deadline
    ui.label("Deadline {calendar.date_text(deadline)}", align: :right, width: :fill)
  })

  progress(state.queue.plan)
}

fn progress(current: Plan) {
  style = Style { bold: true, color: if current.fits() { :green } else { :red } }
  ui.row(gap: 1, () => {
    ui.label(wording.finish_text(current), style: style, width: :fill)
    start = calendar.date_text(current.project.listing.start)
    ui.label("Start {start}", style: styles.muted, width: :fit)
  })

  if wording.doubt_text(current) is some(doubt) { ui.label(doubt, style: Style { color: :yellow }) }
  timeline.plan_bar(current)
}

fn footer(state: App) {
  if state.save_problem is some(problem) { ui.text("Not saved: {problem}", style: styles.alarm) }

  // A dialog shows its own messages and keys.
  if state.form is not none or state.question is not none { return ui.label("") }
  match state.notice {
    some(:done(message)) => ui.text(message, style: Style { color: :green })
    some(:refused(message)) => ui.text(message, style: styles.alarm)
    none => {}
  }

  ui.key_help()
}
