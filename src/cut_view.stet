// The queue: the feature on offer, those that are next or could be put back, and what has been
// decided.
import extra/term_ui as ui
import extra/tui { Run, Style }
import ./app { App }
import ./deciding { Choice }
import ./effect { Effect }
import ./fitting
import ./plan { Plan }
import ./queue { Offer, Queue }
import ./styles
import ./wording

pub fn show(edit state: App) {
  if state.queue.offers.first() is some(offer) {
    offer_panel(state.queue.plan, offer)
  } else {
    end_panel(state.queue)
  }

  ui.row(height: :fill, () => {
    if has_put_back_list(state.queue) {
      put_back_panel(state.queue)
    } else {
      next_panel(state.queue.plan, state.queue.offers)
    }

    history_panel(state.queue.plan)
  })

  handle_keys(edit state)
}

fn handle_keys(edit state: App) {
  has_offer = not state.queue.offers.is_empty()
  has_simpler = state.queue.offers.first()?.simpler_saving is not none
  if has_offer and ui.is_pressed(:char('d'), help: "drop") { state.choose(:drop) }
  if has_simpler and ui.is_pressed(:char('s'), help: "simpler") { state.choose(:simplify) }
  if has_offer and ui.is_pressed(:char('k'), help: "keep") { state.choose(:keep) }

  if can_reconsider(state.queue.plan)
      and not has_offer
      and ui.is_pressed(:char('r'), help: "reconsider") {
    state.reconsider()
  }

  if not state.queue.plan.history.is_empty() and ui.is_pressed(:char('u'), help: "undo") {
    state.undo()
  }

  write_help = if state.queue.plan.fits() { "write the plan" } else { "" }
  if ui.is_pressed(:char('w'), help: write_help) { state.write_plan() }
}

fn can_reconsider(current: Plan) -> Bool {
  not current.fits() and current.extents.any(extent => extent is not :dropped)
}

fn name_of(current: Plan, offer: Offer) -> Text {
  (current.version(offer.feature) else panic("a dropped feature isn't offered")).name
}

fn offer_panel(current: Plan, offer: Offer) {
  title = "Cut {name_of(current, offer)}? Its value is {offer.value}"
  ui.panel(title, padding: (1, 0), border_style: Style { color: :cyan }, () => {
    cut_option(current, offer.feature, :drop, "d", "Drop it", offer.drop_saving)
    if offer.simpler_saving is some(saving) {
      simpler = current.project.features[offer.feature].simpler else panic("it was offered")
      cut_option(
        current,
        offer.feature,
        :simplify,
        "s",
        "Take {simpler.name}, value {simpler.value}",
        saving,
      )
    }

    option_heading("k", "Keep it", saving: none)
  })
}

// The saving has its own room, so that a long name can't push it off the screen.
fn option_heading(key: Str, action: Str, saving: Int?) {
  ui.row(gap: 1, () => {
    ui.label(" {key} ", style: Style { reverse: true }, width: :fixed(3))
    ui.label(action, style: Style { bold: true }, width: :fill)
    if saving is some(days) {
      style = Style { bold: true, color: if days > 0 { :green } else { :yellow } }
      ui.label(wording.saving_text(days), style: style, width: :fit)
    }
  })
}

fn cut_option(current: Plan, feature: Size, choice: Choice, key: Str, action: Str, saving: Int) {
  option_heading(key, action, saving)
  ui.column(padding: (4, 0), () => {
    ui.label(wording.finish_text(current, saving))
    if saving == 0 {
      ui.label("The work that's left takes just as long.", style: styles.muted)
    }

    effect = Effect.of(current, feature, choice)
    task_line("Drops", effect.dropped)
    task_line("Adds", effect.added)
    task_line("Leaves", effect.still_needed.map(((name, user)) => "{name} (for {user})"))
  })
}

fn task_line(verb: Str, names: [Text]) {
  if names.is_empty() { return }

  // A long list mustn't push the other choices off the screen.
  ui.column(height: :at_most(2), () => {
    ui.styled_text([Run { text: "{verb} ", style: styles.muted }, Run { text: names.join(", ") }])
  })
}

fn has_put_back_list(queue: Queue) -> Bool {
  not queue.to_put_back.is_empty() or queue.others_may_fit
}

fn end_panel(queue: Queue) {
  current = queue.plan
  (title, advice) = if current.project.tasks.is_empty() {
    ("Nothing to schedule", "Press 3 to list the tasks, and 4 to list the features that need them.")
  } else if current.fits() {
    ("It fits", "Press w to write the plan, with its list of cuts.")
  } else if can_reconsider(current) {
    ("Still late", "You've decided on every feature. Press r to reconsider those that are left.")
  } else {
    ("Still late", "There's no feature left to cut. The tasks that no feature lists take too long.")
  }

  border_style = Style { color: if current.fits() { :green } else { :yellow } }

  // The list and its advice take the padding's room, so that a short screen still shows them.
  padding: (Size, Size) = (1, if has_put_back_list(queue) { 0 } else { 1 })
  ui.panel(title, padding: padding, border_style: border_style, () => {
    ui.text(advice)
    if not queue.to_put_back.is_empty() {
      ui.text("To put back a feature that's named below, press 4, select it and press b.")
    }
  })
}

// A name is wrapped and not cut short, since the user has to find it on another page.
fn put_back_panel(queue: Queue) {
  entries = queue.to_put_back.map(feature => {
    full = queue.plan.project.features[feature].full
    "{full.name}, value {full.value}"
  })

  ui.panel("Would still fit, on its own", width: :fill, height: :fill, padding: (1, 0), () => {
    ui.with_size((columns, rows) => {
      shown = fitting.count_that_fit(entries, columns, rows - Int(queue.others_may_fit))
      for entry in entries[..shown] { ui.text(entry) }

      var notes = List<Text>()
      if shown < entries.size { notes.push("and {entries.size - shown} more") }
      if queue.others_may_fit { notes.push("Others may fit too") }
      if rows < notes.size { notes = [notes.join(". ")] }
      for note in notes { ui.label(note, style: styles.muted) }
    })
  })
}

fn next_panel(current: Plan, offers: [Offer]) {
  waiting = offers.last_items(max(offers.size - 1, 0))
  ui.panel("Next, as things stand", width: :fill, height: :fill, padding: (1, 0), () => {
    for offer in waiting {
      saving_row(name_of(current, offer), "value {offer.value}, {short_saving(offer.drop_saving)}")
    }
  })
}

fn history_panel(current: Plan) {
  ui.panel("Decided, latest first", width: :fill, height: :fill, padding: (1, 0), () => {
    for step in reverse current.history {
      match step.decision {
        :choose(name, :keep) => ui.label("Kept {name}", style: styles.muted)
        :choose(name, choice) => {
          outcome = if step.is_put_back { "put back" } else { short_saving(step.saving) }
          saving_row("{wording.choice_text(choice)} {name}", outcome)
        }
        :put_back(name) => ui.label("Put back {name}")
        :reconsider => ui.label("Reconsidered", style: styles.muted)
      }
    }
  })
}

fn saving_row(name: Str, saving: Str) {
  ui.row(gap: 1, () => {
    ui.label(name, width: :fill)
    ui.label(saving, style: styles.muted, width: :fit)
  })
}

fn short_saving(days: Int) -> Text {
  if days < 0 { "adds {-days}" } else { "saves {days}" }
}
