// Draws working days as bars, with a mark at the deadline.
import extra/term_ui as ui
import extra/tui { Frame, Style }
import ./plan { Plan }
import ./schedule { Span }

// The whole plan: the days before the deadline, those past it, and those that the cuts have saved.
pub fn plan_bar(current: Plan) {
  ui.canvas(height: :fixed(1), (edit frame) => {
    axis = Axis.new(current, frame.columns)
    axis.fill(edit frame, 0, current.uncut_length, "░", Style { dim: true })
    axis.draw(edit frame, Span { start: 0, end: current.schedule.length }, "█")
  })
}

pub fn task_bar(current: Plan, span: Span) {
  ui.canvas(
    height: :fixed(1),
    (edit frame) => Axis.new(current, frame.columns).draw(edit frame, span, "━"),
  )
}

// The scale covers the uncut plan, so that bars visibly shrink as features are cut.
data Axis { days: Int, deadline: Int, columns: Int }

fn Axis.new(current: Plan, columns: Size) -> Axis {
  deadline = current.project.days_available()
  days = max(max(current.uncut_length, current.schedule.length), max(deadline, 1))

  // One column is for the deadline's mark, and one lets the shortest overrun show after it.
  Axis { days, deadline, columns: max(columns - 2, 0) }
}

fn Axis.draw(self, edit frame: Frame, span: Span, glyph: Str) {
  @fill(edit frame, span.start, min(span.end, @deadline), glyph, Style { color: :green })
  @fill(edit frame, max(span.start, @deadline), span.end, glyph, Style { color: :red })
  frame.put(@column(@deadline), 0, "│", Style { bold: true })
}

// Even a single day gets a cell, on its own side of the deadline.
fn Axis.fill(self, edit frame: Frame, start: Int, end: Int, glyph: Str, style: Style) {
  if start >= end { return }
  first = if start < @deadline {
    min(@column(start), @column(@deadline) - 1)
  } else {
    @column(start) + 1
  }

  last = @column(end) + if end > @deadline { 1 } else { 0 }
  frame.put(first, 0, glyph.repeat(max(last - first, 1)), style)
}

fn Axis.column(self, day: Int) -> Int { (day * @columns).ceil_div(@days) }
