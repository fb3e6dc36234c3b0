// Draws working days as bars, with a mark at the deadline.
import extra/term_ui as ui
import extra/tui { Frame, Style }
import ./days_off { DaysOff }
import ./plan { Plan }
import ./schedule { Span }
import ./styles

pub const pause_legend = "· is a pause while someone is away, and ╍ is part work, part pause"

// The whole plan: the days before the deadline, those past it, and those that the cuts have saved.
pub fn plan_bar(current: Plan) {
  ui.canvas(height: :fixed(1), (edit frame) => {
    axis = Axis.new(current, frame.columns)
    axis.fill(edit frame, 0, current.uncut_length, styles.muted, _ => '░')
    axis.draw(edit frame, Span { start: 0, end: current.schedule.length }, _ => '█')
  })
}

pub fn task_bar(current: Plan, span: Span, off: DaysOff) {
  ui.canvas(height: :fixed(1), (edit frame) => {
    Axis.new(current, frame.columns).draw(edit frame, span, days => task_glyph(off, days))
  })
}

// In a long plan one cell stands for several days, and mustn't hide either a pause or the work.
fn task_glyph(off: DaysOff, days: Span) -> Char {
  worked = off.worked_before(days.end) - off.worked_before(days.start)
  if worked == days.end - days.start { '━' } else if worked == 0 { '·' } else { '╍' }
}

// The scale covers the uncut plan, so that bars visibly shrink as features are cut.
data Axis { days: Int, deadline: Int, columns: Int }

fn Axis.new(current: Plan, columns: Size) -> Axis {
  deadline = current.project.days_available()
  days = max(max(current.uncut_length, current.schedule.length), max(deadline, 1))

  // One column is for the deadline's mark, and one lets the shortest overrun show after it.
  Axis { days, deadline, columns: max(columns - 2, 0) }
}

// `glyph` is given the days that a cell stands for.
fn Axis.draw(self, edit frame: Frame, span: Span, glyph: fn(Span) -> Char) {
  @fill(edit frame, span.start, min(span.end, @deadline), Style { color: :green }, glyph)
  @fill(edit frame, max(span.start, @deadline), span.end, Style { color: :red }, glyph)
  frame.put(@column(@deadline), 0, "│", Style { bold: true })
}

// Even a single day gets a cell, on its own side of the deadline.
fn Axis.fill(self, edit frame: Frame, start: Int, end: Int, style: Style, glyph: fn(Span) -> Char) {
  if start >= end { return }
  first = if start < @deadline {
    min(@column(start), @column(@deadline) - 1)
  } else {
    @column(start) + 1
  }

  last = @column(end) + if end > @deadline { 1 } else { 0 }
  cells = max(last - first, 1)
  var bar = ""
  for cell in 0..cells {
    from = start + cell * (end - start) / cells
    to = start + (cell + 1) * (end - start) / cells
    bar.push_char(glyph(Span { start: from, end: max(to, from + 1) }))
  }

  frame.put(first, 0, bar, style)
}

fn Axis.column(self, day: Int) -> Int { (day * @columns).ceil_div(@days) }
