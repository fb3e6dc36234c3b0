// Who does what, and when.
import extra/term_ui as ui
import ./calendar
import ./plan { Plan }
import ./styles
import ./timeline

const columns = [
  ui.TableColumn { title: "Who", width: :at_most(20) },
  ui.TableColumn { title: "Task", width: :percent(22) },
  ui.TableColumn { title: "From", width: :fixed(6), align: :right },
  ui.TableColumn { title: "To", width: :fixed(6), align: :right },
  ui.TableColumn { title: "│ is the deadline" },
]

pub fn show(current: Plan, edit selected: Size) {
  bookings = current.bookings()
  ui.panel("Schedule", height: :fill, padding: (1, 0), () => {
    selected = ui.table_list("schedule", columns, bookings.size, selected, (row, column) => {
      (task, span) = bookings[row]
      match column {
        0 => ui.text(task.who)
        1 => ui.label(task.name)
        2 => day_label(current, span.start)
        3 => day_label(current, span.end - 1)
        else => timeline.task_bar(current, span, task.off)
      }
    })

    if not current.project.listing.away.is_empty() {
      ui.text(timeline.pause_legend, style: styles.muted)
    }
  })
}

fn day_label(current: Plan, day: Size) {
  ui.label(calendar.day_and_month(current.project.date_of_day(day)), align: :right)
}
