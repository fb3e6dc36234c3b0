// Phrases that the screen and the saved plan share.
import ./calendar { date_text, days_text }
import ./deciding { Choice }
import ./plan { Plan }

pub fn saving_text(saving: Int) -> Text {
  if saving < 0 { "adds {days_text(-saving)}" } else { "saves {days_text(saving)}" }
}

// When the plan would finish if `saving` days came off it, and how that compares to the deadline.
pub fn finish_text(current: Plan, saving: Int = 0) -> Text {
  finish = current.finish_date(saving) else return "No work to do"
  days_late = current.days_late() - saving
  margin = match days_late.sign() {
    1 => "{days_text(days_late)} late"
    0 => "just in time"
    else => "{days_text(-days_late)} to spare"
  }

  "Finishes {date_text(finish)}, {margin}"
}

// What to add to the current finish, unless it's known to be the earliest.
pub fn doubt_text(current: Plan) -> Text? {
  if current.schedule.is_known_shortest() { none } else { "A shorter schedule may exist" }
}

pub table choice_text(choice: Choice) -> Str {
  :keep     => "Kept"
  :drop     => "Dropped"
  :simplify => "Simplified"
}
