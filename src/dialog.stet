// The frame that every dialog has, with its keys and the reason for a refusal.
import extra/term_ui as ui
import ./app { Notice }
import ./styles

// A dialog's two borders and its line of keys.
pub const frame_rows = 3

pub type Answer = accepted | canceled

// Returns none until Enter or Esc is pressed.
pub fn show(name: Str, heading: Str, keys: Str, notice: Notice?, fields: fn()) -> Answer? {
  var answer: Answer? = none
  ui.dialog(name, heading, width: :fixed(70), () => {
    // On a short screen only the fields scroll, so that what's below them stays in sight.
    ui.scroll("fields", takes_focus: false, height: :fit, () => fields())
    if notice is some(:refused(message)) { ui.text(message, style: styles.alarm) }

    ui.label("{keys}  esc cancel", style: styles.muted)

    // An input would take Enter for itself, and it means the same in all of them.
    ui.intercept_keys(event => {
      if event is :key(:enter, :plain) { answer = :accepted }
      event is :key(:enter, :plain)
    })

    if ui.is_pressed(:escape) { answer = :canceled }
  })

  answer
}
