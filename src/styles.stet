// The styles that several views share.
import extra/tui { Style }

pub const muted = Style { dim: true }
pub const alarm = Style { color: :red, bold: true }
