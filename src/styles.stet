// The styles of the whole screen.
import extra/tui { Style }

pub const plain = Style {}
pub const faint = Style { dim: true }
pub const strong = Style { bold: true }
pub const good = Style { color: :green }
pub const bad = Style { color: :red, bold: true }
pub const caution = Style { color: :yellow, bold: true }
