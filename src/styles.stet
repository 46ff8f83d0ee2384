import extra/tui { Style }

pub const bold = Style { bold: true }
pub const faint = Style { dim: true }
pub const good = Style { color: :green }
pub const pending = Style { color: :yellow }
pub const suggested = Style { color: :cyan }
pub const bad = Style { color: :red }
