// The styles that the steps share. Color never carries a meaning that the words don't.
import extra/tui { Style }

pub const strong = Style { bold: true }
pub const muted = Style { dim: true }
pub const accent = Style { color: :cyan, bold: true }
pub const good = Style { color: :green }
pub const warning = Style { color: :yellow }
pub const error = Style { color: :red, bold: true }

// The width of a column that fits all of these.
pub fn widest(cells: [Text]) -> Size { cells.map(cell => tui.display_width(cell)).max() else 0 }
