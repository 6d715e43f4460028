// The styles that the plot, the panels and the pages share.
import extra/tui { Style }

pub const player_style = Style { color: :yellow, bold: true }
pub const mic_style = Style { color: :cyan, bold: true }
pub const screen_style = Style { color: :magenta, bold: true }
pub const wanted_style = Style { color: :green }
pub const worst_style = Style { color: :red }
pub const faint = Style { dim: true }
