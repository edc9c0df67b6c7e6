// The colors and small pieces that the parts of the screen share.
import extra/tui { Color, Run, Style }

pub const ink: Color = :numbered(16)
pub const paper: Color = :numbered(231)
pub const sand: Color = :numbered(180)

const boat_colors: [Color; 4] = [:numbered(220), :numbered(213), :numbered(123), :numbered(155)]

pub const muted = Style { dim: true }
pub const strong = Style { bold: true }
pub const success = Style { color: :green }
pub const warning = Style { color: :red, bold: true }
pub const landing_style = Style { color: ink, background: paper, bold: true }
pub const carrier_style = Style { color: paper, background: :numbered(160), bold: true }

pub fn boat_style(boat: Size) -> Style { Style { color: ink, background: boat_colors[boat] } }

pub fn run(text: Str, style: Style = Style {}) -> Run { Run { text, style } }

pub type Row = List<Run>
