// How the chart's colors are shown on the terminal.
import extra/tui { Color, Run, Style }
import ./shades { Rgb }
import ./symbols { Symbol }

pub fn terminal_color(color: Rgb) -> Color { :rgb(color.red, color.green, color.blue) }

// The style for writing on this color.
pub fn on(paper: Rgb) -> Style {
  Style { color: terminal_color(paper.ink()), background: terminal_color(paper) }
}

// A thread's symbol on its color, three columns wide.
pub fn swatch(symbol: Symbol, color: Rgb) -> Run {
  Run { text: " {symbols.glyph(symbol)} ", style: on(color) }
}
