// How the symbols are drawn on paper. A symbol's stamp has the symbol's own number.
import ./pdf
import ./symbols { Symbol }

const circle = "3.2 0 m 3.2 1.77 1.77 3.2 0 3.2 c -1.77 3.2 -3.2 1.77 -3.2 0 c -3.2 -1.77 -1.77 -3.2 0 -3.2 c 1.77 -3.2 3.2 -1.77 3.2 0 c h"
const square = "-2.8 -2.8 5.6 5.6 re"
const upward = "0 3.3 m 3.4 -2.8 l -3.4 -2.8 l h"
const downward = "0 -3.3 m 3.4 2.8 l -3.4 2.8 l h"
const diamond = "0 3.8 m 3 0 l 0 -3.8 l -3 0 l h"
const star = "0 3.8 m 0.95 1.1 l 3.8 1.05 l 1.5 -0.7 l 2.35 -3.45 l 0 -1.8 l -2.35 -3.45 l -1.5 -0.7 l -3.8 1.05 l -0.95 1.1 l h"

// The standard fonts lack these shapes, so they're paths: f fills one, and S outlines it.
fn drawing(glyph: Char) -> Text {
  match glyph {
    '●' => "{circle} f"
    '○' => "0.7 w {circle} S"
    '■' => "{square} f"
    '□' => "0.7 w {square} S"
    '▲' => "{upward} f"
    '△' => "0.7 w {upward} S"
    '▼' => "{downward} f"
    '▽' => "0.7 w {downward} S"
    '◆' => "{diamond} f"
    '◇' => "0.7 w {diamond} S"
    '★' => "{star} f"
    '☆' => "0.5 w {star} S"
    '♥' => "0 -3.4 m -6.2 1.2 -2 5 0 1.8 c 2 5 6.2 1.2 0 -3.4 c f"
    '◐' => "0.7 w {circle} S 0 3.2 m -1.77 3.2 -3.2 1.77 -3.2 0 c -3.2 -1.77 -1.77 -3.2 0 -3.2 c f"
    '◢' => "3.2 3.2 m 3.2 -3.2 l -3.2 -3.2 l f"
    '+' => "1 w -3 0 m 3 0 l 0 -3 m 0 3 l S"
    '×' => "1 w -2.5 -2.5 m 2.5 2.5 l -2.5 2.5 m 2.5 -2.5 l S"
    '=' => "1 w -3 1.3 m 3 1.3 l -3 -1.3 m 3 -1.3 l S"
    '*' => "0.7 w 0 3.2 m 0 -3.2 l -2.8 1.6 m 2.8 -1.6 l -2.8 -1.6 m 2.8 1.6 l S"
    else => pdf.character_stamp(glyph)
  }
}

pub fn all() -> List<Text> {
  List.filled_by(symbols.count, index => drawing(symbols.glyph(Symbol(index))))
}
