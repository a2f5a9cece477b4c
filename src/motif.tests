// A small design with each kind of stitch, for tests of boxes and pieces.
import ./samples { back, full, half, red }
import ./stitches { Stitch }
import ./symbols { Symbol }
import ./typing { Sitting, down, left, new_chart, right, up }

pub const black: Symbol = 1

// The motif, so many squares from the chart's top left.
pub fn motif(x: Int = 0, y: Int = 0) -> List<Stitch> {
  [
    full(x, y, red),
    half(x + 1, y, red),
    full(x, y + 1, black),
    back((x + 1, y + 2), (x + 3, y + 1), black),
  ]
}

// Draws it on a new chart. That leaves her at the first square, with the full stitch in black.
pub const draw_motif =
  " {right}/ a310\rx{left}{down} b{right}{down} {right}{right}{up} x{left}{left}{left}{up}"

pub fn with_motif() -> Sitting {
  var sitting = new_chart()
  _ = sitting.press(draw_motif)
  expect sitting.has_just(motif())
  sitting
}

pub const box_motif = "v{right}{right}{down}"
