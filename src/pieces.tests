// Pieces, as she uses them from the keyboard.
import ./motif { black, box_motif, motif, with_motif }
import ./samples { chart_of, full, red }
import ./symbols { Symbol }
import ./typing { Sitting, delete, down, escape, far_right, far_down, left, right, up }

const rose: Symbol = 2

test "a copy goes on floating, and each one that's put down is a step of undo" {
  var sitting = with_motif()
  screen = sitting.press("{box_motif}y")
  expect screen.contains("Copy, 3 by 2") and screen.contains("Column 1, row 1")
  expect sitting.press("{far_right}  {far_down} {escape}").contains("Full stitch")
  expect sitting.has_just(motif() + motif(10, 0) + motif(10, 10))
  expect sitting.press("u").contains(" 8 stitches") and sitting.press("u").contains(" 4 stitches")
}

test "a move replaces what's under its stitches, leaves the rest, and may overlap where it was" {
  var sitting = with_motif()
  roses: List<Stitch> = [full(3, 0, rose), full(3, 1, rose)]
  _ = sitting.press("a335\r{right.repeat(3)} {down} {left}v{left}{left}{up}m")
  distance = each(1, 2)
  expect not sitting.press("{right.repeat(distance)} ").contains("Move")
  expect sitting.has_just(motif(distance) + roses[distance - 1..])
  _ = sitting.press("u")
  expect sitting.has_just(motif() + roses)
}

test "a row of like stitches that's moved along itself loses none" {
  var sitting = Sitting(chart_of(5, 1, List.filled_by(3, x => full(x, 0, red))))
  _ = sitting.press("Vm{right} ")
  expect sitting.has_just(List.filled_by(3, x => full(x + 1, 0, red)))
}

test "a box that holds nothing says so, and stays" {
  var sitting = with_motif()
  screen = sitting.press(right.repeat(9) + down.repeat(9) + each("vy", "vm"))
  expect screen.contains("The box holds nothing") and screen.contains("Box, 1 by 1")
}

test "a piece is refused if a stitch would be off the chart, but bare squares may hang over" {
  var sitting = with_motif()
  _ = sitting.press("{box_motif}{right.repeat(each(0, 2))}y{right.repeat(38)}")
  expect sitting.press(" ").contains("off the chart") and sitting.has_just(motif())
  _ = sitting.press("{left} ")
  expect sitting.has_just(motif() + motif(37))
}

test "a move is refused at the edge of the largest chart, and keeps its originals" {
  var sitting = Sitting(chart_of(999, 999, motif()), (70, 8))
  screen = sitting.press("bVm{each(far_right, far_down).repeat(101)} ")
  expect screen.contains("off the chart") and screen.contains("Move, 3 by 2")
  expect sitting.has_just(motif())
}

test "keys that aren't a piece's do nothing, and Esc gives back her tool and thread" {
  var sitting = with_motif()
  screen = sitting.press("/{box_motif}{each("y", "m")}{right}")
  for key in "\r\t\x7fx/\\ebdf[]1iac-sltpVym".chars { expect sitting.press("{key}") == screen }
  expect sitting.press(delete) == screen
  expect sitting.press("?").contains("undo, redo") and sitting.press(escape) == screen
  expect sitting.press("z") != screen and sitting.press("z") == screen
  expect sitting.press(escape).contains("Half stitch /") and sitting.selection().contains("310")
  expect sitting.state.request is none and sitting.has_just(motif())
}
