// Pieces, as she uses them from the keyboard.
import ./motif { black, box_motif, motif, with_motif }
import ./samples { back, blue, chart_of, falling, full, red }
import ./stitcher
import ./symbols { Symbol }
import ./typing {
  Sitting, delete, down, escape, far_down, far_right, left, new_chart, right, set, up,
}

const rose: Symbol = 2

test "a copy goes on floating, and each one that's put down is a step of undo" {
  var sitting = with_motif()
  screen = sitting.press("{box_motif}y")
  expect screen.contains("Copy, 3 by 2") and screen.contains("Column 1, row 1")
  expect sitting.press("{far_right}  {far_down} {escape}").contains("Full stitch")
  expect sitting.has_just(motif() + motif(10, 0) + motif(10, 10))
  expect sitting.press("u").contains(" 8 stitches") and sitting.press("u").contains(" 4 stitches")
}

test "a move replaces what's under its stitches, leaves the rest, and may overlap where it was" {
  var sitting = with_motif()
  roses: List<Stitch> = [full(3, 0, rose), full(3, 1, rose)]
  _ = sitting.press("a335\r{right.repeat(3)} {down} {left}v{left}{left}{up}m")
  distance = each(1, 2)
  expect not sitting.press("{right.repeat(distance)} ").contains("Move")
  expect sitting.has_just(motif(distance) + roses[distance - 1..])
  _ = sitting.press("u")
  expect sitting.has_just(motif() + roses)
}

test "a row of like stitches that's moved along itself loses none" {
  var sitting = Sitting(chart_of(5, 1, List.filled_by(3, x => full(x, 0, red))))
  _ = sitting.press("Vm{right} ")
  expect sitting.has_just(List.filled_by(3, x => full(x + 1, 0, red)))
}

test "a box that holds nothing says so, and stays" {
  var sitting = with_motif()
  screen = sitting.press(right.repeat(9) + down.repeat(9) + each("vy", "vm"))
  expect screen.contains("The box holds nothing") and screen.contains("Box, 1 by 1")
}

test "a piece is refused if a stitch would be off the chart, but bare squares may hang over" {
  var sitting = with_motif()
  _ = sitting.press("{box_motif}{right.repeat(each(0, 2))}y{right.repeat(38)}")
  expect sitting.press(" ").contains("off the chart") and sitting.has_just(motif())
  _ = sitting.press("{left} ")
  expect sitting.has_just(motif() + motif(37))
}

test "a move is refused at the edge of the largest chart, and keeps its originals" {
  var sitting = Sitting(chart_of(999, 999, motif()), (70, 8))
  screen = sitting.press("bVm{each(far_right, far_down).repeat(101)} ")
  expect screen.contains("off the chart") and screen.contains("Move, 3 by 2")
  expect sitting.has_just(motif())
}

test "keys that aren't a piece's do nothing, and Esc gives back her tool and thread" {
  var sitting = with_motif()
  screen = sitting.press("/{box_motif}{each("y", "m")}{right}")
  for key in "\r\t\x7fx/\\ebdf[]1iac-sltpVYym".chars { expect sitting.press("{key}") == screen }
  expect sitting.press(delete) == screen
  expect sitting.press("?").contains("undo, redo") and sitting.press(escape) == screen
  expect sitting.press("z") != screen and sitting.press("z") == screen
  expect sitting.press(escape).contains("Half stitch /") and sitting.highlighted().contains("310")
  expect sitting.state.request is none and sitting.has_just(motif())
}

test "a copy can be mirrored, and the printed key counts every copy" {
  var sitting = with_motif()
  expect sitting.press(box_motif).contains("3 by 2")
  _ = sitting.press("y{far_right} {far_right}h {escape}")
  mirrored: List<Stitch> = [
    full(22, 0, red),
    falling(21, 0, red),
    full(22, 1, black),
    back((20, 1), (22, 2), black),
  ]
  expect sitting.has_just(motif() + motif(10) + mirrored)

  words = stitcher.words_on(sitting.chart(), "Key")
  expect words.contains("|DMC 321|Red|3|3|") and words.contains("|DMC 310|Black|3|3|")
  expect words.contains("|12 stitches in all|6|3|3")
  expect sitting.press("u").contains(" 8 stitches") and sitting.press("u").contains(" 4 stitches")
}

test "o turns a piece clockwise, and leaves its top left where it is" {
  var sitting = with_motif()
  expect sitting.press("{box_motif}mo").contains("Move, 2 by 3")
  _ = sitting.press(" ")
  expect sitting.has_just([
    full(0, 0, black),
    full(1, 0, red),
    falling(1, 1, red),
    back((0, 1), (1, 3), black),
  ])
}

test "v mirrors a piece top to bottom" {
  var sitting = with_motif()
  _ = sitting.press("{box_motif}mv ")
  expect sitting.has_just([
    full(0, 0, black),
    full(0, 1, red),
    falling(1, 1, red),
    back((1, 0), (3, 1), black),
  ])
}

test "a piece that lands as it was is no step of undo" {
  var sitting = with_motif()
  _ = sitting.press("{box_motif}m{each("oooo", "hh", "vv", "hvoo")} ")
  expect sitting.has_just(motif())
  _ = sitting.press("u")
  expect sitting.has_just(motif()[..3])
}

test "= centers a piece, with the odd square of margin to the right" {
  var sitting = with_motif()
  _ = sitting.press("Vm= ")
  expect sitting.has_just(motif(18, 29))
}

test "= starts a piece that's too wide at the first column" {
  var sitting = with_motif()
  screen = sitting.press("{box_motif}{far_down.repeat(5)}y{far_right}o=")
  expect screen.contains("Copy, 52 by 3") and screen.contains("Column 1, row 29")
}

test "a copy floats through undo and redo, until that takes away one of its threads" {
  var sitting = new_chart()
  expect sitting.press("a335\r vy{right} ").contains(" 2 stitches")
  for (key, count) in [("u", 1), ("r", 2), ("u", 1), ("u", 0)] {
    screen = sitting.press(key)
    expect screen.contains(" {count} stitch") and screen.contains("Copy, 1 by 1")
  }

  screen = sitting.press("u")
  expect screen.contains("dropped, since that took away one of its threads")
  expect sitting.state.editor.selection is none
}

test "a redo can take a copy's thread away too" {
  var sitting = Sitting(chart_of(4, 2, [full(0, 0, blue)]))
  expect sitting.press("3{delete}-a310\ruuuvyr").contains("Copy, 1 by 1")
  expect sitting.press("r").contains("dropped") and sitting.state.editor.selection is none
}

test "a copy lands after its originals, or a change of their color, have been undone" {
  var sitting = new_chart()
  expect sitting.press(" c335\rvyuuu").contains("Nothing to undo.")
  _ = sitting.press("{right} ")
  expect sitting.has_just([full(1, 0, red)]) and sitting.highlighted().contains("321")
}

test "u and r do nothing during a move" {
  var sitting = with_motif()
  screen = sitting.press("fu{box_motif}m{right}")
  expect sitting.press(each("u", "r")) == screen and sitting.has_just(motif())
}

test "a copy's top left stays on a chart that an undo shrinks" {
  var sitting = Sitting(chart_of(4, 2, [full(0, 0, red)]))
  expect sitting.press("{set(:width, "20")}bvy{far_right}u").contains("Column 4, row 1")
  _ = sitting.press(" ")
  expect sitting.has_just([full(0, 0, red), full(3, 0, red)])
}

test "she gets her thread back, though undo and redo have changed the palette under the copy" {
  (before, meanwhile, thread) = each(("2-", "u", "Blue"), ("a310\r", "ur", "Black"))
  var sitting = Sitting(chart_of(4, 2, [full(0, 0, red)]))
  _ = sitting.press(before)
  expect sitting.highlighted().contains(thread)
  _ = sitting.press("vy{meanwhile}{escape}")
  expect sitting.highlighted().contains(thread)
}
