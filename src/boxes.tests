// Boxes, as she uses them from the keyboard.
import ./motif { black, box_motif, motif, with_motif }
import ./samples { Sketch, back, chart_of, full, red }
import ./typing {
  Sitting, backspace, delete, down, escape, far_down, far_right, left, new_chart, right, up,
}

test "arrows stretch a box in any direction, as far as the edge" {
  var sitting = new_chart()
  expect sitting.press("{right}{right}{down}v").contains("Box, 1 by 1")
  expect sitting.press(left.repeat(5) + up).contains("Box, 3 by 2")
  expect sitting.press(far_right + far_down).contains("Box, 9 by 10")
  screen = sitting.press(far_right.repeat(5))
  expect screen.contains("Box, 38 by 10") and screen.contains("Arrows stretch")
  expect not sitting.press(escape).contains("Box")
}

test "Delete erases a box's squares and the backstitches with both ends in it, as one step" {
  var sitting = with_motif()
  _ = sitting.press("b {right.repeat(4)} x{left.repeat(4)}v{right}{down}")
  before = copy sitting.chart()
  expect sitting.press(" \rfu").contains("Box, 2 by 2") and sitting.chart() == before

  expect not sitting.press(each(delete, backspace)).contains("Box")
  expect sitting.has_just([
    back((2, 0), (3, 0), black),
    back((3, 0), (4, 0), black),
    back((1, 2), (3, 1), black),
  ])

  // Erasing nothing ends the box too, but isn't a step.
  expect not sitting.press("v{delete}").contains("Box")
  _ = sitting.press("u")
  expect sitting.chart() == before
}

test "keys that aren't a box's do nothing, and the help and the zoom leave it" {
  var sitting = with_motif()
  screen = sitting.press(box_motif)
  for key in " \r\tx/\\ebdf[]1iac-slturpvVYho=".chars { expect sitting.press("{key}") == screen }
  expect sitting.press("?").contains("undo, redo") and sitting.press(escape) == screen
  expect sitting.press("z") != screen and sitting.press("z") == screen
  expect sitting.state.request is none and sitting.has_just(motif())
  expect sitting.press(escape).contains("Full stitch") and sitting.highlighted().contains("310")
}

test "V boxes every stitch, with the cursor at the bottom right, or says that there are none" {
  var sitting = with_motif(), bare = new_chart()
  screen = sitting.press("{far_down}V")
  expect screen.contains("Box, 3 by 2") and screen.contains("Column 3, row 2")
  expect bare.press("b V").contains("no stitches") and bare.state.editor.selection is none
  expect bare.state.editor.anchor is none
}

test "a line along the grid is boxed with the squares below or to its right, where they exist" {
  (to_start, along, size, cursor) = each(
    (far_right.repeat(4) + down.repeat(2), down, "1 by 3", "Column 40, row 5"),
    (far_right + down.repeat(2), down, "1 by 3", "Column 11, row 5"),
    (far_down.repeat(6), right, "3 by 1", "Column 3, row 60"),
    (far_down.repeat(2), right, "3 by 1", "Column 3, row 21"),
  )

  var sitting = new_chart()
  screen = sitting.press("b{to_start} {along.repeat(3)} V")
  expect screen.contains(size) and screen.contains(cursor)
  expect sitting.press(delete).contains(" 0 stitches")
}

test "a box from the last corner starts at the last square, and gives the backstitch tool back" {
  var sitting = Sitting(chart_of(4, 3, []))
  screen = sitting.press("b{far_right}{far_down}v{right}{down}")
  expect screen.contains("Box, 1 by 1") and screen.contains("Column 4, row 3")
  expect sitting.press(escape).contains("Corner 3 across, 2 down")
}

test "a box lifts the pen, and ends a begun line" {
  var sitting = Sitting(chart_of(4, 3, [full(0, 0, red)]))
  _ = sitting.press(each("d", "b ", "bd") + each("v", "V") + right + escape + down)
  expect sitting.has_just([full(0, 0, red)]) and sitting.state.editor.anchor is none
}

test "V and Delete leave no stitch" (sketches: List<Sketch>) {
  var sitting = Sitting(chart_of(8, 8, sketches.map(sketch => sketch.stitch())), (50, 12))
  _ = sitting.press("V{delete}")
  expect sitting.has_just([])
}
