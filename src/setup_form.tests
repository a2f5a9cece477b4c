import ./samples { chart_of, full, red }
import ./typing { Sitting, clear, down, escape }

test "the form changes the setup, as one step that can be undone" {
  var sitting = Sitting(chart_of(4, 2, []))
  screen = sitting.press("s{clear}Roses{down}{clear}12{down.repeat(4)}{clear}black\r")
  expect screen.contains("Roses") and screen.contains("12 × 2")
  expect sitting.chart().setup.fabric.color == shades.black
  expect sitting.press("u").contains("4 × 2")
}

test "a value that's out of range is refused, and nothing changes" {
  var sitting = Sitting(chart_of(4, 2, []))
  width = each("0", "1000", "wide", "", "99999999999999999999")
  expect sitting.press("s!{down}{clear}{width}\r").contains("Width has to be 1 to 999 squares.")
  _ = sitting.press(escape)
  expect sitting.chart() == chart_of(4, 2, [])
}

test "the chart can't shrink past its stitches" {
  var sitting = Sitting(chart_of(4, 2, [full(3, 0, red)]))
  expect sitting.press("s{down}{clear}3\r").contains("off the edge")
}

test "each field reads back what it shows" (start: Setup) {
  for field in Field.all { expect field.set(start, field.text(start)) == start }
}
