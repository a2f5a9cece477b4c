import ./samples { blue, chart_of, full, red }
import ./typing { Sitting, down, escape, right }

fn codes(sitting: Sitting) -> List<Text> {
  sitting.chart().setup.palette.threads.map(thread => thread.floss.code)
}

test "a thread that's added gets the next symbol, and goes in the needle" {
  var sitting = Sitting(chart_of(4, 2, []))
  expect sitting.press("adelft").contains("Pale Delft Blue")
  expect sitting.press("{down}\r ").contains("■  DMC 809 Delft Blue")
  expect sitting.chart().stitches() == [full(0, 0, 3)]
}

test "a floss that's already there is refused, however it's spelled" {
  var sitting = Sitting(chart_of(4, 2, []))
  expect sitting.press("a310\radmc 310, Jet, black\r").contains("already in the chart")
  _ = sitting.press(escape)
  expect codes(sitting) == ["RED", "PINK", "BLUE", "DMC 310"]
}

test "changing a thread's color keeps its stitches" {
  var sitting = Sitting(chart_of(4, 2, [full(1, 1, red)]))
  expect sitting.press("c699\r").contains("●  DMC 699 Green")
  expect sitting.chart().stitches() == [full(1, 1, red)]
}

test "only a thread with no stitches can be removed" {
  var sitting = Sitting(chart_of(4, 2, [full(0, 0, red)]))
  expect sitting.press("-").contains("still has stitches")
  expect sitting.press("3--e x-- f").contains("Press a to add a thread.")
  expect codes(sitting).is_empty() and sitting.chart().stitches().is_empty()
}

test "the needle has the thread that's shown, when the symbols are out of order" {
  // Red is removed, and its symbol goes to black, which comes last.
  var sitting = Sitting(chart_of(4, 2, [full(1, 0, blue)]))
  expect sitting.press("-a310\r ").contains("3  ●  DMC 310 Black")
  expect sitting.selection() == "DMC 310 Black"
  _ = sitting.press("{right}i{right} ")
  expect sitting.selection() == "BLUE Blue"
  _ = sitting.press("[{right} ")
  expect sitting.selection() == "PINK Pink"
  expect sitting.chart()
      .stitches()
      .sorted_by(each => each.place().start().x)
      .map(each => each.thread)
    == [0, 2, 2, 1]
}
