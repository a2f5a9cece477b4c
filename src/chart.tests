import ./samples { Sketch, back, blue, chart_of, full, half, red }

test "a square holds one stitch, and a backstitch can lie over it" {
  made = chart_of(3, 3, [full(1, 1, red), back((1, 1), (2, 2), red), half(1, 1, blue)])
  expect made.stitches() == [half(1, 1, blue), back((1, 1), (2, 2), red)]
}

test "a chart can't shrink past a stitch, but an outline may run along its edge" {
  var made = chart_of(9, 9, [full(2, 2, red), back((4, 0), (4, 1), red)])
  expect made.apply(:set_up(Setup { ..made.setup, height: 2 })) fails :off_the_chart
  expect made.apply(:set_up(Setup { ..made.setup, width: 3 })) fails :off_the_chart
  _ = made.apply(:set_up(Setup { ..made.setup, width: 4, height: 3 }))
  expect made.setup.width == 4
}

test "a thread can't be removed while it has stitches" {
  var made = chart_of(9, 9, [full(2, 2, red)]), smaller = copy made.setup
  smaller.palette.remove(red)
  expect made.apply(:set_up(smaller)) fails :thread_in_use
}

test "a change is undone by the one that it returns" (
  start: List<Sketch>,
  steps: List<(Sketch, Bool)>,
) {
  before = chart_of(9, 9, start.map(sketch => sketch.stitch()))
  edits = steps.map(((sketch, is_put)) => {
    if is_put { Edit.put(sketch.stitch()) } else { Edit.erase(sketch.stitch().place()) }
  })

  var made = copy before
  undoing = made.apply(:stitch(edits))
  _ = made.apply(undoing)
  expect made == before
}
