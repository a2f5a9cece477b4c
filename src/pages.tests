import ./samples { back, chart_of, full, red }
import ./setup { Printing, Side }

fn area(left: Int, top: Int, right: Int, bottom: Int) -> Area { Area { left, top, right, bottom } }

test "a chart that fits has one page, and one more column or row needs another" {
  expect split(chart_of(50, 60, [])).size == 1
  expect split(chart_of(51, 61, [])).map(page => (page.own, page.shown)) == [
    (area(0, 0, 50, 60), area(0, 0, 50, 60)),
    (area(50, 0, 51, 60), area(47, 0, 51, 60)),
    (area(0, 60, 50, 61), area(0, 57, 50, 61)),
    (area(50, 60, 51, 61), area(47, 57, 51, 61)),
  ]
}

test "a stitch that four pages show is counted by one" {
  expect split(chart_of(60, 70, [full(49, 59, red)])).map(page => page.stitch_count) == [1, 0, 0, 0]
}

test "a backstitch along a seam, across one or on the chart's edge is counted once" {
  made = chart_of(100, 10, [
    back((50, 0), (50, 1), red),
    back((40, 0), (53, 1), red),
    back((100, 9), (100, 10), red),
    back((0, 10), (1, 10), red),
  ])
  expect split(made).map(page => page.stitch_count) == [2, 2]
}

test "the pages' own squares add up to the chart" (width: Side, height: Side, printing: Printing) {
  found = split(Chart(Setup { width, height, printing }))
  expect found.sum(page => (page.own.right - page.own.left) * (page.own.bottom - page.own.top))
    == width * height
}
