fn ends(a: Point, b: Point) -> List<(Int, Int, Int, Int)> {
  segments_between(a, b)
    .map(each => (Int(each.from.x), Int(each.from.y), Int(each.to.x), Int(each.to.y)))
}

test "a line is split at each corner that it passes through" {
  expect ends(Point { x: 3, y: 1 }, Point { x: 1, y: 1 }) == [(1, 1, 2, 1), (2, 1, 3, 1)]
  expect ends(Point { x: 0, y: 2 }, Point { x: 4, y: 0 }) == [(4, 0, 2, 1), (2, 1, 0, 2)]
  expect ends(Point { x: 0, y: 0 }, Point { x: 3, y: 2 }) == [(0, 0, 3, 2)]
  expect ends(Point { x: 5, y: 5 }, Point { x: 5, y: 5 }).is_empty()
}

test "a line is the same from either end, and each of its segments is whole" (a: Point, b: Point) {
  expect segments_between(a, b) == segments_between(b, a)
  for segment in segments_between(a, b) {
    expect segments_between(segment.from, segment.to) == [segment]
  }
}
