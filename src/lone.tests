import ./samples { Sketch, back, blue, chart_of, full, half, pink, red }

test "a carry crosses as many bare squares as it says, and no more" {
  expect find([full(0, 0, red), full(4, 0, red)], 3).is_empty()
  expect find([full(0, 0, red), full(5, 0, red)], 3) == [0, 1]
}

test "distance is measured in a straight line" {
  expect find([full(0, 0, red), full(4, 5, red)], 5).is_empty()
  expect find([full(0, 0, red), full(5, 5, red)], 5) == [0, 1]
}

test "with no carry, stitches that touch at a corner keep each other company" {
  expect find([full(0, 0, red), half(1, 1, red), full(3, 1, red)], 0) == [2]
}

test "other colors are no company" {
  expect find([full(0, 0, red), full(1, 0, blue), full(2, 0, blue)], 3) == [0]
}

test "a backstitch is company for a cross, and can be lone itself" {
  expect find([full(0, 0, red), back((1, 1), (2, 1), red), back((0, 0), (1, 0), blue)], 0) == [2]
}

test "the edges of the largest chart are searched" {
  expect find([full(998, 998, red), back((999, 990), (999, 991), red), full(0, 0, red)], 20) == [2]
}

fn offers_for_first(all: [Stitch], carry: Carry) -> List<Symbol> {
  offers(all, 0, chart_of(9, 9, []).setup.palette, carry)
}

test "the most similar neighbor is offered first, and only those in reach" {
  all = [full(0, 0, red), full(1, 0, blue), full(0, 1, blue), full(3, 0, pink)]
  expect offers_for_first(all, 2) == [pink, blue]
  expect offers_for_first(all, 1) == [blue]
  expect offers_for_first([full(0, 0, red), full(5, 5, pink)], 3).is_empty()
}

fn corners(stitch: Stitch) -> List<(Int, Int)> {
  match stitch.shape {
    :full(at) | :half(at, _) =>
      [(0, 0), (0, 1), (1, 0), (1, 1)].map(((x, y)) => (at.x + x, at.y + y))
    :back(line) => [(line.from.x, line.from.y), (line.to.x, line.to.y)]
  }
}

fn are_close(a: Stitch, b: Stitch, carry: Int) -> Bool {
  corners(a)
    .any(p => corners(b).any(q => F64(p.0 - q.0).hypot(F64(p.1 - q.1)) < F64(carry) + 0.001))
}

type Short = Int where 0 <= it <= 5

test "the search agrees with comparing every pair" (sketches: List<Sketch>, carry: Short) {
  all = chart_of(9, 9, sketches.map(sketch => sketch.stitch())).stitches()
  expect find(all, carry).map(at => all[at]) == all.filter(stitch => {
    not all.any(
      other => other != stitch and other.thread == stitch.thread and are_close(stitch, other, carry)
    )
  })
}
