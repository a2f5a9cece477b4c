import ./samples { blue, chart_of, floss, full }
import ./palette { Thread }

fn nothing() -> Total {
  Total { thread: Thread { floss: floss("Red", 200, 0, 0), symbol: 0 } }
}

test "a skein covers about 1,800 crosses in two strands on 14-count, as stitchers reckon" {
  expect item(Total { ..nothing(), full: 1800 }, Fabric {}).skeins == 1
  expect item(Total { ..nothing(), full: 1850 }, Fabric {}).skeins == 2
}

test "the estimate follows the fabric, the strands and the kind of stitch" {
  // 100 crosses of 4.83 squares, each 2.54 mm, in two strands, and half as much again.
  hundred = Total { ..nothing(), full: 100 }
  expect item(hundred, Fabric { count: 10 }).strand_mm == 3681
  expect item(hundred, Fabric { count: 10 }).length_text() == "0.7 m"
  expect item(hundred, Fabric { count: 20, over: 2 }).strand_mm == 3681
  expect item(hundred, Fabric { count: 10, strands: 3 }).strand_mm == 5521
  expect item(Total { ..nothing(), half: 200 }, Fabric { count: 10 }).strand_mm == 3681
  outline = Total { ..nothing(), back: 100, back_length: 100_000 }
  expect item(outline, Fabric { count: 10 }).strand_mm == 1143
}

test "threads with no stitches aren't bought" {
  expect list(chart_of(2, 2, [full(0, 0, blue)]))
      .map(each => (each.total.thread.symbol, each.skeins))
    == [(blue, 1)]
}

test "sizes are rounded up" {
  expect size_text(Setup { width: 70, height: 15 }, 0) == "5.0 × 1.1 in (12.7 × 2.8 cm)"
  expect size_text(Setup { width: 70, height: 14, fabric: Fabric { count: 28, over: 2 } }, 3)
    == "11.0 × 7.0 in (28.0 × 17.8 cm)"
}
