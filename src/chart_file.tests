import bytes { Bytes }
import ./palette { Thread }
import ./samples { Sketch, chart_of, floss, full }
import ./stitches { Place, Stitch }

test "a chart reads back as it was saved" (sketches: List<Sketch>) {
  made = chart_of(9, 9, sketches.map(sketch => sketch.stitch()))
  expect decode(encode(made)) == made
}

test "a file that's cut short is refused" {
  saved = encode(chart_of(9, 9, [full(1, 1, 0)]))
  for size in 0..saved.size { expect decode(saved[..size]) is none }
}

// These are saved as a Chart is, but have none of its rules.
data LoosePalette { threads: List<Thread> }
data LooseSetup { width: Int, palette: LoosePalette }
data LooseChart is Bytes { setup: LooseSetup, by_place: Map<Place, Stitch> }

fn is_read(width: Int, second_symbol: u8, stitch: Stitch) -> Bool {
  threads: List<Thread> = [
    Thread { floss: floss("Red", 200, 0, 0), symbol: 0 },
    Thread { floss: floss("Blue", 0, 0, 200), symbol: second_symbol },
  ]

  loose = LooseChart {
    setup: LooseSetup { width, palette: LoosePalette { threads } },
    by_place: Map.of_pairs([(stitch.place(), stitch)]),
  }

  decode(concat([signature, bytes.encode(loose)])) is not none
}

test "a file with a shared symbol, an unknown thread or a stitch off the chart is refused" {
  expect is_read(5, 1, full(4, 0, 0))
  expect not is_read(5, 0, full(4, 0, 0))
  expect not is_read(5, 1, full(4, 0, 2))
  expect not is_read(4, 1, full(4, 0, 0))
}
