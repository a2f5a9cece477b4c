import bytes { Bytes }
import system { FakeDisk }
import ./palette { Thread }
import ./samples { Sketch, back, blue, chart_of, falling, floss, full, half, pink, red }
import ./setup { Fabric, Printing, Setup }
import ./shades
import ./stitches { Place, Point, Stitch }

test "a chart reads back as it was saved" (sketches: List<Sketch>) {
  made = chart_of(9, 9, sketches.map(sketch => sketch.stitch()))
  expect decode(encode(made)) == made
}

// The first release saved this file. Never write it again, since she has files like it.
const roses: [u8] = embed "golden/roses.stitch"

// It has each shape of stitch, a gap in its symbols, and no setting at its default.
fn roses_as_drawn() -> Chart {
  var made = chart_of(7, 5, [
    full(1, 0, red),
    half(2, 3, blue),
    falling(4, 2, blue),
    back((7, 1), (5, 4), red),
  ])
  var threads = copy made.setup.palette
  threads.remove(pink)
  _ = made.apply(:set_up(Setup {
    title: "Roses d’été",
    width: 7,
    height: 5,
    fabric: Fabric { count: 28, over: 2, color: shades.hex(0x102030), strands: 3, back_strands: 4 },
    carry: 6,
    printing: Printing { paper: :letter, scale: :large, overlap: 1 },
    palette: threads,
  }))

  made
}

test "a chart that an earlier release saved opens as it was drawn" {
  expect decode(roses) == roses_as_drawn()
}

test "a file that's cut short is refused" {
  saved = encode(chart_of(9, 9, [full(1, 1, 0)]))
  for size in 0..saved.size { expect decode(saved[..size]) is none }
}

// These are saved as a Chart is, but have none of its rules.
data LoosePalette { threads: List<Thread> }
data LooseSetup { width: Int, palette: LoosePalette }
data LooseChart is Bytes { setup: LooseSetup, by_place: Map<Place, Stitch> }

fn is_read(width: Int, second_symbol: u8, stitch: Stitch) -> Bool {
  threads: List<Thread> = [
    Thread { floss: floss("Red", 200, 0, 0), symbol: 0 },
    Thread { floss: floss("Blue", 0, 0, 200), symbol: second_symbol },
  ]

  loose = LooseChart {
    setup: LooseSetup { width, palette: LoosePalette { threads } },
    by_place: Map.of_pairs([(stitch.place(), stitch)]),
  }

  decode(concat([signature, bytes.encode(loose)])) is not none
}

test "a file with a shared symbol, an unknown thread or a stitch off the chart is refused" {
  expect is_read(5, 1, full(4, 0, 0))
  expect not is_read(5, 0, full(4, 0, 0))
  expect not is_read(5, 1, full(4, 0, 2))
  expect not is_read(4, 1, full(4, 0, 0))
}

with Fs, Disk, FileInfo, FileControl = FakeDisk.new()

// How many of a save's calls to the disk work before one fails.
const most_luck = 40
type Luck = Int where 0 <= it <= most_luck
type Lucks = List<Luck> where it.size <= 4

// Opens a.stitch, and tries to save a different chart in it with each luck.
fn after_bad_saves(lucks: [Luck]) -> ChartFile {
  var file = open("a.stitch").0
  for x, luck in lucks {
    Fs.failing_calls = [luck]
    file.save("a.stitch", chart_of(9, 9, [full(x, 0, red)])) catch _ {}
  }

  Fs.failing_calls = []
  file
}

test "however earlier saves failed, the next one on a good disk keeps the chart" (
  lucks: Lucks,
  is_retry: Bool,
) {
  var file = after_bad_saves(lucks)
  latest = chart_of(9, 9, [full(if is_retry { max(lucks.size - 1, 0) } else { 8 }, 0, red)])
  file.save("a.stitch", latest)
  Disk.restart(0)
  expect open("a.stitch").1 == latest
}

test "however earlier saves failed, another copy's chart is never replaced" (lucks: Lucks) {
  var file = after_bad_saves(lucks), other = open("a.stitch").0
  theirs = chart_of(9, 9, [full(0, 0, blue)])
  other.save("a.stitch", theirs)
  for _ in 0..2 {
    expect file.save("a.stitch", chart_of(9, 9, [])) fails io.Error { reason: :changed, .. }
  }

  expect open("a.stitch").1 == theirs
}

test "a save's last call to the disk is among those that the tests above fail" {
  var file = after_bad_saves([most_luck])
  Fs.failing_calls = [most_luck]
  file.save("a.stitch", chart_of(9, 9, []))
  expect not Fs.failing_calls.is_empty()
}
