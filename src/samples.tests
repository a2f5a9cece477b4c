// Small charts for tests.
import ./chart { Chart, Edit }
import ./palette { Floss, Palette }
import ./setup { Printing, Setup, Side }
import ./shades { Rgb }
import ./stitches { Kind, Point, Stitch, segments_between }
import ./symbols { Symbol }

pub const red: Symbol = 0
pub const pink: Symbol = 1
pub const blue: Symbol = 2

pub fn floss(name: Str, r: u8, g: u8, b: u8) -> Floss {
  Floss { code: name.upper_ascii(), name, color: Rgb { red: r, green: g, blue: b } }
}

// Returns a chart with red, pink and blue threads.
pub fn chart_of(width: Side, height: Side, all: [Stitch]) -> Chart {
  var threads = Palette.new()
  for each in [floss("Red", 200, 30, 40), floss("Pink", 230, 90, 110), floss("Blue", 20, 60, 170)] {
    _ = threads.add(each)
  }

  var made = Chart.new(Setup { width, height, palette: threads })
  _ = made.apply(:stitch(all.map(stitch => Edit.put(stitch))))
  made
}

// Returns a chart with so many threads, whose order in the palette isn't that of their symbols.
// Thread n has the code Nn, a color of its own, and n + 1 crosses in row n.
pub fn chart_with_threads(count: Int) -> Chart {
  var threads = Palette.new()
  for number in 0..count { _ = threads.add(floss("n{number}", u8(number), 100, 200)) }
  if count > 0 {
    first = copy threads.floss(0)
    threads.remove(0)
    _ = threads.add(first)
  }

  var made = Chart(Setup { width: 72, height: 72, palette: threads })
  for y in 0..count {
    _ = made.apply(:stitch(List.filled_by(y + 1, x => Edit.put(full(x, y, Symbol(y))))))
  }

  made
}

pub fn printed_as(take made: Chart, printing: Printing) -> Chart {
  _ = made.apply(:set_up(Setup { ..made.setup, printing }))
  made
}

pub fn full(x: Int, y: Int, thread: Symbol) -> Stitch {
  Stitch { shape: :full(Point { x, y }), thread }
}

pub fn half(x: Int, y: Int, thread: Symbol) -> Stitch {
  Stitch { shape: :half(Point { x, y }, :rising), thread }
}

pub fn falling(x: Int, y: Int, thread: Symbol) -> Stitch {
  Stitch { shape: :half(Point { x, y }, :falling), thread }
}

// Returns the first backstitch of the line between two corners.
pub fn back(from: (Int, Int), to: (Int, Int), thread: Symbol) -> Stitch {
  line = segments_between(Point { x: from.0, y: from.1 }, Point { x: to.0, y: to.1 })
  Stitch { shape: :back(line[0]), thread }
}

type Small = Int where 0 <= it < 8
type Color = Int where 0 <= it < 3

// A generated stitch that fits on a chart of 9 by 9, where stitches often meet.
pub data Sketch { x: Small, y: Small, other_x: Small, other_y: Small, kind: Kind, color: Color }

pub type Sketches = List<Sketch> where it.size <= 20

// These are few enough that some are often lone.
pub type SparseSketches = List<Sketch> where it.size <= 10

pub fn Sketch.stitch(self) -> Stitch { @stitch_from(0, 0) }

// The same stitch, moved so many squares right and down.
pub fn Sketch.stitch_from(self, left: Int, top: Int) -> Stitch {
  (x, y, thread) = (left + @x, top + @y, Symbol(@color))
  match @kind {
    :full => full(x, y, thread)
    :half => if @other_x % 2 == 0 { half(x, y, thread) } else { falling(x, y, thread) }
    :back if (@other_x, @other_y) == (@x + 1, @y + 1) => back((x, y), (x + 1, y + 1), thread)
    :back => back((x + 1, y + 1), (left + @other_x, top + @other_y), thread)
  }
}
