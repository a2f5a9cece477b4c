// The kinds of stitch, and where on the grid they lie.
import bytes { Bytes }
import ./symbols { Symbol }

// The most squares along one side of a chart. That's nearly six feet of 14-count fabric.
pub const max_side = 999

pub type Coordinate = Int where 0 <= it <= max_side

// A corner of the grid, which is a hole in the fabric. A square goes by its top left corner.
pub data Point { x: Coordinate, y: Coordinate }

// One backstitch. Its ends are in reading order, and it passes through no other corner. So a line
// can be split into segments in only one way, and lines that overlap share theirs.
pub type Segment { pub readonly from: Point, pub readonly to: Point }
  where (from.y, from.x) < (to.y, to.x) and (to.x - from.x).abs().gcd((to.y - from.y).abs()) == 1

pub Segment is Bytes

// The corners can be in either order, but there can't be another on the line between them.
pub fn segment_between(a: Point, b: Point) -> Segment {
  if (a.y, a.x) < (b.y, b.x) { Segment { from: a, to: b } } else { Segment { from: b, to: a } }
}

// Splits the straight line between two corners into backstitches.
pub fn segments_between(a: Point, b: Point) -> List<Segment> {
  if a == b { return [] }
  (first, last) = if (a.y, a.x) < (b.y, b.x) { (a, b) } else { (b, a) }
  (across, down) = (last.x - first.x, last.y - first.y)
  steps = across.abs().gcd(down)
  corners = List.filled_by(steps + 1, step => Point {
    x: first.x + across / steps * step,
    y: first.y + down / steps * step,
  })

  List.filled_by(steps, step => Segment { from: corners[step], to: corners[step + 1] })
}

// A rising half stitch looks like /, and a falling one like \.
pub type Slant = rising | falling

pub type Shape = full(Point) | half(Point, Slant) | back(Segment)

// A place holds at most one stitch.
pub type Place = square(Point) | line(Segment)

pub type Kind = full | half | back

pub data Stitch { shape: Shape, thread: Symbol }

pub fn Stitch.place(self) -> Place {
  match @shape {
    :full(square) | :half(square, _) => :square(square)
    :back(segment) => :line(segment)
  }
}

pub fn Stitch.kind(self) -> Kind {
  match @shape {
    :full(_) => :full
    :half(_, _) => :half
    :back(_) => :back
  }
}

// The square's top left corner, or the line's first end.
pub fn Place.start(self) -> Point {
  match self {
    :square(square) => square
    :line(line) => line.from
  }
}

// The square's bottom right corner, or the line's last end.
pub fn Place.end(self) -> Point {
  match self {
    :square(square) => Point { x: square.x + 1, y: square.y + 1 }
    :line(line) => line.to
  }
}

// Whether the place is on a chart of so many squares.
pub fn Place.fits(self, width: Int, height: Int) -> Bool {
  match self {
    :square(square) => square.x < width and square.y < height
    :line(line) => max(line.from.x, line.to.x) <= width and max(line.from.y, line.to.y) <= height
  }
}
