// The ways to carry the grid onto itself, by sliding, mirroring and turning.
import ./stitches { Coordinate, Place, Point, Slant, Stitch, segment_between }

// Across and down are swapped first, and then either may be mirrored.
pub data Orientation { swaps: Bool = false, flips_x: Bool = false, flips_y: Bool = false }

pub type Turn = left_to_right | top_to_bottom | clockwise

pub fn Orientation.after(self, turn: Turn) -> Orientation {
  match turn {
    :left_to_right => Orientation { ..self, flips_x: not @flips_x }
    :top_to_bottom => Orientation { ..self, flips_y: not @flips_y }
    :clockwise => Orientation { swaps: not @swaps, flips_x: not @flips_y, flips_y: @flips_x }
  }
}

// Swapping across and down leaves both diagonals as they were, and each mirror exchanges them.
fn Orientation.slant(self, slant: Slant) -> Slant {
  if @flips_x == @flips_y { return slant }
  if slant is :rising { :falling } else { :rising }
}

// Orients the grid about its first corner, and then slides it.
pub data Motion { orientation: Orientation, across: Int, down: Int }

// Returns the motion that carries everything back.
pub fn Motion.inverse(self) -> Motion {
  Orientation { swaps, flips_x, flips_y } = @orientation
  (across, down) = (negated_if(not flips_x, @across), negated_if(not flips_y, @down))
  if not swaps { return Motion { ..self, across, down } }
  Motion {
    orientation: Orientation { swaps, flips_x: flips_y, flips_y: flips_x },
    across: down,
    down: across,
  }
}

pub proof fn inverse_carries_back(motion: Motion, place: Place) {
  claim if motion.place(place) is some(moved) { motion.inverse().place(moved) == place }
  claim if motion.inverse().place(place) is some(origin) { motion.place(origin) == place }
}

fn negated_if(is_negated: Bool, number: Int) -> Int {
  if is_negated { -number } else { number }
}

// Where a corner goes, which may be beyond any chart.
pub fn Motion.corner(self, corner: Point) -> (Int, Int) {
  (x, y) = if @orientation.swaps { (corner.y, corner.x) } else { (corner.x, corner.y) }
  (@across + negated_if(@orientation.flips_x, x), @down + negated_if(@orientation.flips_y, y))
}

fn point(at: (Int, Int)) -> Point? {
  Point { x: try Coordinate.of(at.0), y: try Coordinate.of(at.1) }
}

// It's none if the place goes beyond any chart.
pub fn Motion.place(self, place: Place) -> Place? {
  match place {
    :square(square) => {
      // A mirror puts the square on the other side of what was its top left corner.
      (x, y) = @corner(square)
      :square(try point((x - Int(@orientation.flips_x), y - Int(@orientation.flips_y))))
    }
    :line(line) =>
      :line(segment_between(try point(@corner(line.from)), try point(@corner(line.to))))
  }
}

// Whether some of the stitch's thread runs between these corners, in either direction.
pub spec fn runs(stitch: Stitch, a: (Int, Int), b: (Int, Int)) -> Bool {
  match stitch.shape {
    :full(at) => crosses(at, a, b)
    :half(at, slant) => crosses(at, a, b) and (slant is :falling) == ((a.0 < b.0) == (a.1 < b.1))
    :back(line) =>
      (is_at(line.from, a) and is_at(line.to, b)) or (is_at(line.from, b) and is_at(line.to, a))
  }
}

spec fn is_at(corner: Point, at: (Int, Int)) -> Bool { corner.x == at.0 and corner.y == at.1 }

// Whether these are opposite corners of the square.
spec fn crosses(square: Point, a: (Int, Int), b: (Int, Int)) -> Bool {
  min(a.0, b.0) == square.x
    and max(a.0, b.0) == square.x + 1
    and min(a.1, b.1) == square.y
    and max(a.1, b.1) == square.y + 1
}

// It's none if the stitch goes beyond any chart.
pub fn Motion.stitch(self, stitch: Stitch) -> Stitch? {
  // It keeps its thread and its kind, and its thread runs between the corners that its ends go to.
  claim if result is some(moved) {
    moved.thread == stitch.thread and moved.kind() == stitch.kind()
  }

  claim every a: Point, b: Point {
    if result is some(moved) and runs(stitch, (a.x, a.y), (b.x, b.y)) {
      runs(moved, @corner(a), @corner(b))
    }
  }

  Stitch {
    ..stitch,
    shape: match (try @place(stitch.place()), stitch.shape) {
      (:line(line), _) => :back(line)
      (:square(square), :half(_, slant)) => :half(square, @orientation.slant(slant))
      (:square(square), _) => :full(square)
    },
  }
}

// A stitch that's carried is on a chart exactly when both of its ends are. This spells that out,
// since the code relies on `fits` too.
pub proof fn fits_by_its_ends(motion: Motion, stitch: Stitch, a: Point, b: Point, last: Point) {
  require runs(stitch, (a.x, a.y), (b.x, b.y))

  claim (motion.stitch(stitch) is some(moved) and moved.place().fits(last.x, last.y))
    == (is_within(motion.corner(a), last) and is_within(motion.corner(b), last))
}

spec fn is_within(corner: (Int, Int), last: Point) -> Bool {
  0 <= corner.0 <= last.x and 0 <= corner.1 <= last.y
}
