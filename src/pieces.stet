// Part of a chart that has been picked up, and what putting it down would do.
import ./areas { Area }
import ./chart { Chart, Edit }
import ./motions { Motion, Orientation, Turn }
import ./stitches { Place, Point, Segment, Stitch }
import ./symbols { Symbol }

pub table Purpose | title: Str {
  copying         | "Copy"
  moving          | "Move"
}

// A piece shares the chart that it came from and never changes it, so a large one is as quick to
// carry or turn as a small one. In its methods, `at` is the square under its top left.
pub type Piece {
  pub readonly purpose: Purpose,
  pub readonly source: Frozen<Chart>,
  pub readonly box: Area,
  // The threads of its stitches.
  pub readonly threads: Set<Symbol>,
  // Its backstitches as they lay in the box, for the screen to draw without searching the chart.
  outline: Frozen<List<(Segment, Symbol)>>,
  orientation: Orientation = Orientation {},
}

// Returns none if the box holds nothing.
pub fn pick_up(source: Frozen<Chart>, box: Area, purpose: Purpose) -> Piece? {
  claim (result is none) == every place, _ in source.by_place { not box.holds(place) }

  // It lies as it did in its box, from wherever its top left is.
  claim if result is some(piece) {
    identical(piece.source, source) and piece.box == box and every at: Point, corner: Point {
      (x, y) = piece.motion(at).corner(corner)
      x - at.x == corner.x - box.left and y - at.y == corner.y - box.top
    }
  }

  var threads = Set<Symbol>(), outline = List<(Segment, Symbol)>()
  for place, stitch in source.by_place {
    if not box.holds(place) { continue }
    threads.add(stitch.thread)
    if place is :line(line) { outline.push((line, stitch.thread)) }
  }

  if threads.is_empty() { return none }
  Piece { purpose, source, box, threads, outline: Frozen.of(outline) }
}

pub fn Piece.turned(self, turn: Turn) -> Piece {
  Piece { ..self, orientation: @orientation.after(turn) }
}

// The same mirror twice, or four turns, gives back the same piece.
pub proof fn turns_come_back(piece: Piece) {
  claim identical(piece.turned(:left_to_right).turned(:left_to_right), piece)
  claim identical(piece.turned(:top_to_bottom).turned(:top_to_bottom), piece)
  claim identical(
    piece.turned(:clockwise).turned(:clockwise).turned(:clockwise).turned(:clockwise),
    piece,
  )
}

// A mirror or a turn carries each corner of the grid as its name says, within the piece's area.
pub proof fn turns_carry_corners(piece: Piece, turn: Turn, at: Point, corner: Point) {
  claim {
    (area, (x, y)) = (piece.area(at), piece.motion(at).corner(corner))
    (new_x, new_y) = piece.turned(turn).motion(at).corner(corner)
    match turn {
      :left_to_right => new_x - area.left == area.right - x and new_y == y
      :top_to_bottom => new_x == x and new_y - area.top == area.bottom - y
      :clockwise => new_x - area.left == area.bottom - y and new_y - area.top == x - area.left
    }
  }
}

// The squares that it covers, which may hang over the chart's edge.
pub fn Piece.area(self, at: Point) -> Area {
  var width = @box.width(), height = @box.height()
  if @orientation.swaps { swap(edit width, edit height) }
  Area { left: at.x, top: at.y, right: at.x + width, bottom: at.y + height }
}

// Carries the box onto the piece's area.
fn Piece.motion(self, at: Point) -> Motion {
  area = @area(at)
  (x, y) = if @orientation.swaps { (@box.top, @box.left) } else { (@box.left, @box.top) }
  Motion {
    orientation: @orientation,
    across: if @orientation.flips_x { area.right + x } else { area.left - x },
    down: if @orientation.flips_y { area.bottom + y } else { area.top - y },
  }
}

// The piece's own stitch over this place of the chart.
fn Piece.stitch_over(self, at: Point, place: Place) -> Stitch? {
  motion = @motion(at)
  origin = try motion.inverse().place(place)
  if @box.holds(origin) { motion.stitch(try @source.at(origin)) } else { none }
}

pub fn Piece.takes_away(self, place: Place) -> Bool { @purpose is :moving and @box.holds(place) }

// What this place of the chart would hold once the piece was put down.
pub fn Piece.preview(self, at: Point, onto: Chart, place: Place) -> Stitch? {
  if not place.fits(onto.setup.width, onto.setup.height) { return none }
  @stitch_over(at, place) else if @takes_away(place) { none } else { onto.at(place) }
}

// Gives the ends and the thread of each of its backstitches, even those that are off the chart.
pub fn Piece.each_backstitch(self, at: Point, visit: fn((Int, Int), (Int, Int), Symbol)) {
  motion = @motion(at)
  for (line, thread) in @outline.value {
    visit(motion.corner(line.from), motion.corner(line.to), thread)
  }
}

// Returns the edits that put it down, or none if any of its stitches would be off the chart.
pub fn Piece.landing(self, at: Point, onto: Chart) -> List<Edit>? {
  motion = @motion(at)
  var edits = List<Edit>()
  for place, stitch in @source.by_place {
    if not @box.holds(place) { continue }
    landed = try motion.stitch(stitch)
    if not landed.place().fits(onto.setup.width, onto.setup.height) { return none }
    edits.push(:put(landed))

    // No place gets two edits, or `change_stitches` could leave out the second as needless.
    if @takes_away(place) and @stitch_over(at, place) is none { edits.push(:erase(place)) }
  }

  edits
}
