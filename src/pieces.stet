// Part of a chart that has been picked up, and what putting it down would do.
import ./areas { Area }
import ./chart { Chart, Edit, names }
import ./motions { Motion, Orientation, Turn }
import ./stitches { Place, Point, Segment, Stitch }
import ./symbols { Symbol }

pub table Purpose | title: Str {
  copying         | "Copy"
  moving          | "Move"
}

// A piece shares the chart that it came from and never changes it, so a large one is as quick to
// carry or turn as a small one. In its methods, `at` is the square under its top left.
pub type Piece {
  pub readonly purpose: Purpose,
  pub readonly source: Frozen<Chart>,
  pub readonly box: Area,
  // The threads of its stitches.
  pub readonly threads: Set<Symbol>,
  // Its backstitches as they lay in the box, for the screen to draw without searching the chart.
  outline: Frozen<List<(Segment, Symbol)>>,
  orientation: Orientation = Orientation {},
}

// Returns none if the box holds nothing.
pub fn pick_up(source: Frozen<Chart>, box: Area, purpose: Purpose) -> Piece? {
  claim (result is none) == every place, _ in source.by_place { not box.holds(place) }

  // It lies as it did in its box, from wherever its top left is.
  claim if result is some(piece) {
    identical(piece.source, source) and piece.box == box and every at: Point, corner: Point {
      (x, y) = piece.motion(at).corner(corner)
      x - at.x == corner.x - box.left and y - at.y == corner.y - box.top
    }
  }

  var threads = Set<Symbol>(), outline = List<(Segment, Symbol)>()
  for place, stitch in source.by_place {
    if not box.holds(place) { continue }
    threads.add(stitch.thread)
    if place is :line(line) { outline.push((line, stitch.thread)) }
  }

  if threads.is_empty() { return none }
  Piece { purpose, source, box, threads, outline: Frozen.of(outline) }
}

pub fn Piece.turned(self, turn: Turn) -> Piece {
  Piece { ..self, orientation: @orientation.after(turn) }
}

// The same mirror twice, or four turns, gives back the same piece.
pub proof fn turns_come_back(piece: Piece) {
  claim identical(piece.turned(:left_to_right).turned(:left_to_right), piece)
  claim identical(piece.turned(:top_to_bottom).turned(:top_to_bottom), piece)
  claim identical(
    piece.turned(:clockwise).turned(:clockwise).turned(:clockwise).turned(:clockwise),
    piece,
  )
}

// A mirror or a turn carries each corner of the grid as its name says, within the piece's area.
pub proof fn turns_carry_corners(piece: Piece, turn: Turn, at: Point, corner: Point) {
  claim {
    (area, (x, y)) = (piece.area(at), piece.motion(at).corner(corner))
    (new_x, new_y) = piece.turned(turn).motion(at).corner(corner)
    match turn {
      :left_to_right => new_x - area.left == area.right - x and new_y == y
      :top_to_bottom => new_x == x and new_y - area.top == area.bottom - y
      :clockwise => new_x - area.left == area.bottom - y and new_y - area.top == x - area.left
    }
  }
}

// The squares that it covers, which may hang over the chart's edge.
pub fn Piece.area(self, at: Point) -> Area {
  var width = @box.width(), height = @box.height()
  if @orientation.swaps { swap(edit width, edit height) }
  Area { left: at.x, top: at.y, right: at.x + width, bottom: at.y + height }
}

// Carries the box onto the piece's area.
fn Piece.motion(self, at: Point) -> Motion {
  area = @area(at)
  (x, y) = if @orientation.swaps { (@box.top, @box.left) } else { (@box.left, @box.top) }
  Motion {
    orientation: @orientation,
    across: if @orientation.flips_x { area.right + x } else { area.left - x },
    down: if @orientation.flips_y { area.bottom + y } else { area.top - y },
  }
}

// The piece's own stitch over this place of the chart.
fn Piece.stitch_over(self, at: Point, place: Place) -> Stitch? {
  motion = @motion(at)
  origin = try motion.inverse().place(place)
  if @box.holds(origin) { motion.stitch(try @source.at(origin)) } else { none }
}

pub fn Piece.takes_away(self, place: Place) -> Bool { @purpose is :moving and @box.holds(place) }

// What this place of the chart would hold once the piece was put down.
pub fn Piece.preview(self, at: Point, onto: Chart, place: Place) -> Stitch? {
  if not place.fits(onto.setup.width, onto.setup.height) { return none }
  @stitch_over(at, place) else if @takes_away(place) { none } else { onto.at(place) }
}

// She sees each of the piece's stitches once, where it has been carried to.
pub proof fn shows_each_stitch(piece: Piece, at: Point, onto: Chart, origin: Place) {
  claim if piece.box.holds(origin)
      and piece.source.at(origin) is some(stitch)
      and piece.motion(at).stitch(stitch) is some(landed)
      and landed.place().fits(onto.setup.width, onto.setup.height) {
    piece.preview(at, onto, landed.place()) == landed
  }

  motions.inverse_carries_back(piece.motion(at), origin)
}

// Wherever none of them comes, she sees the chart as it is, but for a move's originals.
pub proof fn shows_the_rest(piece: Piece, at: Point, onto: Chart, place: Place) {
  require every origin, _ in piece.source.by_place {
    not piece.box.holds(origin) or piece.motion(at).place(origin) != place
  }

  claim piece.preview(at, onto, place)
    == if piece.purpose is :moving and piece.box.holds(place) { none } else { onto.at(place) }

  motions.inverse_carries_back(piece.motion(at), place)
}

// Gives the ends and the thread of each of its backstitches, even those that are off the chart.
pub fn Piece.each_backstitch(self, at: Point, visit: fn((Int, Int), (Int, Int), Symbol)) {
  motion = @motion(at)
  for (line, thread) in @outline.value {
    visit(motion.corner(line.from), motion.corner(line.to), thread)
  }
}

// Returns the edits that put it down, or none if any of its stitches would be off the chart.
pub fn Piece.landing(self, at: Point, onto: Chart) -> List<Edit>? {
  claim (result is not none) == every place, stitch in @source.by_place {
    if @box.holds(place) {
      @motion(at).stitch(stitch) is some(landed)
        and landed.place().fits(onto.setup.width, onto.setup.height)
    }
  }

  claim if result is some(edits) {
    every each in edits { each.outcome() == @preview(at, onto, each.place()) }
  }

  claim if result is some(edits) {
    every place: Place {
      @preview(at, onto, place) == onto.at(place) or names(edits, place)
    }
  }

  motion = @motion(at)
  var edits = List<Edit>()
  for place, stitch in @source.by_place {
    invariant every done, _ in @source.by_place {
      if @box.holds(done) and not _rest.has(done) {
        motion.place(done) is some(to) and names(edits, to)
      }
    }

    if not @box.holds(place) { continue }
    landed = try motion.stitch(stitch)
    if not landed.place().fits(onto.setup.width, onto.setup.height) { return none }
    proof motions.inverse_carries_back(motion, place)
    edits.push(:put(landed))
  }

  // No place gets two edits, or `change_stitches` could leave out the second as needless.
  for place, _ in onto.by_place {
    invariant every done, _ in @source.by_place {
      if @box.holds(done) { motion.place(done) is some(to) and names(edits, to) }
    }

    invariant every done, _ in onto.by_place {
      if @takes_away(done) and not _rest.has(done) {
        names(edits, done) or @stitch_over(at, done) is not none
      }
    }

    if @takes_away(place) and @stitch_over(at, place) is none { edits.push(:erase(place)) }
  }

  prove every place: Place {
    if @stitch_over(at, place) is not none { names(edits, place) }
  } by {
    motions.inverse_carries_back(motion, place)
  }

  edits
}
