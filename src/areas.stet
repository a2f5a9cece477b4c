// Rectangles of squares, and the stitches that they hold.
import ./chart { Chart }
import ./stitches { Place, Point }

// The squares from `left` and `top` up to, but not including, `right` and `bottom`.
pub data Area { left: Int, top: Int, right: Int, bottom: Int }

pub fn Area.has(self, square: Point) -> Bool {
  @left <= square.x < @right and @top <= square.y < @bottom
}

pub fn Area.width(self) -> Int { @right - @left }

pub fn Area.height(self) -> Int { @bottom - @top }

// An area holds its squares, and each line that has both ends inside it or on its edge.
pub fn Area.holds(self, place: Place) -> Bool {
  match place {
    :square(square) => @has(square)
    :line(line) => @has_corner(line.from) and @has_corner(line.to)
  }
}

fn Area.has_corner(self, corner: Point) -> Bool {
  @left <= corner.x <= @right and @top <= corner.y <= @bottom
}

// Returns the area that has these squares at opposite corners.
pub fn between(a: Point, b: Point) -> Area {
  Area {
    left: min(a.x, b.x),
    top: min(a.y, b.y),
    right: max(a.x, b.x) + 1,
    bottom: max(a.y, b.y) + 1,
  }
}

// Returns the smallest area that holds every stitch, or none if there aren't any.
pub fn around(whole: Chart) -> Area? {
  if whole.by_place.is_empty() { return none }

  // A line along the chart's right or bottom edge takes the last column or row.
  var left: Int = whole.setup.width - 1, top: Int = whole.setup.height - 1, right = 0, bottom = 0
  for place, _ in whole.by_place {
    (start, end) = (place.start(), place.end())
    (left, top) = (min(left, min(start.x, end.x)), min(top, start.y))
    (right, bottom) = (max(right, max(start.x, end.x)), max(bottom, end.y))
  }

  // Any other line along the grid takes the squares to its right, or below it.
  Area { left, top, right: max(right, left + 1), bottom: max(bottom, top + 1) }
}
