// Draws one page of the symbol chart.
import ./areas { Area }
import ./chart { Chart }
import ./pages { Page }
import ./pdf { Lettering, Sheet, Spot }
import ./setup { Setup }
import ./shades { Rgb, black, hex, white }
import ./stitches { Point, Segment, Slant }
import ./symbols { Symbol }
import ./tags { Crowd, Position }

// The room around the grid, for the heading, the rulers and the footer.
const left = 52.0
const top = 92.0
const right_margin = 36.0
const bottom_margin = 62.0

const largest_square = 18.0

const overlap_shade = hex(0xdcdcdc)
const thin_line = hex(0x9a9a9a)

// Where the squares of a page go on its sheet.
data Grid { area: Area, square: F64 }

fn Grid.corner(self, x: Int, y: Int) -> Spot {
  (left + F64(x - @area.left) * @square, top + F64(y - @area.top) * @square)
}

fn Grid.new(area: Area, of: Setup) -> Grid {
  proved require pages.is_page_sized(area, of)
  claim result.area == area

  // Every corner of the grid is on the paper, half an inch from its sides, and clear of the heading
  // and the footer.
  claim every x in area.left..=area.right {
    36.0 <= result.corner(x, area.top).0 <= F64(of.printing.paper.width) - 35.99
  }

  claim every y in area.top..=area.bottom {
    90.0 <= result.corner(area.left, y).1 <= F64(of.printing.paper.height) - 60.0
  }

  // A square is at least an eighth of an inch wide.
  claim result.square >= 9.0

  Grid { area, square: square_size(of) }
}

// Squares are the same size on every page, so that the pages can be taped together.
fn square_size(of: Setup) -> F64 {
  (paper, scale, overlap) = (of.printing.paper, of.printing.scale, of.printing.overlap)
  wide = (F64(paper.width) - left - right_margin) / F64(min(of.width, scale.columns + overlap))
  tall = (F64(paper.height) - top - bottom_margin) / F64(min(of.height, scale.rows + overlap))
  min(min(wide, tall), largest_square)
}

// `outline` has the backstitches to draw, in reading order. They may be on any page.
pub fn draw(edit sheet: Sheet, whole: Chart, page: Page, outline: [(Segment, Symbol)]) {
  proved require pages.is_page_sized(page.shown, whole.setup)

  grid = Grid(page.shown, whole.setup)
  (shown, own) = (page.shown, page.own)
  sheet.color(overlap_shade)
  sheet.fill_box(grid.corner(shown.left, shown.top), grid.corner(shown.right, shown.bottom))
  sheet.color(white)
  sheet.fill_box(grid.corner(own.left, own.top), grid.corner(own.right, own.bottom))

  draw_lines(edit sheet, grid, 1, thin_line, 0.3)
  draw_lines(edit sheet, grid, 10, black, 0.8)
  sheet.box(grid.corner(shown.left, shown.top), grid.corner(shown.right, shown.bottom), 0.8)
  draw_rulers(edit sheet, grid, whole.setup)
  var crowd = Crowd()
  for y in shown.top..shown.bottom {
    for x in shown.left..shown.right {
      stitch = whole.at(:square(Point { x, y })) else continue
      slant: Slant? = if stitch.shape is :half(_, way) { way } else { none }
      draw_square(edit sheet, grid.corner(x, y), grid.square, stitch.thread, slant)
      if slant.map(way => beside_slant(way)) is some((across, down)) {
        crowd.add((F64(x) + across, F64(y) + down))
      }
    }
  }

  draw_outline(edit sheet, grid, whole.setup, outline, crowd)
}

// Whether a backstitch or its tag could be drawn over a full or half stitch in this area. Both stay
// within the squares that touch the box around the backstitch.
pub fn may_cover(whole: Chart, area: Area, outline: [(Segment, Symbol)]) -> Bool {
  for (line, _) in outline {
    (first, last) = (min(line.from.x, line.to.x), max(line.from.x, line.to.x))
    for y in max(line.from.y - 1, area.top)..min(line.to.y + 1, area.bottom) {
      for x in max(first - 1, area.left)..min(last + 1, area.right) {
        if whole.at(:square(Point { x, y })) is not none { return true }
      }
    }
  }

  false
}

// Draws the lines of the grid whose numbers are multiples of `step`.
fn draw_lines(edit sheet: Sheet, grid: Grid, step: Int, color: Rgb, thickness: F64) {
  area = grid.area
  sheet.color(color)
  for x in area.left..=area.right {
    if x % step == 0 {
      sheet.line(grid.corner(x, area.top), grid.corner(x, area.bottom), thickness)
    }
  }

  for y in area.top..=area.bottom {
    if y % step == 0 {
      sheet.line(grid.corner(area.left, y), grid.corner(area.right, y), thickness)
    }
  }
}

// Numbers every tenth line, and points to the middle of the chart, where stitching begins.
fn draw_rulers(edit sheet: Sheet, grid: Grid, of: Setup) {
  area = grid.area
  for x in max(area.left, 1)..=area.right {
    if x % 10 == 0 {
      sheet.text((grid.corner(x, 0).0, top - 11.0), "{x}", Lettering { size: 7.0, align: :center })
    }
  }

  for y in max(area.top, 1)..=area.bottom {
    if y % 10 == 0 {
      sheet.text((left - 11.0, grid.corner(0, y).1 + 2.5), "{y}", Lettering {
        size: 7.0,
        align: :right,
      })
    }
  }

  (origin, end) = (grid.corner(0, 0), grid.corner(of.width, of.height))
  (x, y) = ((origin.0 + end.0) / 2.0, (origin.1 + end.1) / 2.0)
  if 2 * area.left <= of.width <= 2 * area.right {
    for side in [-3.0, 3.0] { sheet.line((x + side, top - 8.0), (x, top - 3.0), 1.2) }
  }

  if 2 * area.top <= of.height <= 2 * area.bottom {
    for side in [-3.0, 3.0] { sheet.line((left - 8.0, y + side), (left - 3.0, y), 1.2) }
  }
}

// Draws a full stitch as its symbol, and a half stitch as its slant with a small symbol above it.
pub fn draw_square(edit sheet: Sheet, corner: Spot, size: F64, thread: Symbol, slant: Slant?) {
  (x, y) = corner
  way = slant else return sheet.stamp(thread, (x + size * 0.5, y + size * 0.5), size)
  (low, high) = if way is :rising { (0.25, 0.87) } else { (0.75, 0.13) }
  (across, down) = beside_slant(way)
  sheet.line((x + size * low, y + size * 0.87), (x + size * high, y + size * 0.25), size * 0.06)
  sheet.stamp(thread, (x + size * across, y + size * down), size * 0.6)
}

// Where in its square a half stitch's symbol goes.
fn beside_slant(way: Slant) -> Position {
  (if way is :rising { 0.33 } else { 0.67 }, 0.33)
}

fn draw_outline(
  edit sheet: Sheet,
  grid: Grid,
  of: Setup,
  outline: [(Segment, Symbol)],
  take crowd: Crowd,
) {
  area = grid.area
  lines = outline.filter(((line, _)) => {
    max(line.from.x, line.to.x) >= area.left
      and min(line.from.x, line.to.x) <= area.right
      and line.to.y >= area.top
      and line.from.y <= area.bottom
  })

  tagged = tags.place(lines, area, crowd)

  // A line that leaves the page shows a little way past its edge.
  (from, to) = (grid.corner(area.left, area.top), grid.corner(area.right, area.bottom))
  sheet.clipped((from.0 - 4.0, from.1 - 4.0), (to.0 + 4.0, to.1 + 4.0), (edit inside) => {
    for (line, thread) in lines {
      ends = (grid.corner(line.from.x, line.from.y), grid.corner(line.to.x, line.to.y))
      draw_backstitch(edit inside, ends.0, ends.1, grid.square, of.palette.floss(thread).color)
    }

    origin = grid.corner(0, 0)
    for ((x, y), thread) in tagged {
      center = (origin.0 + x * grid.square, origin.1 + y * grid.square)
      draw_tag(edit inside, center, grid.square, thread)
    }
  })
}

// The line has a black edge, so that a pale thread shows too.
pub fn draw_backstitch(edit sheet: Sheet, from: Spot, to: Spot, square: F64, color: Rgb) {
  sheet.color(black)
  sheet.line(from, to, square * 0.22)
  sheet.color(color)
  sheet.line(from, to, square * 0.14)
}

pub fn draw_tag(edit sheet: Sheet, center: Spot, square: F64, thread: Symbol) {
  // A line with round ends and no length is a disc.
  for (color, diameter) in [(black, 0.62), (white, 0.55)] {
    sheet.color(color)
    sheet.line(center, center, square * diameter)
  }

  sheet.color(black)
  sheet.stamp(thread, center, square * 0.5)
}
