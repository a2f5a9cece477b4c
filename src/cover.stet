// The first printed page: a picture of the finished work, and a map of the chart's pages.
import ./chart { Chart }
import ./pages { Page }
import ./pdf { Lettering, Sheet, Spot }
import ./shades { black }
import ./sheets { headed, margin, text_width }
import ./shopping
import ./stitches { Point, Shape, Slant }

const picture_top = 84.0
const picture_height = 430.0
const map_height = 190.0
const largest_square = 12.0

// Below this size in points, crosses are too small to see, and are drawn as plain squares.
const smallest_cross = 3.0

// Where a drawing of the whole chart goes.
data Placement { origin: Spot, square: F64 }

fn Placement.corner(self, x: Int, y: Int) -> Spot {
  (@origin.0 + F64(x) * @square, @origin.1 + F64(y) * @square)
}

// Centers the chart across the sheet, as large as fits below `top`.
fn fitted(sheet: Sheet, whole: Chart, top: F64, height: F64) -> Placement {
  (columns, rows) = (F64(whole.setup.width), F64(whole.setup.height))
  square = min(min(text_width(sheet) / columns, height / rows), largest_square)
  Placement { origin: (margin + (text_width(sheet) - columns * square) / 2.0, top), square }
}

pub fn draw(whole: Chart, parts: [Page]) -> Sheet {
  of = whole.setup
  size = "{shopping.size_text(of, 0)} on {shopping.fabric_text(of.fabric)}"
  var sheet = headed(of, "{of.width} × {of.height} squares, {size}")
  picture = fitted(sheet, whole, picture_top, picture_height)
  draw_picture(edit sheet, whole, picture)
  if parts.size > 1 {
    top = picture.corner(0, of.height).1 + 44.0
    sheet.text((margin, top - 12.0), "How the charts fit together", Lettering { size: 10.0 })
    draw_map(edit sheet, parts, fitted(sheet, whole, top, map_height))
  }

  sheet
}

fn draw_picture(edit sheet: Sheet, whole: Chart, at: Placement) {
  of = whole.setup
  sheet.color(of.fabric.color)
  sheet.fill_box(at.origin, at.corner(of.width, of.height))

  // Backstitch is worked last, so it lies on top.
  in_order = whole.stitches().sorted_by(each => (each.shape is :back(_), each.thread))
  for group in in_order.chunks_by(each => each.thread) {
    sheet.color(of.palette.floss(group[0].thread).color)
    for stitch in group { draw_shape(edit sheet, at, stitch.shape) }
  }

  sheet.color(black)
  sheet.box(at.origin, at.corner(of.width, of.height), 0.3)
}

fn draw_shape(edit sheet: Sheet, at: Placement, shape: Shape) {
  match shape {
    :full(square) if at.square < smallest_cross => {
      sheet.fill_box(at.corner(square.x, square.y), at.corner(square.x + 1, square.y + 1))
    }
    :full(square) => for slant in Slant.all { draw_leg(edit sheet, at, square, slant) }
    :half(square, slant) => draw_leg(edit sheet, at, square, slant)
    :back(line) => sheet.line(
      at.corner(line.from.x, line.from.y),
      at.corner(line.to.x, line.to.y),
      at.square * 0.2,
    )
  }
}

fn draw_leg(edit sheet: Sheet, at: Placement, square: Point, slant: Slant) {
  (x, y) = at.corner(square.x, square.y)
  (near, far) = (at.square * 0.2, at.square * 0.8)
  (left, right) = if slant is :rising { (far, near) } else { (near, far) }
  sheet.line((x + near, y + left), (x + far, y + right), at.square * 0.4)
}

fn draw_map(edit sheet: Sheet, parts: [Page], at: Placement) {
  for number, page in parts {
    from = at.corner(page.own.left, page.own.top)
    to = at.corner(page.own.right, page.own.bottom)
    size = min(to.1 - from.1, 12.0) * 0.8
    sheet.box(from, to, 0.5)
    middle = ((from.0 + to.0) / 2.0, (from.1 + to.1) / 2.0 + size * 0.35)
    sheet.text(middle, "{number + 1}", Lettering {
      size,
      align: :center,
      room: (to.0 - from.0) * 0.9,
    })
  }
}
