// Draws the chart's grid on the terminal.
import extra/tui { Color, Frame, Style }
import ./braille { Drawing }
import ./chart { Chart }
import ./editor { Editor }
import ./shades { Rgb, hex }
import ./stitches { Place, Point }
import ./symbols

// How many columns and rows of the terminal a square takes.
pub table Zoom | columns: Int | rows: Int {
  normal       | 2            | 1
  close        | 4            | 2
}

// `left` and `top` are the first column and row of squares that are shown.
pub data Viewport { zoom: Zoom = :normal, left: Int = 0, top: Int = 0 }

// The room for the rulers.
const left_margin = 4
const top_margin = 1

const attention = hex(0xff00c8)
const highlight = Style { color: :rgb(0, 0, 0), background: :rgb(255, 214, 0), bold: true }

pub fn terminal_color(color: Rgb) -> Color { :rgb(color.red, color.green, color.blue) }

// The style for writing on this color.
pub fn on(paper: Rgb) -> Style {
  Style { color: terminal_color(paper.ink()), background: terminal_color(paper) }
}

// Draws the part of the chart around the cursor, scrolling as little as it can. The stitches at
// the `flagged` places stand out.
pub fn draw(edit frame: Frame, editor: Editor, edit viewport: Viewport, flagged: Set<Place>) {
  // One column and one row are kept for the corners along the right and the bottom.
  across = max((frame.columns - left_margin - 1) / viewport.zoom.columns, 1)
  down = max((frame.rows - top_margin - 1) / viewport.zoom.rows, 1)
  viewport.left = scrolled(viewport.left, across, editor.cursor.x, editor.setup().width)
  viewport.top = scrolled(viewport.top, down, editor.cursor.y, editor.setup().height)
  right = min(viewport.left + across, editor.setup().width)
  bottom = min(viewport.top + down, editor.setup().height)

  draw_rulers(edit frame, viewport, right, bottom)
  draw_selvage(edit frame, editor.chart(), viewport, Point { x: right, y: bottom })
  for y in viewport.top..bottom {
    for x in viewport.left..right {
      square = Point { x, y }
      draw_square(edit frame, editor.chart(), viewport, square, flagged.has(:square(square)))
    }
  }

  draw_outline(edit frame, editor, viewport, Point { x: right, y: bottom }, flagged)
  draw_cursor(edit frame, editor, viewport)
}

// Returns the first of `shown` squares along a side, so that the cursor isn't at the very edge.
fn scrolled(first: Int, shown: Int, cursor: Int, side: Int) -> Int {
  margin = min(2, (shown - 1) / 2)
  first.clamp(cursor + margin + 1 - shown, cursor - margin).clamp(0, max(side - shown, 0))
}

// Returns the column and row of the terminal cell whose top left is this corner.
fn Viewport.cell(self, x: Int, y: Int) -> (Int, Int) {
  (left_margin + (x - @left) * @zoom.columns, top_margin + (y - @top) * @zoom.rows)
}

// Like `cell`, but counted from the first corner that's shown.
fn Viewport.offset(self, corner: Point) -> (Int, Int) {
  ((corner.x - @left) * @zoom.columns, (corner.y - @top) * @zoom.rows)
}

// The reverse of `offset`.
fn Viewport.square_at(self, column: Int, row: Int) -> Point {
  Point { x: @left + column / @zoom.columns, y: @top + row / @zoom.rows }
}

fn draw_rulers(edit frame: Frame, viewport: Viewport, right: Int, bottom: Int) {
  muted = Style { dim: true }
  for x in viewport.left..right {
    if (x + 1) % 5 == 0 { frame.put(viewport.cell(x, 0).0, 0, "{x + 1}", muted) }
  }

  for y in viewport.top..bottom {
    if (y + 1) % 5 == 0 {
      frame.put(0, viewport.cell(0, y).1, "{y + 1}".pad_start(3), muted)
    }
  }
}

// Fills the column and the row that hold the last corners, for backstitch there to be drawn on.
fn draw_selvage(edit frame: Frame, shown: Chart, viewport: Viewport, last: Point) {
  (columns, rows) = viewport.offset(last)
  cells = List.filled_by(rows, row => (columns, row))
    + List.filled_by(columns + 1, column => (column, rows))
  for (column, row) in cells {
    paper = square_color(shown, viewport.square_at(column, row))
    frame.put(left_margin + column, top_margin + row, " ", on(paper))
  }
}

// Blocks of ten by ten bare squares are shaded in turn, to count by.
fn square_color(shown: Chart, square: Point) -> Rgb {
  cloth = shown.setup.fabric.color
  stitch = shown.at(:square(square))
    else return cloth.toward(cloth.ink(), (square.x / 10 + square.y / 10) % 2 * 7)

  color = shown.setup.palette.floss(stitch.thread).color
  if stitch.shape is :full(_) { color } else { color.toward(cloth, 50) }
}

// Returns the two characters that stand for a square.
fn square_text(shown: Chart, square: Point) -> Text {
  stitch = shown.at(:square(square)) else return "· "
  slant = match stitch.shape {
    :half(_, :rising) => "/"
    :half(_, :falling) => "\\"
    :full(_) | :back(_) => " "
  }

  "{symbols.glyph(stitch.thread)}{slant}"
}

// Where a square's two characters go: as far as they can be from its top and left edges.
fn Viewport.text_cell(self, square: Point) -> (Int, Int) {
  (column, row) = @cell(square.x, square.y)
  (column + @zoom.columns - 2, row + @zoom.rows - 1)
}

fn draw_square(
  edit frame: Frame,
  shown: Chart,
  viewport: Viewport,
  square: Point,
  is_flagged: Bool,
) {
  paper = if is_flagged { attention } else { square_color(shown, square) }
  var style = Style { ..on(paper), underline: is_flagged }
  if shown.at(:square(square)) is none {
    style.color = terminal_color(paper.toward(paper.ink(), 35))
  }

  (left, top) = viewport.cell(square.x, square.y)
  for row in 0..viewport.zoom.rows {
    frame.put(left, top + row, " ".repeat(viewport.zoom.columns), style)
  }

  (column, row) = viewport.text_cell(square)
  frame.put(column, row, square_text(shown, square), style)
}

// Draws the backstitches as far as the corner `last`, and the line that's being drawn.
fn draw_outline(
  edit frame: Frame,
  editor: Editor,
  viewport: Viewport,
  last: Point,
  flagged: Set<Place>,
) {
  shown = editor.chart()
  (columns, rows) = viewport.offset(last)
  var drawing = Drawing.new<Rgb>(columns + 1, rows + 1)
  for place, stitch in shown.by_place {
    :back(line) = stitch.shape else continue
    color = if flagged.has(place) {
      attention
    } else {
      shown.setup.palette.floss(stitch.thread).color
    }

    drawing.line(viewport.offset(line.from), viewport.offset(line.to), color)
  }

  if editor.anchor is some(anchor) {
    drawing.line(viewport.offset(anchor), viewport.offset(editor.cursor), attention)
  }

  for (column, row), cell in drawing.cells {
    square = viewport.square_at(column, row)

    // Up close, a line has room to break for a stitch's symbol.
    position = (left_margin + column, top_margin + row)
    is_on_symbol = position == viewport.text_cell(square) and shown.at(:square(square)) is not none
    if viewport.zoom is :close and is_on_symbol { continue }

    paper = square_color(shown, square)
    ink = if cell.ink == paper { paper.ink() } else { cell.ink }
    style = Style { color: terminal_color(ink), background: terminal_color(paper), bold: true }
    frame.put(position.0, position.1, "{cell.char()}", style)
  }
}

fn draw_cursor(edit frame: Frame, editor: Editor, viewport: Viewport) {
  if editor.is_on_corners() {
    corner = viewport.cell(editor.cursor.x, editor.cursor.y)
    frame.put(corner.0, corner.1, "◤", highlight)
    frame.cursor = corner
    return
  }

  (column, row) = viewport.text_cell(editor.cursor)
  frame.put(column, row, square_text(editor.chart(), editor.cursor), highlight)
  frame.cursor = (column, row)
}
