// Draws the chart's grid on the terminal.
import extra/tui { Frame, Style }
import ./areas { Area }
import ./braille { Drawing }
import ./editor { Editor }
import ./shades { Rgb, hex }
import ./stitches { Place, Point }
import ./styles { terminal_color }
import ./symbols { Symbol }

// How many columns and rows of the terminal a square takes.
pub table Zoom | columns: Int | rows: Int {
  normal       | 2            | 1
  close        | 4            | 2
}

// `shown` has the squares that were last drawn on the screen.
pub data Viewport {
  zoom: Zoom = :normal,
  shown: Area = Area { left: 0, top: 0, right: 0, bottom: 0 },
}

// The room for the rulers.
const left_margin = 4
const top_margin = 1

const attention = hex(0xff00c8)
const selection_tint = hex(0x1e8cff)
const highlight = Style { color: :rgb(0, 0, 0), background: :rgb(255, 214, 0), bold: true }

// Draws the part of the chart around the cursor. The stitches at the `flagged` places stand out.
pub fn draw(edit frame: Frame, editor: Editor, edit viewport: Viewport, flagged: Set<Place>) {
  viewport.scroll(editor, frame.columns, frame.rows)
  draw_rulers(edit frame, viewport)
  draw_selvage(edit frame, editor, viewport)
  for y in viewport.shown.top..viewport.shown.bottom {
    for x in viewport.shown.left..viewport.shown.right {
      square = Point { x, y }
      draw_square(edit frame, editor, viewport, square, flagged.has(:square(square)))
    }
  }

  draw_lines(edit frame, editor, viewport, gather_lines(editor, viewport, flagged))
  draw_cursor(edit frame, editor, viewport)
  if editor.selected_area() is some(area) { draw_edges(edit frame, area, viewport) }
}

// Chooses the squares to show in so many columns and rows, scrolling as little as it can.
fn Viewport.scroll(edit self, editor: Editor, columns: Int, rows: Int) {
  // One column and one row are kept for the corners along the right and the bottom.
  across = max((columns - left_margin - 1) / @zoom.columns, 1)
  down = max((rows - top_margin - 1) / @zoom.rows, 1)
  (cursor, width, height) = (editor.cursor, editor.setup().width, editor.setup().height)
  wanted = editor.selected_area() else areas.between(cursor, cursor)
  left = scrolled(@shown.left, across, cursor.x, (wanted.left, wanted.right), width)
  top = scrolled(@shown.top, down, cursor.y, (wanted.top, wanted.bottom), height)
  @shown = Area { left, top, right: min(left + across, width), bottom: min(top + down, height) }
}

// Returns the first of `shown` squares along a side, so that they take in the `wanted` range,
// or else just the cursor, with a margin if there's room.
fn scrolled(first: Int, shown: Int, cursor: Int, wanted: (Int, Int), side: Int) -> Int {
  on_chart = (wanted.0, min(wanted.1, side))
  (start, end) = if on_chart.1 - on_chart.0 <= shown { on_chart } else { (cursor, cursor + 1) }
  margin = min(2, (shown - (end - start)) / 2)
  first.clamp(end + margin - shown, start - margin).clamp(0, max(side - shown, 0))
}

// Returns the column and row of the terminal cell whose top left is this corner.
fn Viewport.cell(self, x: Int, y: Int) -> (Int, Int) {
  (left_margin + (x - @shown.left) * @zoom.columns, top_margin + (y - @shown.top) * @zoom.rows)
}

// Like `cell`, but counted from the first corner that's shown.
fn Viewport.offset(self, x: Int, y: Int) -> (Int, Int) {
  ((x - @shown.left) * @zoom.columns, (y - @shown.top) * @zoom.rows)
}

// The reverse of `offset`.
fn Viewport.square_at(self, column: Int, row: Int) -> Point {
  Point { x: @shown.left + column / @zoom.columns, y: @shown.top + row / @zoom.rows }
}

// How many columns and rows the squares that are shown take.
fn Viewport.size(self) -> (Int, Int) { @offset(@shown.right, @shown.bottom) }

fn draw_rulers(edit frame: Frame, viewport: Viewport) {
  muted = Style { dim: true }
  for x in viewport.shown.left..viewport.shown.right {
    if (x + 1) % 5 == 0 { frame.put(viewport.cell(x, 0).0, 0, "{x + 1}", muted) }
  }

  for y in viewport.shown.top..viewport.shown.bottom {
    if (y + 1) % 5 == 0 {
      frame.put(0, viewport.cell(0, y).1, "{y + 1}".pad_start(3), muted)
    }
  }
}

// Fills the column and the row that hold the last corners, for backstitch there to be drawn on.
fn draw_selvage(edit frame: Frame, editor: Editor, viewport: Viewport) {
  (columns, rows) = viewport.size()
  cells = List.filled_by(rows, row => (columns, row))
    + List.filled_by(columns + 1, column => (column, rows))
  for (column, row) in cells {
    paper = square_color(editor, viewport.square_at(column, row))
    frame.put(left_margin + column, top_margin + row, " ", styles.on(paper))
  }
}

// Blocks of ten by ten bare squares are shaded in turn, to count by. A selection tints only the
// cloth, so that full stitches keep their colors.
fn square_color(editor: Editor, square: Point) -> Rgb {
  is_selected = editor.selected_area() is some(area) and area.has(square)
  cloth = editor.setup().fabric.color.toward(selection_tint, if is_selected { 30 } else { 0 })
  stitch = editor.shown_at(:square(square))
    else return cloth.toward(cloth.ink(), (square.x / 10 + square.y / 10) % 2 * 7)

  color = editor.setup().palette.floss(stitch.thread).color
  if stitch.shape is :full(_) { color } else { color.toward(cloth, 50) }
}

// Returns the two characters that stand for a square: its thread's symbol, and any slant.
fn square_symbol(editor: Editor, square: Point) -> Text {
  stitch = editor.shown_at(:square(square)) else return "· "
  slant = match stitch.shape {
    :half(_, :rising) => "/"
    :half(_, :falling) => "\\"
    :full(_) | :back(_) => " "
  }

  "{symbols.glyph(stitch.thread)}{slant}"
}

// Where a square's two characters go: as far as they can be from its top and left edges.
fn Viewport.text_cell(self, square: Point) -> (Int, Int) {
  (column, row) = @cell(square.x, square.y)
  (column + @zoom.columns - 2, row + @zoom.rows - 1)
}

fn draw_square(
  edit frame: Frame,
  editor: Editor,
  viewport: Viewport,
  square: Point,
  is_flagged: Bool,
) {
  paper = if is_flagged { attention } else { square_color(editor, square) }
  var style = Style { ..styles.on(paper), underline: is_flagged }
  if editor.shown_at(:square(square)) is none {
    style.color = terminal_color(paper.toward(paper.ink(), 35))
  }

  (left, top) = viewport.cell(square.x, square.y)
  for row in 0..viewport.zoom.rows {
    frame.put(left, top + row, " ".repeat(viewport.zoom.columns), style)
  }

  (column, row) = viewport.text_cell(square)
  frame.put(column, row, square_symbol(editor, square), style)
}

// A line has its thread's color, unless it has to stand out. Few lines are on the screen, so the
// color is looked up only as it's drawn.
type Ink = thread(Symbol) | standing_out

// Returns the dots of the chart's backstitch, with a floating piece's over them, and over those the
// line that she has begun.
fn gather_lines(editor: Editor, viewport: Viewport, flagged: Set<Place>) -> Drawing<Ink> {
  (columns, rows) = viewport.size()
  var drawing = Drawing.new<Ink>(columns + 1, rows + 1)
  for place, stitch in editor.chart().by_place {
    :back(line) = stitch.shape else continue
    if editor.piece() is some(piece) and piece.takes_away(place) { continue }
    drawing.line(
      viewport.offset(line.from.x, line.from.y),
      viewport.offset(line.to.x, line.to.y),
      if flagged.has(place) { :standing_out } else { :thread(stitch.thread) },
    )
  }

  if editor.piece() is some(piece) {
    piece.each_backstitch(editor.cursor, (from, to, thread) => {
      drawing.line(viewport.offset(from.0, from.1), viewport.offset(to.0, to.1), :thread(thread))
    })
  }

  if editor.anchor is some(anchor) {
    drawing.line(
      viewport.offset(anchor.x, anchor.y),
      viewport.offset(editor.cursor.x, editor.cursor.y),
      :standing_out,
    )
  }

  drawing
}

fn draw_lines(edit frame: Frame, editor: Editor, viewport: Viewport, drawing: Drawing<Ink>) {
  for (column, row), cell in drawing.cells {
    square = viewport.square_at(column, row)

    // Up close, a line has room to break for a stitch's symbol.
    position = (left_margin + column, top_margin + row)
    is_on_symbol =
      position == viewport.text_cell(square) and editor.shown_at(:square(square)) is not none
    if viewport.zoom is :close and is_on_symbol { continue }

    paper = square_color(editor, square)
    color = match cell.ink {
      :thread(symbol) => editor.setup().palette.floss(symbol).color
      :standing_out => attention
    }

    ink = if color == paper { paper.ink() } else { color }
    style = Style { color: terminal_color(ink), background: terminal_color(paper), bold: true }
    frame.put(position.0, position.1, "{cell.char()}", style)
  }
}

fn draw_cursor(edit frame: Frame, editor: Editor, viewport: Viewport) {
  if editor.is_on_corners() {
    corner = viewport.cell(editor.cursor.x, editor.cursor.y)
    frame.put(corner.0, corner.1, "◤", highlight)
    frame.cursor = corner
    return
  }

  (column, row) = viewport.text_cell(editor.cursor)
  frame.put(column, row, square_symbol(editor, editor.cursor), highlight)
  frame.cursor = (column, row)
}

// Frames the area, as far as it's shown. This hides nothing that's been drawn, since the top and
// the bottom are underlines, and the sides take only blank cells.
fn draw_edges(edit frame: Frame, area: Area, viewport: Viewport) {
  drawn = frame.runs()
    .map(row => row.flat_map(run => run.text.char_list().map(char => (char, run.style))))
  (left, top) = viewport.cell(area.left, area.top)
  (right, bottom) = viewport.cell(area.right, area.bottom)
  (columns, rows) = viewport.cell(viewport.shown.right, viewport.shown.bottom)
  (first_column, first_row) = (max(left, left_margin), max(top, top_margin))
  for row in first_row - 1..min(bottom, rows) {
    for column in first_column - 1..min(right, columns) {
      (char, style) = drawn.get(row)?.get(column) else (' ', Style {})
      is_side = char == ' ' and row >= first_row and (column == left - 1 or column == right - 1)
      underline = column >= first_column and (row == top - 1 or row == bottom - 1)
      frame.put(column, row, if is_side { "▕" } else { "{char}" }, Style { ..style, underline })
    }
  }
}
