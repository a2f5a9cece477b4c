import extra/tui { Color }
import ./chart { Chart }
import ./pieces { Purpose }
import ./samples { Sketches, back, blue, chart_of, full, half, pink, red }
import ./stitches { Stitch }

// The cells of a board that has scrolled to the cursor.
data Shown { cells: List<List<(Char, Style)>>, lines: List<Text>, zoom: Zoom }

fn shown_at(whole: Chart, cursor: Point, zoom: Zoom, flagged: Set<Place> = Set()) -> Shown {
  var editor = Editor(whole)
  editor.jump_to(cursor)
  shown_for(editor, zoom, flagged)
}

// The board scrolls from where `first` is its top left square.
fn shown_for(
  editor: Editor,
  zoom: Zoom,
  flagged: Set<Place> = Set(),
  first: Point = Point { x: 0, y: 0 },
) -> Shown {
  var viewport = Viewport { zoom, shown: areas.between(first, first) }, frame = Frame.new((56, 26))
  draw(edit frame, editor, edit viewport, flagged)
  Shown {
    cells: frame.runs()
      .map(row => row.flat_map(run => run.text.char_list().map(char => (char, run.style)))),
    lines: frame.text().lines().map(line => Text(line)),
    zoom,
  }
}

// Finds a square's top left cell as she does, by counting from the rulers' 110 and 60.
fn Shown.cell_of(self, square: Point) -> (Int, Int) {
  column = @lines[0].bytes.find_bytes("110") else panic("column 110 isn't shown")
  row = @lines.find_where(line => line.starts_with(" 60")) else panic("row 60 isn't shown")
  (column + (square.x - 109) * @zoom.columns, row + (square.y - 59) * @zoom.rows)
}

// The two characters at the bottom right of a square, and the color behind them.
fn Shown.square(self, square: Point) -> (Text, Color) {
  (column, row) = @cell_of(square)
  cells = @cells[row + @zoom.rows - 1][column + @zoom.columns - 2..]
  ("{cells[0].0}{cells[1].0}", cells[0].1.background)
}

const past_the_sketches = Point { x: 110, y: 60 }

test "a scrolled board shows each square's symbol and slant" (sketches: Sketches, zoom: Zoom) {
  all = sketches.filter(each => each.kind is not :back).map(each => each.stitch_from(102, 52))
  board = shown_at(chart_of(200, 200, all), past_the_sketches, zoom)
  for y in 52..60 {
    for x in 102..110 {
      (text, color) = board.square(Point { x, y })
      Stitch { shape, thread } = all.last_where(
        each => each.place() == :square(Point { x, y })
      ) else {
        expect text == "· "
        continue
      }

      slant = if shape is :half(_, way) {
        if way is :rising { "/" } else { "\\" }
      } else {
        " "
      }

      expect text == "{['●', '+', '△'][thread]}{slant}"
      if shape is :full(_) { expect color == thread_colors[thread] }
    }
  }
}

const thread_colors: [Color; 3] = [:rgb(200, 30, 40), :rgb(230, 90, 110), :rgb(20, 60, 170)]

test "a scrolled board shows each diagonal in its direction and color" {
  lines: List<Stitch> = [back((103, 53), (104, 54), blue), back((106, 53), (105, 54), pink)]
  board = shown_at(chart_of(200, 200, lines), past_the_sketches, :close)
  (column, row) = board.cell_of(Point { x: 103, y: 53 })
  drawn = [row, row + 1].map(at => board.cells[at][column..column + 12])
  expect drawn.map(cells => cells.map(((char, _)) => "{char}").join(""))
    == ["⠑⢄        ⢀⠔", "  ⠑⢄  · ⢀⠔⠁ "]
  expect drawn[0][0].1.color == thread_colors[blue] and drawn[0][11].1.color == thread_colors[pink]
}

test "only the stitches that are flagged stand out" {
  (lone, other, line) = (full(103, 53, red), full(104, 53, red), back((106, 55), (107, 55), red))
  flagged = Set.of([lone.place(), line.place()])
  board = shown_at(chart_of(200, 200, [lone, other, line]), past_the_sketches, :normal, flagged)
  expect board.square(lone.place().start()) == ("● ", terminal_color(attention))
  expect board.square(other.place().start()) == ("● ", thread_colors[red])
  (column, row) = board.cell_of(line.place().start())
  expect board.cells[row][column].1.color == terminal_color(attention)
}

fn boxed(whole: Chart, from: (Int, Int), to: (Int, Int)) -> Editor {
  var editor = Editor(whole)
  editor.jump_to(Point { x: from.0, y: from.1 })
  editor.start_box()
  editor.jump_to(Point { x: to.0, y: to.1 })
  editor
}

// Checks that there's a frame around just these squares.
fn Shown.expect_frame(self, area: Area) {
  (left, top) = @cell_of(Point { x: area.left, y: area.top })
  (right, bottom) = @cell_of(Point { x: area.right, y: area.bottom })
  for row, cells in @cells {
    for column, cell in cells {
      is_between_sides = max(left, left_margin) <= column < right
      expect cell.1.underline == ([top, bottom].has(row + 1) and is_between_sides)
      is_side = [left, right].has(column + 1) and max(top, top_margin) <= row < bottom
      expect cell.0 != if is_side { ' ' } else { '▕' }
    }
  }
}

test "a box is framed and tinted, and hides nothing" (sketches: Sketches, zoom: Zoom) {
  whole = chart_of(200, 200, sketches.map(each => each.stitch_from(102, 52)))
  plain = shown_at(whole, past_the_sketches, zoom)
  marked = shown_for(boxed(whole, (106, 55), (110, 60)), zoom)
  marked.expect_frame(Area { left: 106, top: 55, right: 111, bottom: 61 })
  expect marked.lines.map(line => Text(line.replace("▕", " ").trim_end())) == plain.lines
  for x in 104..110 {
    bare = Point { x, y: 60 }
    expect (marked.square(bare).1 != plain.square(bare).1) == (x >= 106)
  }
}

test "a box that's larger than the screen has no edge where the screen cuts it off" (zoom: Zoom) {
  shown_for(boxed(chart_of(200, 200, []), (0, 0), (110, 60)), zoom)
    .expect_frame(Area { left: 0, top: 0, right: 111, bottom: 61 })
}

type Nudge = Int where 0 <= it <= 3

test "a floating piece is framed, and shows the chart as Space would leave it" (
  sketches: Sketches,
  purpose: Purpose,
  across: Nudge,
  down: Nudge,
  zoom: Zoom,
) {
  all = sketches.map(each => each.stitch_from(102, 52)) + [half(103, 53, blue)]
  var editor = boxed(chart_of(111, 61, all), (102, 52), (107, 56))
  expect editor.pick_up(purpose)
  editor.move(across, down)
  area = editor.selected_area() else panic("a piece has an area")
  floating = shown_for(editor, zoom, first: past_the_sketches)
  floating.expect_frame(area)

  // A box in the same place is marked in the same way.
  expect editor.put_down()
  reboxed = boxed(editor.chart(), (area.right - 1, area.bottom - 1), (area.left, area.top))
  landed = shown_for(reboxed, zoom, first: past_the_sketches)
  expect floating.lines == landed.lines
  expect floating.cells.map(row => row.map(cell => cell.1.background))
    == landed.cells.map(row => row.map(cell => cell.1.background))
}

test "a floating backstitch has its own color, over the one that it would replace" {
  lines: List<Stitch> = [back((107, 59), (108, 59), blue), back((108, 59), (109, 59), pink)]
  var editor = boxed(chart_of(200, 200, lines), (107, 58), (107, 58))
  expect editor.pick_up(:copying)
  editor.move(1, 0)
  board = shown_for(editor, each(Zoom.all))
  (column, row) = board.cell_of(Point { x: 108, y: 59 })
  expect board.cells[row][column].1.color == thread_colors[blue]
}

test "the board scrolls to show all of a piece that fits" {
  var editor = boxed(chart_of(200, 200, [full(0, 0, red)]), (0, 0), (11, 10))
  expect editor.pick_up(:copying)
  editor.move(102, 52)
  board = shown_for(editor, each(Zoom.all))
  board.expect_frame(Area { left: 102, top: 52, right: 114, bottom: 63 })
  expect board.lines.sum(line => line.count("▕")) == 2 * 11 * board.zoom.rows
}
