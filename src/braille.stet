// Draws lines at any angle on a terminal, with braille characters, which have 2 by 4 dots each.

// The bit for each dot of a character, by its row and then its column.
const dot_bits: [[u8; 2]; 4] = [[0x01, 0x08], [0x02, 0x10], [0x04, 0x20], [0x40, 0x80]]

pub data Cell<Ink> { dots: u8, ink: Ink }

pub fn Cell.char<Ink>(self) -> Char {
  Char.of(0x2800 + u32(@dots)) else panic("every set of dots has a character")
}

// The cells that have any dots, by column and row. A cell has the ink of its last line.
pub type Drawing<Ink> { pub readonly cells: Map<(Int, Int), Cell<Ink>>, columns: Int, rows: Int }

pub fn Drawing.new<Ink>(columns: Int, rows: Int) -> Drawing<Ink> {
  Drawing { cells: Map(), columns, rows }
}

// Draws a line between the top left dots of two cells. Dots outside the drawing are left out.
pub fn Drawing.line<Ink: Plain>(edit self, from: (Int, Int), to: (Int, Int), ink: Ink) {
  if max(from.0, to.0) < 0 or min(from.0, to.0) >= @columns { return }
  if max(from.1, to.1) < 0 or min(from.1, to.1) >= @rows { return }

  (across, down) = ((to.0 - from.0) * 2, (to.1 - from.1) * 4)
  steps = max(max(across.abs(), down.abs()), 1)
  for step in 0..=steps {
    x = from.0 * 2 + (2 * across * step + steps).floor_div(2 * steps)
    y = from.1 * 4 + (2 * down * step + steps).floor_div(2 * steps)
    if not (0 <= x < @columns * 2 and 0 <= y < @rows * 4) { continue }
    edit cell = @cells.get_or_insert((x / 2, y / 4), Cell { dots: 0, ink })
    cell = Cell { dots: cell.dots | dot_bits[y % 4][x % 2], ink }
  }
}

test "a diagonal is cut off at the drawing's edge" {
  var drawing = Drawing.new<u8>(2, 1)
  drawing.line((-2, -1), (4, 2), 0)
  expect drawing.cells.map((_, cell) => cell.char()) == ['⠑', '⢄']
}
