// Chooses where a page's lines of backstitch are tagged with their symbols, which she needs if the
// page is printed without color. Positions here are in squares, from the chart's top left.
import ./areas { Area }
import ./stitches { Point, Segment }
import ./symbols { Symbol }

pub type Position = (F64, F64)

// A tag this far from a small symbol hides none of it.
const clearance = 0.5

// The small symbols on a page, which a tag could hide whole, by the square that each is in.
pub type Crowd { by_square: Map<(Int, Int), List<Position>> = Map() }

pub fn Crowd.new() -> Crowd { Crowd {} }

pub fn Crowd.add(edit self, at: Position) { @by_square.get_or_insert(square_of(at), []).push(at) }

// The distance to the nearest symbol, as far as `clearance`.
fn Crowd.room_at(self, at: Position) -> F64 {
  (column, row) = square_of(at)
  var room = clearance
  for y in row - 1..=row + 1 {
    for x in column - 1..=column + 1 {
      for other in @by_square.get((x, y)) else continue {
        room = min(room, (other.0 - at.0).hypot(other.1 - at.1))
      }
    }
  }

  room
}

fn square_of(at: Position) -> (Int, Int) {
  (at.0.to_int() else panic("it's on the chart"), at.1.to_int() else panic("it's on the chart"))
}

// Returns a tag for each connected line, at the first spot of its first stitch that has the most
// room. `lines` are in reading order.
pub fn place(
  lines: [(Segment, Symbol)],
  area: Area,
  take crowd: Crowd,
) -> List<(Position, Symbol)> {
  var placed = List<(Position, Symbol)>(), reached = Set<(Point, Symbol)>()
  for (line, thread) in lines {
    choices = spots(line, area)
    if choices.is_empty() { continue }
    is_joined = reached.has((line.from, thread)) or reached.has((line.to, thread))

    // Lines that meet only beyond the page's edge don't look connected.
    for end in [line.from, line.to] {
      if area.left <= end.x <= area.right and area.top <= end.y <= area.bottom {
        reached.add((end, thread))
      }
    }

    if is_joined { continue }
    best = choices.max_by(spot => crowd.room_at(spot)) else panic("there's a choice")
    crowd.add(best)
    placed.push((best, thread))
  }

  placed
}

// The spots on the line that are on the page. They're a quarter of the way into a square from
// either side, which keeps them off the corners, where lines meet, and off a full stitch's symbol.
fn spots(line: Segment, area: Area) -> List<Position> {
  (across, down) = (line.to.x - line.from.x, line.to.y - line.from.y)
  steps = 4 * max(across.abs(), down)
  var found = List<Position>()
  for step in 1..steps by 2 {
    (x, y) = (line.from.x * steps + across * step, line.from.y * steps + down * step)
    if area.left * steps <= x <= area.right * steps
        and area.top * steps <= y <= area.bottom * steps {
      found.push((F64(x) / F64(steps), F64(y) / F64(steps)))
    }
  }

  found
}
