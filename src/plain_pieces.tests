// Compares boxes and pieces with a slow, plain model, which moves every stitch at every key.
import ./samples { Sketches, chart_of }
import ./stitches { Stitch }
import ./typing { Sitting, delete, down, escape, far_down, far_right, left, right, up }

const width = 11
const height = 9

type Corner = (Int, Int)

// Any stitch is a line of thread between two corners. For a full stitch, either diagonal will do.
data Strand { a: Corner, b: Corner, like: Stitch }

fn strand(like: Stitch) -> Strand {
  (a, b): (Corner, Corner) = match like.shape {
    :full(at) | :half(at, :falling) => ((at.x, at.y), (at.x + 1, at.y + 1))
    :half(at, :rising) => ((at.x, at.y + 1), (at.x + 1, at.y))
    :back(line) => ((line.from.x, line.from.y), (line.to.x, line.to.y))
  }

  Strand { a, b, like }
}

fn Strand.stitch(self) -> Stitch {
  (x, y, thread) = (min(@a.0, @b.0), min(@a.1, @b.1), @like.thread)
  match @like.kind() {
    :full => samples.full(x, y, thread)
    :half if (@a.0 < @b.0) == (@a.1 < @b.1) => samples.falling(x, y, thread)
    :half => samples.half(x, y, thread)
    :back => samples.back(@a, @b, thread)
  }
}

fn Strand.is_within(self, first: Corner, last: Corner) -> Bool {
  [@a, @b].all(end => first.0 <= end.0 <= last.0 and first.1 <= end.1 <= last.1)
}

fn carried(all: [Strand], to: fn(Int, Int) -> Corner) -> List<Strand> {
  all.map(one => Strand { ..one, a: to(one.a.0, one.a.1), b: to(one.b.0, one.b.1) })
}

table Gesture | keys: Text {
  go_left     | "{left}"
  go_right    | "{right}"
  go_up       | "{up}"
  go_down     | "{down}"
  leap        | "{far_right}{far_down}"
  mirror      | "h"
  flip        | "v"
  turn        | "o"
  center      | "="
  put_down    | " "
}

// The `floating` strands are measured from the piece's top left.
data Model {
  all: List<Stitch>,
  floating: List<Strand>,
  originals: List<Stitch>,
  at: Corner,
  size: Corner,
}

// Returns true if the piece landed.
fn Model.follow(edit self, gesture: Gesture) -> Bool {
  ((column, row), (wide, tall)) = (@at, @size)
  match gesture {
    :go_left => @at = (max(column - 1, 0), row)
    :go_right => @at = (min(column + 1, width - 1), row)
    :go_up => @at = (column, max(row - 1, 0))
    :go_down => @at = (column, min(row + 1, height - 1))
    :leap => @at = (width - 1, height - 1)
    :mirror => @floating = carried(@floating, (x, y) => (wide - x, y))
    :flip => @floating = carried(@floating, (x, y) => (x, tall - y))
    :turn => (@floating, @size) = (carried(@floating, (x, y) => (tall - y, x)), (tall, wide))
    :center => @at = (max((width - wide) / 2, 0), max((height - tall) / 2, 0))
    :put_down => {
      landed = carried(@floating, (x, y) => (x + column, y + row))
      if not landed.all(one => one.is_within((0, 0), (width, height))) { return false }
      kept = @all.filter(stitch => not @originals.has(stitch))
      @all = chart_of(width, height, kept + landed.map(one => one.stitch())).stitches()
      return true
    }
  }

  false
}

// Makes the gestures and then presses Space, both in the model and at the keyboard.
fn Model.compare(edit self, edit sitting: Sitting, gestures: List<Gesture>) {
  for gesture in gestures + [:put_down] {
    (has_landed, screen) = (@follow(gesture), sitting.press(gesture.keys))
    expect sitting.has_just(@all)
    expect screen.contains("off the chart") == (gesture is :put_down and not has_landed)
    if has_landed and not @originals.is_empty() { return }
    expect screen.contains(", {@size.0} by {@size.1}")
  }
}

// What she might do between dropping a copy and bringing it back.
table Detour | keys: Text {
  step       | "{right}{down}"
  fill       | "2xf"
  wipe       | "V{delete}"
  move_all   | "Vmh {escape}"
  outline    | "b {far_right}{far_down} "
  undo       | "u"
}

type Detours = List<Detour> where it.size <= 3
type Small = Int where 0 <= it < 8
type Gestures = List<Gesture> where it.size <= 10

test "boxes and pieces do what the plain model does" (
  sketches: Sketches,
  from: (Small, Small),
  to: (Small, Small),
  gestures: Gestures,
  meanwhile: Detours,
  later: Gestures,
) {
  key = each("y", "m", delete)

  // The half stitch gives every box something to hold.
  drawn = sketches.map(sketch => sketch.stitch()) + [samples.half(from.0, from.1, samples.blue)]
  var sitting = Sitting(chart_of(width, height, drawn), (60, 8))
  all = sitting.chart().stitches()
  _ = sitting.press("{right.repeat(from.0)}{down.repeat(from.1)}v")
  _ = sitting.press((if to.0 < from.0 { left } else { right }).repeat((to.0 - from.0).abs()))
  _ = sitting.press((if to.1 < from.1 { up } else { down }).repeat((to.1 - from.1).abs()) + key)

  first: Corner = (min(from.0, to.0), min(from.1, to.1))
  last: Corner = (max(from.0, to.0) + 1, max(from.1, to.1) + 1)
  held = all.filter(stitch => strand(stitch).is_within(first, last))
  if key == delete {
    expect sitting.has_just(all.filter(stitch => not held.has(stitch)))
    return
  }

  var model = Model {
    all,
    floating: carried(held.map(strand), (x, y) => (x - first.0, y - first.1)),
    originals: if key == "m" { held } else { [] },
    at: first,
    size: (last.0 - first.0, last.1 - first.1),
  }

  model.compare(edit sitting, gestures)
  if key == "m" { return }

  // The model's strands go on floating, whatever she does to the chart before Y.
  _ = sitting.press(escape)
  _ = sitting.press(meanwhile.map(detour => detour.keys).join(""))
  cursor = sitting.state.editor.cursor
  (model.all, model.at) =
    (sitting.chart().stitches(), (min(cursor.x, width - 1), min(cursor.y, height - 1)))
  _ = sitting.press("Y")
  model.compare(edit sitting, later)
}
