// Reads a printout as she does: it counts the lines of the grid, and looks each symbol up in the
// key. It knows nothing about the chart that was printed, or the code that laid it out.
import ./areas { Area }
import ./chart { Chart }
import ./paper { Frame, Leaf, Spot, Stamp, Stroke, distance }
import ./printout
import ./shades { black, white }
import ./stitches { Point, Shape, Slant, segments_between }

pub fn printed(whole: Chart) -> List<Leaf> { paper.leaves(printout.make(whole).pdf) }

// The sheets of the key or the shopping list, including those that continue it.
pub fn titled(all: [Leaf], title: Str) -> List<Leaf> {
  all.filter(leaf => leaf.label(title) is not none)
}

// The pieces of text on those sheets, in the order that they were drawn, with | between them.
pub fn words_on(whole: Chart, title: Str) -> Text {
  titled(printed(whole), title).flat_map(leaf => leaf.labels.map(label => label.text)).join("|")
}

// A stitch as the paper gives it, with the code of its floss.
pub data Worked { shape: Shape, code: Text }

// What the key says of one thread.
data Entry { code: Text, drawing: Text, color: shades.Rgb }

// Each row begins with a symbol, a swatch and a code.
fn read_key(all: [Leaf]) -> List<Entry> {
  titled(all, "Key").flat_map(leaf => {
    leaf.stamps.filter(stamp => stamp.center.0 < 60.0).map(stamp => Entry {
      code: leaf.words_at(stamp.center.1).cut('|').0,
      drawing: stamp.drawing,
      color: leaf.ink_at((66.0, stamp.center.1)).color,
    })
  })
}

// One page of the symbol chart. `named` has the squares that its heading names, and `shown` those
// that its grid has.
pub data ChartLeaf { leaf: Leaf, key: List<Entry>, frame: Frame, named: Area, shown: Area }

pub fn chart_leaves(whole: Chart) -> List<ChartLeaf> {
  grid_leaves(whole).filter(page => page.leaf.label("Chart ") is not none)
}

// Every sheet whose heading names some of the chart's squares.
pub fn grid_leaves(whole: Chart) -> List<ChartLeaf> {
  all = printed(whole)
  key = read_key(all)
  all.filter_map(leaf => {
    heading = try leaf.labels.first_where(label => label.text.contains(": columns "))
    [_, _, left, right, top, bottom] =
      numbers_in(heading.text) else panic("a heading has six numbers")

    [frame] = leaf.boxes else panic("a chart's page has one frame")
    lines = leaf.strokes.filter(stroke => stroke.is_grid_line())
    columns = lines.filter(line => line.from.0 == line.to.0).map(line => line.from.0)
    rows = lines.filter(line => line.from.1 == line.to.1).map(line => line.from.1)
    ChartLeaf {
      leaf,
      key,
      frame,
      named: Area { left: left - 1, top: top - 1, right, bottom },
      shown: Area { left: right - gaps(columns), top: bottom - gaps(rows), right, bottom },
    }
  })
}

fn gaps(lines: [F64]) -> Int { Set.of(lines.map(line => line.bits())).size - 1 }

pub fn numbers_in(text: Str) -> List<Int> {
  text.replace("–", " ")
    .words()
    .filter_map(word => word.trim_chars(punctuation).replace(",", "").to_int())
}

const punctuation = ascii_set(",.:")

fn Stroke.is_grid_line(self) -> Bool { @thickness < 1.0 and (@from.0 == @to.0 or @from.1 == @to.1) }

// The side of a square, in points.
pub fn ChartLeaf.square(self) -> F64 {
  (@frame.right - @frame.left) / F64(@shown.right - @shown.left)
}

// Where a place on the chart, measured in squares, is on the paper.
pub fn ChartLeaf.spot(self, x: F64, y: F64) -> Spot {
  (@frame.left + (x - F64(@shown.left)) * @square(), @frame.top + (y - F64(@shown.top)) * @square())
}

// The reverse of `spot`.
fn ChartLeaf.place(self, at: Spot) -> (F64, F64) {
  (
    F64(@shown.left) + (at.0 - @frame.left) / @square(),
    F64(@shown.top) + (at.1 - @frame.top) / @square(),
  )
}

fn ChartLeaf.square_at(self, at: Spot) -> Point {
  (x, y) = @place(at)
  Point {
    x: x.floor().to_int() else panic("no column"),
    y: y.floor().to_int() else panic("no row"),
  }
}

fn ChartLeaf.corner_at(self, at: Spot) -> Point {
  corner = @square_at((at.0 + @square() / 2.0, at.1 + @square() / 2.0))
  if distance(at, @spot(F64(corner.x), F64(corner.y))) > 0.5 { panic("a line misses its corner") }
  corner
}

pub fn ChartLeaf.code_of(self, stamp: Stamp) -> Text {
  if stamp.ink.color != black or not stamp.ink.clip.has(stamp.center) {
    panic("a symbol is unseen")
  }

  [entry] = @key.filter(each => each.drawing == stamp.drawing)
    else panic("a symbol isn't in the key exactly once")

  entry.code
}

// Whether the stamp is in a white circle, which makes it a backstitch's.
pub fn ChartLeaf.is_tag(self, stamp: Stamp) -> Bool {
  @leaf.strokes.any(disc => {
    disc.is_disc()
      and disc.from == stamp.center
      and disc.ink.color == white
      and disc.ink.layer < stamp.ink.layer
  })
}

// The full and half stitches. A symbol is a half stitch's if a thin diagonal shares its square.
pub fn ChartLeaf.squares(self) -> List<Worked> {
  var slants = Map<Point, Slant>()
  for line in @leaf.strokes {
    if not @is_slant(line) { continue }
    if @square_at(line.from) != @square_at(line.to) { panic("a half stitch leaves its square") }
    is_falling = (line.from.0 < line.to.0) == (line.from.1 < line.to.1)
    if line.ink.color == black {
      slants[@square_at(line.from)] = if is_falling { :falling } else { :rising }
    }
  }

  found = @leaf.stamps.filter(stamp => not @is_tag(stamp)).map(stamp => {
    if @leaf.fills.any(fill => fill.ink.layer > stamp.ink.layer) {
      panic("a symbol is painted over")
    }

    square = @square_at(stamp.center)
    reach = 0.38 * stamp.size
    for side in [-reach, reach] {
      edge = (stamp.center.0 + side, stamp.center.1 + side)
      if @square_at(edge) != square { panic("a symbol leaves its square") }
    }

    shape: Shape = if slants.swap_remove(square) is some(slant) {
      :half(square, slant)
    } else {
      :full(square)
    }

    if stamp.size < 0.45 * @square() { panic("a symbol is too small to read") }
    Worked { shape, code: @code_of(stamp) }
  })

  if not slants.is_empty() { panic("a half stitch has no symbol") }
  found
}

// The full and half stitches whose symbols and slants no backstitch or tag reaches.
pub fn ChartLeaf.uncovered_squares(self) -> List<Worked> {
  thick = @leaf.strokes.filter(line => line.thickness > 1.25)
  var covered = Set<Point>()
  for stamp in @leaf.stamps.filter(each => not @is_tag(each)) {
    // A symbol is within 0.46 of its size from its center.
    if thick.any(line => line.reaches(stamp.center, 0.46 * stamp.size)) {
      covered.add(@square_at(stamp.center))
    }
  }

  for slant in @leaf.strokes.filter(line => @is_slant(line)) {
    middle = ((slant.from.0 + slant.to.0) / 2.0, (slant.from.1 + slant.to.1) / 2.0)
    if thick.any(line => line.reaches(middle, distance(slant.from, middle))) {
      covered.add(@square_at(middle))
    }
  }

  @squares().filter(each => each.shape is :full(at) | :half(at, _) and not covered.has(at))
}

fn Stroke.reaches(self, center: Spot, radius: F64) -> Bool {
  Stroke { ..self, thickness: @thickness + 2.0 * radius }.covers(center)
}

fn ChartLeaf.is_slant(self, line: Stroke) -> Bool {
  not line.is_grid_line() and line.thickness <= 1.25 and @frame.has(line.from)
}

// The colored middle of each thick line, which is drawn over its black edge.
pub fn ChartLeaf.cores(self) -> List<Stroke> {
  thick = @leaf.strokes.filter(line => line.thickness > 1.25 and not line.is_disc())
  thick.chunks(2).map(pair => {
    [edge, core] = pair else panic("a line has no edge")
    is_edged = (edge.from, edge.to, edge.ink.color) == (core.from, core.to, black)
    if not is_edged or edge.thickness <= core.thickness { panic("a line has no edge") }
    core
  })
}

// The backstitch that a line stands for, going by its color.
pub fn ChartLeaf.backstitch(self, core: Stroke) -> Worked {
  [segment] = segments_between(@corner_at(core.from), @corner_at(core.to))
    else panic("a line isn't one backstitch")

  [entry] = @key.filter(each => each.color == core.ink.color)
    else panic("a color isn't in the key exactly once")

  Worked { shape: :back(segment), code: entry.code }
}

// The squares that are plainly darker than the paper, but light enough to read a symbol on.
pub fn ChartLeaf.shaded(self) -> List<Point> {
  unlined = Leaf { edges: @leaf.edges, fills: @leaf.fills }
  squares_of(@shown).filter(square => {
    color = unlined.ink_at(@spot(F64(square.x) + 0.5, F64(square.y) + 0.5)).color
    is_shaded = [color.red, color.green, color.blue].all(level => 170 <= level <= 230)
    if not is_shaded and color != white { panic("a square is neither shaded nor white") }
    is_shaded
  })
}

pub fn squares_of(area: Area) -> List<Point> {
  wide = area.right - area.left
  List.filled_by(wide * (area.bottom - area.top), at => {
    Point { x: area.left + at % wide, y: area.top + at / wide }
  })
}

pub type Weight = missing | thin | bold

// How the line of the grid between two spots is drawn.
pub fn ChartLeaf.line_weight(self, from: Spot, to: Spot) -> Weight {
  lines = @leaf.strokes.filter(line => distance(line.from, from) + distance(line.to, to) < 0.5)
  top = lines.last() else return :missing
  if top.thickness >= 0.6 and top.ink.color == black { return :bold }
  if top.thickness > 0.1 and top.ink.color.green <= 180 { :thin } else { :missing }
}

// The numbers above the grid and those to its left, each with the line that it's nearest to.
pub fn ChartLeaf.rulers(self) -> (List<Text>, List<Text>) {
  var across = List<Text>(), down = List<Text>()
  for label in @leaf.labels.filter(each => each.text.to_int() is not none) {
    // A digit is 0.556 of the font's size wide, and 0.7 high.
    middle = @place(
      (label.start.0 + 0.278 * label.size * F64(label.text.size), label.start.1 - 0.35 * label.size)
    )

    if label.start.1 < @frame.top { across.push("{label.text} at {middle.0.round()}") }
    if label.start.0 < @frame.left - 11.0 { down.push("{label.text} at {middle.1.round()}") }
  }

  (across, down)
}

// An arrow is two strokes outside the grid that end at one spot.
pub fn ChartLeaf.arrow_tips(self) -> List<Spot> {
  outside = @leaf.strokes.filter(line => not line.is_grid_line() and not @frame.has(line.to))
  outside.chunks(2).filter_map(pair => if pair[0].to == pair[1].to { pair[0].to } else { none })
}
