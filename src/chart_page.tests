// These tests print a whole PDF, and read its charts back with src/stitcher.
import ./paper { Stamp, Stroke, distance }
import ./samples {
  Sketch, Sketches, back, blue, chart_of, chart_with_threads, falling, full, half, pink, printed_as,
  red,
}
import ./setup { Printing, Scale }
import ./stitcher { ChartLeaf, Worked, chart_leaves, grid_leaves, squares_of }
import ./stitches { Stitch }

fn worked(whole: Chart, stitch: Stitch) -> Worked {
  Worked { shape: stitch.shape, code: whole.setup.palette.floss(stitch.thread).code }
}

// Returns spots along the line that are on this page's grid, and not right at its ends.
fn spots_on(page: ChartLeaf, line: Segment) -> List<Spot> {
  List
    .filled_by(64, step => {
      part = (F64(step) + 0.5) / 64.0
      (
        F64(line.from.x) + part * F64(line.to.x - line.from.x),
        F64(line.from.y) + part * F64(line.to.y - line.from.y),
      )
    })
    .filter(((x, y)) => {
      F64(page.shown.left) <= x <= F64(page.shown.right)
        and F64(page.shown.top) <= y <= F64(page.shown.bottom)
    })
    .map(((x, y)) => page.spot(x, y))
}

// Each page shows every stitch that's on its grid, in the right floss, and no stitch that isn't in
// the chart.
fn expect_on_paper(whole: Chart) {
  all = whole.stitches()
  for page in chart_leaves(whole) {
    squares = all.filter(stitch => stitch.place() is :square(square) and page.shown.has(square))
    seen = page.squares()
    expect Set.of(seen) == Set.of(squares.map(stitch => worked(whole, stitch)))
    expect seen.size == squares.size

    cores = page.cores()
    for core in cores {
      expect all.any(stitch => worked(whole, stitch) == page.backstitch(core))
    }

    for stitch in all {
      :back(line) = stitch.shape else continue
      drawn = cores.filter(core => page.backstitch(core) == worked(whole, stitch))
      expect spots_on(page, line).all(spot => drawn.any(core => core.ink.clip.has(spot)))
    }
  }
}

test "each shape of stitch reads back from the paper" {
  expect_on_paper(chart_of(6, 4, [
    full(0, 0, red),
    half(1, 0, pink),
    falling(5, 3, blue),
    back((0, 1), (1, 2), red),
    back((3, 1), (2, 2), blue),
    back((1, 4), (4, 2), pink),
    back((0, 0), (1, 0), blue),
    back((0, 3), (0, 4), blue),
    back((6, 0), (6, 1), red),
    back((5, 4), (6, 4), red),
  ]))
}

test "each of 72 threads reads back from the paper, through a key of three pages" {
  expect_on_paper(chart_with_threads(72))
}

test "a line that crosses a page with neither end on it is printed there" {
  lines: List<Stitch> = [
    back((0, 2), (149, 179), blue),
    back((149, 0), (1, 179), red),
    back((70, 0), (71, 180), pink),
  ]
  expect_on_paper(chart_of(150, 180, lines))
}

// Returns a chart of four pages, with the sketches around the corner where they meet.
fn at_the_seams(sketches: [Sketch], printing: Printing) -> Chart {
  (x, y) = (printing.scale.columns - 5, printing.scale.rows - 5)
  all = sketches.map(sketch => sketch.stitch_from(x, y))
  printed_as(chart_of(x + 9, y + 9, all), printing)
}

test "any stitches read back from the pages that meet at them" (
  sketches: Sketches,
  printing: Printing,
) {
  expect_on_paper(at_the_seams(sketches, printing))
}

test "the squares that a page repeats are shaded, and each square is white on just one page" {
  (scale, columns, rows) = each((Scale.normal, 50, 60), (Scale.large, 30, 40))
  overlap = each(0, 1, 5)
  made = printed_as(chart_of(columns + 2, rows + 3, []), Printing { scale, overlap })
  all = chart_leaves(made)
  (x, y) = (columns - overlap, rows - overlap)
  expect all.map(page => (page.shown.left, page.shown.top)) == [(0, 0), (x, 0), (0, y), (x, y)]

  var white_squares = List<Point>()
  for page in all {
    shaded = Set.of(page.shaded())
    own = squares_of(page.shown).filter(square => not shaded.has(square))
    expect own == squares_of(page.named)
    expect page.leaf.labels.any(label => label.text.contains("Shaded")) == not shaded.is_empty()
    white_squares.append(own)
  }

  expect white_squares.sorted_by(square => (square.y, square.x))
    == squares_of(Area { left: 0, top: 0, right: columns + 2, bottom: rows + 3 })
}

// Whether she can tell a line's floss on a page that's printed without color: a tag with its symbol
// is on it, or on a line of that floss that it's joined to on this page.
fn is_tagged(page: ChartLeaf, core: Stroke) -> Bool {
  code = page.backstitch(core).code
  tags = page.leaf.stamps.filter(stamp => page.is_tag(stamp) and page.code_of(stamp) == code)
  others = page.cores().filter(other => page.backstitch(other).code == code)
  var joined: List<Stroke> = [core], next = 0
  while joined.get(next) is some(line) {
    if tags.any(tag => line.covers(tag.center)) { return true }
    ends = [line.from, line.to].filter(end => line.ink.clip.has(end))
    for other in others.filter(each => ends.has(each.from) or ends.has(each.to)) {
      joined.push_unique(other)
    }

    next += 1
  }

  false
}

fn expect_tagged(whole: Chart) {
  for page in chart_leaves(whole) {
    for core in page.cores() {
      :back(line) = page.backstitch(core).shape else panic("it's a backstitch")

      // A line that only cuts across a corner of the page is tagged on the next.
      spots = spots_on(page, line)
      is_brief = spots.is_empty() or distance(spots[0], spots[spots.size - 1]) < page.square()
      expect is_tagged(page, core) or (is_brief and spots.size < 64)
    }

    for tag in page.leaf.stamps.filter(stamp => page.is_tag(stamp)) {
      expect page.cores().any(core => {
        core.covers(tag.center) and page.backstitch(core).code == page.code_of(tag)
      })
    }
  }
}

test "each line of backstitch is tagged with its own symbol" (
  sketches: Sketches,
  printing: Printing,
) {
  expect_tagged(at_the_seams(sketches, printing))
}

test "two lines that meet only on another page are each tagged" {
  expect_tagged(chart_of(60, 20, [
    back((10, 0), (59, 9), red),
    back((10, 9), (59, 10), red),
    back((59, 9), (10, 19), red),
  ]))
}

// Returns the symbols that have a later white circle over their middle.
fn hidden_symbols(whole: Chart) -> List<Stamp> {
  leaf = chart_leaves(whole)[0].leaf
  leaf.stamps.filter(stamp => leaf.strokes.any(disc => {
    disc.is_disc() and disc.ink.layer > stamp.ink.layer and disc.covers(stamp.center)
  }))
}

test "no tag hides a symbol where two outlines and a stitch share a square" {
  corners = [(1, 1), (2, 1), (1, 2), (2, 2)]
  (a, b, c, d) = (each(0..4), each(0..4), each(0..4), each(0..4))
  if a >= b or c >= d or (a, b) == (c, d) { return }
  under = each(full(1, 1, pink), half(1, 1, pink), falling(1, 1, pink))
  lines: List<Stitch> = [back(corners[a], corners[b], red), back(corners[c], corners[d], blue)]
  expect hidden_symbols(chart_of(3, 3, lines + [under])).is_empty()
}

test "a symbol is clear of its own slant, and of an outline along the sides of its square" {
  under = each(full(1, 1, pink), half(1, 1, pink), falling(1, 1, pink))
  corners = [(1, 1), (2, 1), (2, 2), (1, 2), (1, 1)]
  outline = List.filled_by(4, at => back(corners[at], corners[at + 1], red))
  leaf = chart_leaves(chart_of(3, 3, outline + [under]))[0].leaf
  symbol = leaf.stamps[0]
  for line in leaf.strokes.filter(stroke => not stroke.is_disc()) {
    // Most of a symbol is within 0.32 of its size from its center.
    expect not Stroke { ..line, thickness: line.thickness + 0.64 * symbol.size }.covers(
      symbol.center
    )
  }
}

test "every tenth line is bold and has its number, and the lines are evenly spaced" {
  printing = Printing { scale: each(Scale.all), overlap: each(0, 3) }
  for page in chart_leaves(printed_as(chart_of(73, 85, []), printing)) {
    area = page.shown
    var across = List<Text>(), down = List<Text>()
    for x in area.left..=area.right {
      (start, end) = (page.spot(F64(x), F64(area.top)), page.spot(F64(x), F64(area.bottom)))
      expect page.line_weight(start, end) == if x % 10 == 0 { :bold } else { :thin }
      if x % 10 == 0 and x > 0 { across.push("{x} at {x}") }
    }

    for y in area.top..=area.bottom {
      (start, end) = (page.spot(F64(area.left), F64(y)), page.spot(F64(area.right), F64(y)))
      expect page.line_weight(start, end) == if y % 10 == 0 { :bold } else { :thin }
      if y % 10 == 0 and y > 0 { down.push("{y} at {y}") }
    }

    expect page.rulers() == (across, down)
  }
}

test "arrows point to the middle of the chart, on the pages that have it" {
  all = chart_leaves(chart_of(121, 130, []))
  for at, page in all {
    var expected = List<Spot>()
    if at % 3 == 1 { expected.push((page.spot(60.5, 0.0).0, page.frame.top)) }
    if at / 3 == 1 { expected.push((page.frame.left, page.spot(0.0, 65.0).1)) }
    tips = page.arrow_tips()
    expect tips.size == expected.size
    for index, tip in tips { expect distance(tip, expected[index]) < 3.5 }
  }
}

// Each full and half stitch can be read on some sheet, with nothing drawn over it.
fn expect_legible(whole: Chart) {
  legible = Set.of(grid_leaves(whole).flat_map(page => page.uncovered_squares()))
  squares = whole.stitches().filter(stitch => stitch.place() is :square(_))
  expect legible == Set.of(squares.map(stitch => worked(whole, stitch)))
}

test "a half stitch can be read where an outline runs across it, or along it" {
  line = each(back((1, 1), (2, 2), blue), back((2, 1), (1, 2), blue))
  expect_legible(chart_of(3, 3, [half(1, 1, pink), line]))
}

test "any full and half stitches can be read, whatever outlines run over them" (
  sketches: Sketches,
  printing: Printing,
) {
  expect_legible(at_the_seams(sketches, printing))
}

test "a stitch can be read with any one backstitch near it" {
  (from, to) = (each(0..16), each(0..16))
  if from >= to { return }
  under = each(full(1, 1, pink), half(1, 1, pink), falling(1, 1, pink))
  expect_legible(chart_of(3, 3, [under, back((from % 4, from / 4), (to % 4, to / 4), red)]))
}
