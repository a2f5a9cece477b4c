import ./paper { Frame, Spot }
import ./samples {
  Sketches, back, blue, chart_of, chart_with_threads, full, half, pink, printed_as, red,
}
import ./setup { Paper, Printing, Scale }
import ./stitcher { ChartLeaf, chart_leaves, numbers_in, printed }
import ./stitches { Stitch }
import ./shades

fn charted(whole: Chart) -> List<Text> {
  chart_sheets(whole, pages.split(whole)).map(sheet => sheet.operators)
}

fn stamp_counts(sheets: [Text], thread: Symbol) -> List<Int> {
  sheets.map(sheet => sheet.count("/S{thread} Do"))
}

test "a stitch in the overlap is printed on each page that shows it, and counted on one" {
  sheets = charted(chart_of(60, 70, [full(49, 59, red), half(46, 60, pink), full(59, 69, blue)]))
  expect stamp_counts(sheets, red) == [1, 1, 1, 1]
  expect stamp_counts(sheets, pink) == [0, 0, 1, 0]
  expect stamp_counts(sheets, blue) == [0, 0, 0, 1]
  expect sheets.map(sheet => sheet.contains("(1 stitch on this page.")) == [true, false, true, true]
  expect sheets[0].contains("Continues to the right on chart 2, and below on chart 3.")
}

test "a symbol is printed in the middle of its square" {
  // The grid starts 52 points from the left and 92 from the top, and a small chart's squares
  // are 18.
  expect charted(chart_of(5, 5, [full(2, 1, blue)]))[0].contains("97.00 723.00 cm /S2 Do")
}

test "a connected line of backstitch is tagged once on each page that it crosses" {
  joined = [back((0, 0), (1, 0), red), back((1, 0), (2, 1), red), back((9, 9), (9, 10), red)]
  sheets = charted(chart_of(150, 10, joined + [back((0, 2), (149, 5), blue)]))
  expect stamp_counts(sheets, red) == [2, 0, 0]
  expect stamp_counts(sheets, blue) == [1, 1, 1]
}

// The middle of a stitch, in half squares. On the chart's far edges, it's moved just inside.
fn middle(stitch: Stitch, of: Setup) -> (Int, Int) {
  match stitch.shape {
    :full(at) | :half(at, _) => (2 * at.x + 1, 2 * at.y + 1)
    :back(line) => (
      min(line.from.x + line.to.x, 2 * of.width - 1),
      min(line.from.y + line.to.y, 2 * of.height - 1),
    )
  }
}

fn printed_count(page: ChartLeaf) -> Int {
  note = page.leaf.labels.first_where(label => label.text.contains(" on this page."))
  numbers_in(note?.text else panic("the page has no count"))[0]
}

test "each page counts the stitches whose middles it owns, and the pages add up to the key" (
  sketches: Sketches,
  printing: Printing,
) {
  (x, y) = (printing.scale.columns - 5, printing.scale.rows - 5)
  made = printed_as(chart_of(x + 8, y + 8, sketches.map(each => each.stitch_from(x, y))), printing)
  all = chart_leaves(made)
  for page in all {
    expect printed_count(page) == made.stitches().count(stitch => {
      ((across, down), own) = (middle(stitch, made.setup), page.named)
      2 * own.left <= across < 2 * own.right and 2 * own.top <= down < 2 * own.bottom
    })
  }

  total = printed(made)[1].labels.first_where(label => label.text.ends_with(" in all"))
  expect numbers_in(total?.text else "") == [all.sum(page => printed_count(page))]
}

test "the pages come in order, and each names the charts to its right and below it" {
  made = chart_of(101, 61, [])
  all = printed(made)
  expect make(made).page_count == all.size
  expect all.map(leaf => (leaf.words_at(60.0), leaf.label("Continues")?.text else ""))[1..] == [
    ("Key", ""),
    ("Shopping list", ""),
    (
      "Chart 1 of 6: columns 1–50, rows 1–60",
      "Continues to the right on chart 2, and below on chart 4.",
    ),
    (
      "Chart 2 of 6: columns 51–100, rows 1–60",
      "Continues to the right on chart 3, and below on chart 5.",
    ),
    ("Chart 3 of 6: columns 101–101, rows 1–60", "Continues below on chart 6."),
    ("Chart 4 of 6: columns 1–50, rows 61–61", "Continues to the right on chart 5."),
    ("Chart 5 of 6: columns 51–100, rows 61–61", "Continues to the right on chart 6."),
    ("Chart 6 of 6: columns 101–101, rows 61–61", ""),
  ]

  expect all.all(leaf => leaf.words_at(44.0) == "Sampler")
}

test "only a page whose backstitch is at its stitches is printed again without it, and uncounted" {
  crossed: List<Stitch> = [full(60, 1, red), back((60, 1), (61, 2), blue)]
  apart: List<Stitch> = [full(1, 1, red), back((3, 1), (4, 2), blue)]
  made = chart_of(101, 9, crossed + apart)
  all = printed(made)
  expect make(made).page_count == all.size
  expect all[3..].map(leaf => leaf.words_at(60.0)) == [
    "Chart 1 of 3: columns 1–50, rows 1–9",
    "Chart 2 of 3: columns 51–100, rows 1–9",
    "Under the backstitch of chart 2 of 3: columns 51–100, rows 1–9",
    "Chart 3 of 3: columns 101–101, rows 1–9",
  ]

  expect not all[5].labels.any(label => label.text.contains(" on this page."))
}

fn corners(area: Frame) -> List<Spot> { [(area.left, area.top), (area.right, area.bottom)] }

test "nothing is printed within a third of an inch of the paper's edge" {
  (paper_size, width, height) = each((Paper.a4, 595.0, 842.0), (Paper.letter, 612.0, 792.0))
  printing = Printing { paper: paper_size, scale: each(Scale.all), overlap: each(0, 5) }
  made =
    each(chart_of(101, 121, []), chart_of(1, 999, []), chart_of(999, 1, []), chart_with_threads(72))
  printable = Frame { left: 24.0, top: 24.0, right: width - 24.0, bottom: height - 24.0 }
  for leaf in printed(printed_as(made, printing)) {
    expect leaf.edges == Frame { left: 0.0, top: 0.0, right: width, bottom: height }
    expect (leaf.boxes + leaf.fills.map(fill => fill.area))
      .flat_map(area => corners(area))
      .all(spot => printable.has(spot))
    expect leaf.strokes.all(line => printable.has(line.from) and printable.has(line.to))
    expect leaf.stamps.all(stamp => printable.has(stamp.center))
    expect leaf.labels.all(label => printable.has(label.start) and label.ink.color == shades.black)
  }
}

test "the footer is below all else on the fullest pages" {
  made = each(chart_of(60, 125, []), chart_with_threads(26))
  for leaf in printed(printed_as(made, Printing { paper: each(Paper.all), overlap: 5 }))[1..] {
    notes = leaf.labels.filter(label => label.size == 8.0)
    lowest = leaf.boxes.map(area => area.bottom)
      + leaf.labels.filter_map(label => if label.size != 8.0 { label.start.1 } else { none })
    expect notes.size == 2 and lowest.all(y => y < notes[0].start.1 - 8.0)
    expect notes[0].start.1 < notes[1].start.1 - 8.0
  }
}

test "squares are one size on every page, so that the pages can be taped together" {
  all = chart_leaves(printed_as(chart_of(104, 123, []), Printing { scale: each(Scale.all) }))
  expect all.all(page => (page.square() - all[0].square()).abs() < 0.01)
}

test "a long title is made small enough for the paper" {
  var made = chart_of(5, 5, [])
  _ = made.apply(:set_up(Setup { ..made.setup, title: "W".repeat(80) }))
  for leaf in printed(made) {
    // A bold W is 0.944 of the font's size wide.
    title = leaf.label("WW") else panic("there's no title")
    expect title.start.0 + 80.0 * 0.944 * title.size < 595.0 - 24.0
  }
}
