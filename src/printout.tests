import ./samples { back, blue, chart_of, full, half, pink, red }

fn charted(whole: Chart) -> List<Text> {
  chart_sheets(whole, pages.split(whole)).map(sheet => sheet.operators)
}

fn stamp_counts(sheets: [Text], thread: Symbol) -> List<Int> {
  sheets.map(sheet => sheet.count("/S{thread} Do"))
}

test "a stitch in the overlap is printed on each page that shows it, and counted on one" {
  sheets = charted(chart_of(60, 70, [full(49, 59, red), half(46, 60, pink), full(59, 69, blue)]))
  expect stamp_counts(sheets, red) == [1, 1, 1, 1]
  expect stamp_counts(sheets, pink) == [0, 0, 1, 0]
  expect stamp_counts(sheets, blue) == [0, 0, 0, 1]
  expect sheets.map(sheet => sheet.contains("(1 stitch on this page.")) == [true, false, true, true]
  expect sheets[0].contains("Continues to the right on chart 2, and below on chart 3.")
}

test "a symbol is printed in the middle of its square" {
  // The grid starts 52 points from the left and 92 from the top, and a small chart's squares
  // are 18.
  expect charted(chart_of(5, 5, [full(2, 1, blue)]))[0].contains("97.00 723.00 cm /S2 Do")
}

test "a connected line of backstitch is tagged once on each page that it crosses" {
  joined = [back((0, 0), (1, 0), red), back((1, 0), (2, 1), red), back((9, 9), (9, 10), red)]
  sheets = charted(chart_of(150, 10, joined + [back((0, 2), (149, 5), blue)]))
  expect stamp_counts(sheets, red) == [2, 0, 0]
  expect stamp_counts(sheets, blue) == [1, 1, 1]
}
