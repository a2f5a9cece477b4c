import ./samples { back, blue, chart_of, full, red }

fn cover_of(whole: Chart) -> Text { draw(whole, pages.split(whole)).operators }

test "the picture has backstitch over the crosses, whichever was drawn first" {
  drawn = cover_of(chart_of(9, 9, [back((0, 0), (1, 1), red), full(0, 0, blue)]))
  (_, after_cross) = drawn.cut_text("0.078 0.235 0.667 RG")
  expect after_cross is some(rest) and rest.contains("0.784 0.118 0.157 RG")
}

test "there's a map only if the chart has several pages" {
  expect not cover_of(chart_of(50, 60, [])).contains("fit together")
  mapped = cover_of(chart_of(101, 61, []))
  expect mapped.contains("(6) Tj") and not mapped.contains("(7) Tj")
}
