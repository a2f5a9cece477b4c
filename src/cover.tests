import ./paper { Leaf }
import ./samples { back, blue, chart_of, falling, full, half, pink, red }
import ./stitcher { chart_leaves, printed }

fn cover_of(whole: Chart) -> Text { draw(whole, pages.split(whole)).operators }

test "the picture has backstitch over the crosses, whichever was drawn first" {
  drawn = cover_of(chart_of(9, 9, [back((0, 0), (1, 1), red), full(0, 0, blue)]))
  (_, after_cross) = drawn.cut_text("0.078 0.235 0.667 RG")
  expect after_cross is some(rest) and rest.contains("0.784 0.118 0.157 RG")
}

test "there's a map only if the chart has several pages" {
  expect not cover_of(chart_of(50, 60, [])).contains("fit together")
  mapped = cover_of(chart_of(101, 61, []))
  expect mapped.contains("(6) Tj") and not mapped.contains("(7) Tj")
}

// Returns the first letter of the floss that shows at this place in the picture, or . for fabric.
fn letter_at(leaf: Leaf, whole: Chart, x: F64, y: F64) -> Text {
  picture = leaf.boxes[0]
  square = (picture.right - picture.left) / F64(whole.setup.width)
  color = leaf.ink_at((picture.left + x * square, picture.top + y * square)).color
  if color == whole.setup.fabric.color { return "." }
  whole.setup.palette.threads.first_where(each => each.floss.color == color)?.floss.code[..1]
    else "?"
}

test "the picture has each stitch in its place, slant and color" {
  made = chart_of(5, 2, [
    full(0, 1, red),
    half(1, 1, pink),
    falling(2, 1, blue),
    back((4, 1), (3, 2), red),
  ])

  leaf = printed(made)[0]
  rows = [0.5, 1.25, 1.75].map(y => {
    List.filled_by(10, at => letter_at(leaf, made, 0.25 + F64(at) / 2.0, y)).join("")
  })

  expect rows == ["..........", "RR.PB..R..", "RRP..BR..."]
  expect leaf.words_at(60.0) == "5 × 2 squares, 0.4 × 0.2 in (1.0 × 0.4 cm) on 14-count"
}

test "the picture of a large chart has its crosses as squares" {
  made = chart_of(300, 200, [full(290, 10, blue), full(291, 11, red)])
  leaf = printed(made)[0]
  expect [(290.1, 10.5), (291.5, 11.9), (291.5, 10.5)].map(((x, y)) => letter_at(leaf, made, x, y))
    == ["B", "R", "."]
}

test "the map has each chart's number in the place of its squares" {
  made = chart_of(120, 70, [])
  leaf = printed(made)[0]
  parts = leaf.boxes[1..]
  square = (parts[5].right - parts[0].left) / 120.0
  expect parts.size == 6
  for at, page in chart_leaves(made) {
    middle = (
      parts[0].left + square * F64(page.named.left + page.named.right) / 2.0,
      parts[0].top + square * F64(page.named.top + page.named.bottom) / 2.0,
    )

    part = parts.first_where(each => each.has(middle)) else panic("the map has a hole")
    expect leaf.labels.filter(label => part.has(label.start)).map(label => label.text)
      == ["{at + 1}"]
  }
}
