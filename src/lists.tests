import ./chart { Chart, Edit }
import ./palette { Palette }
import ./paper { Leaf, Stamp }
import ./samples { back, blue, chart_of, chart_with_threads, floss, full, half, pink, red }
import ./setup { Fabric }
import ./shades { white }
import ./stamps
import ./stitcher { printed, titled, words_on }
import ./stitches { Stitch }
import ./symbols { Symbol }

test "the key has each thread that's used, with its counts" {
  made =
    chart_of(9, 9, [full(0, 0, red), full(1, 0, red), half(2, 0, red), back((0, 0), (1, 1), blue)])
  expect words_on(made, "Key").ends_with("|RED|Red|2|1|BLUE|Blue|1|4 stitches in all|2|1|1")
}

test "the shopping list has the fabric and the skeins" {
  made = chart_of(70, 28, List.filled_by(1960, at => full(at % 70, at / 70, blue)))
  text = words_on(made, "Shopping list")
  expect text.contains("Fabric: 14-count, at least 11.0 × 8.0 in")
  expect text.contains("|BLUE|Blue|8.6 m|2|2 skeins in all|")
}

test "a long key runs over several sheets, with every thread once" {
  count = each(0, 26, 27, 72)
  var threads = Palette.new()
  for number in 0..count { _ = threads.add(floss("n{number}", 0, 0, 0)) }
  var made = Chart(Setup { width: 72, palette: threads })
  _ = made.apply(:stitch(List.filled_by(count, at => Edit.put(full(at, 0, Symbol(at))))))

  expect titled(printed(made), "Key").size
    == if count <= 26 { 1 } else if count == 27 { 2 } else { 3 }
  words = words_on(made, "Key")
  for number in 0..count { expect words.count("|N{number}|") == 1 }
  expect words.count("{count} stitches in all") == 1
  expect words_on(made, "Shopping list").count("Fabric:") == 1
}

// A row of a printed list, which is all that's level with a floss's code.
data Row { leaf: Leaf, y: F64 }

fn row_of(all: [Leaf], title: Str, code: Str) -> Row {
  for leaf in titled(all, title) {
    label = leaf.labels.first_where(each => each.text == code) else continue
    return Row { leaf, y: label.start.1 - 4.0 }
  }

  panic("{title} has no row for {code}")
}

fn Row.words(self) -> Text { @leaf.words_at(@y) }

fn Row.stamps(self) -> List<Stamp> {
  @leaf.stamps.filter(each => (each.center.1 - @y).abs() < 8.0)
}

fn Row.swatch(self) -> shades.Rgb { @leaf.ink_at((66.0, @y)).color }

test "on paper, each thread's row has its own symbol, its color and its count" {
  count = each(3, 72)
  (all, drawings) = (printed(chart_with_threads(count)), stamps.all())
  for number in 0..count {
    row = row_of(all, "Key", "N{number}")
    expect row.words() == "N{number}|n{number}|{number + 1}"
    expect row.stamps().map(stamp => stamp.drawing) == [drawings[number], drawings[number]]
    expect row.stamps().all(stamp => stamp.ink.color == black)
    expect row.swatch() == floss("", u8(number), 100, 200).color

    bought = row_of(all, "Shopping list", "N{number}")
    expect bought.words().starts_with("N{number}|n{number}|") and bought.swatch() == row.swatch()
  }
}

// The heading of the column that this is in.
fn heading_over(leaf: Leaf, x: F64) -> Text {
  headings = ["Full stitch", "Half stitch", "Backstitch", "Length", "Skeins"].filter_map(
    heading => leaf.label(heading)
  )
  nearest = headings.min_by(heading => (heading.start.0 + 20.0 - x).abs()) else panic("no headings")
  nearest.text
}

fn Row.figures(self) -> List<Text> {
  @leaf.labels
    .filter(label => label.start.1 == @y + 4.0 and label.start.0 > 320.0)
    .map(label => "{heading_over(@leaf, label.start.0)} {label.text}")
}

test "on paper, each count and sample is under the heading for its kind of stitch" {
  halves: List<Stitch> = [half(0, 1, blue), half(1, 1, blue), half(2, 1, pink)]
  outline = List.filled_by(4, x => back((x, 3), (x + 1, 3), blue))
  all = printed(chart_of(9, 9, halves + outline + [full(0, 0, blue)]))
  row = row_of(all, "Key", "BLUE")
  expect row.figures() == ["Full stitch 1", "Half stitch 2", "Backstitch 4"]
  expect row_of(all, "Key", "PINK").figures() == ["Half stitch 1"]
  expect row_of(all, "Key", "PINK").stamps().size == 2
  expect row_of(all, "Key", "8 stitches in all").figures()
    == ["Full stitch 1", "Half stitch 3", "Backstitch 4"]

  [_, cross, slant, tag] = row.stamps() else panic("the row lacks a sample")
  expect row.stamps().all(stamp => stamp.drawing == stamps.all()[blue] and stamp.ink.color == black)
  expect [cross, slant, tag].map(stamp => heading_over(row.leaf, stamp.center.0))
    == ["Full stitch", "Half stitch", "Backstitch"]
  expect slant.size < cross.size and row.leaf.ink_at(tag.center).color == white
  expect row.leaf.ink_at((tag.center.0 + 9.0, tag.center.1)).color == row.swatch()
}

test "on paper, the key has her strands, and the shopping list is for her fabric" {
  var made = chart_of(70, 28, List.filled_by(1960, at => full(at % 70, at / 70, blue)))
  fabric = Fabric { count: 20, over: 2, strands: 3, back_strands: 2 }
  _ = made.apply(:set_up(Setup { ..made.setup, fabric }))
  _ = made.apply(:stitch([Edit.put(back((0, 0), (1, 0), red))]))
  all = printed(made)
  expect all[1].label("Work full and half stitches in 3 strands, and backstitch in 2.") is not none

  // 1,960 crosses of 4.83 squares of 2.54 mm, in three strands of six, and half as much again.
  row = row_of(all, "Shopping list", "BLUE")
  expect row.figures() == ["Length 18.1 m", "Skeins 3"]
  expect row.leaf.label("4 skeins in all") is not none
  expect row.leaf.label("Fabric: 20-count, over 2, at least 13.0 × 8.8 in (33.1 × 22.4 cm)")
    is not none
}
