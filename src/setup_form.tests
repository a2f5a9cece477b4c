import ./samples { chart_of, full, red }
import ./setup { Fabric, Printing }
import ./typing { Setting, Sitting, clear, down, escape, new_chart, set, set_all }

test "the form changes the setup, as one step that can be undone" {
  var sitting = Sitting(chart_of(4, 2, []))
  screen = sitting.press(set_all([(:title, "Roses"), (:width, "12"), (:fabric_color, "black")]))
  expect screen.contains("Roses") and screen.contains("12 × 2")
  expect sitting.chart().setup.fabric.color == shades.black
  expect sitting.press("u").contains("4 × 2")
}

test "a value that's out of range is refused, and nothing changes" {
  var sitting = Sitting(chart_of(4, 2, []))
  width = each("0", "1000", "wide", "", "99999999999999999999")
  expect sitting.press(set_all([(:title, "Roses"), (:width, width)]))
    .contains("Width has to be 1 to 999 squares.")
  _ = sitting.press(escape)
  expect sitting.chart() == chart_of(4, 2, [])
}

test "each number is taken at the top of its range, and refused past it" {
  (setting, most, range) = each(
    (Setting.height, 999, "1 to 999 squares"),
    (Setting.fabric_count, 99, "1 to 99 threads to the inch"),
    (Setting.stitched_over, 4, "1 to 4 threads: 1 on Aida"),
    (Setting.strands, 6, "1 to 6, for full and half"),
    (Setting.back_strands, 6, "1 to 6, for backstitch"),
    (Setting.carry, 20, "0 to 20 squares"),
    (Setting.page_overlap, 5, "0 to 5 squares"),
  )

  var sitting = new_chart()
  expect sitting.press(set(setting, "{most + 1}")).contains("{setting.label} has to be {range}.")
  _ = sitting.press(escape)
  expect sitting.press("u").contains("Nothing to undo.")

  _ = sitting.press(set(setting, "{most}"))
  expect sitting.press("s").words().list().join(" ").contains("{setting.label} {most} ")
}

test "the chart can't shrink past its stitches" {
  var sitting = Sitting(chart_of(4, 2, [full(3, 0, red)]))
  expect sitting.press(set(:width, "3")).contains("off the edge")
}

test "each field reads back what it shows" (start: Setup) {
  for field in Field.all { expect field.set(start, field.text(start)) == start }
}

test "each setting is typed beside its own label" {
  var sitting = Sitting(chart_of(4, 2, []))
  typed = [
    ("Title", "Roses"),
    ("Width", "11"),
    ("Height", "12"),
    ("Fabric count", "28"),
    ("Stitched over", "2"),
    ("Fabric color", "#102030"),
    ("Strands", "3"),
    ("Back strands", "4"),
    ("Carry", "6"),
    ("Paper", "letter"),
    ("Print size", "large"),
    ("Page overlap", "5"),
  ]

  keys = typed.map(((_, text)) => "{clear}{text}").join(down)
  screen = sitting.press("s{keys}").words().list().join(" ")
  for (label, text) in typed { expect screen.contains("{label} {text} ") }
  _ = sitting.press("\r")
  expect sitting.chart().setup == Setup {
    title: "Roses",
    width: 11,
    height: 12,
    fabric: Fabric { count: 28, over: 2, color: shades.hex(0x102030), strands: 3, back_strands: 4 },
    carry: 6,
    printing: Printing { paper: :letter, scale: :large, overlap: 5 },
    palette: chart_of(4, 2, []).setup.palette,
  }
}
