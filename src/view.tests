import extra/tui { Run }
import ./printout
import ./samples { back, blue, chart_of, full, pink, red }
import ./symbols { Symbol }
import ./typing { Sitting, backspace, delete, down, escape, far_right, left, new_chart, right, up }

test "stitches are drawn with their threads' symbols" {
  var sitting = Sitting(chart_of(4, 2, []))
  lines = sitting.press(" {right}3/ {right}2\\ {down}x1 ").lines().map(line => Text(line))
  expect lines[1].starts_with("    ● △/+\\· ")
  expect lines[2].starts_with("    · · ● · ")
  expect lines[1].contains("4 × 2, 4 stitches")
}

test "a square has its thread's color, with a symbol that can be read on it" {
  var sitting = Sitting(chart_of(4, 2, [full(2, 0, blue)]))
  style = Style { color: :rgb(255, 255, 255), background: :rgb(20, 60, 170) }
  expect sitting.frame().runs()[1].has(Run { text: "△ ", style })
}

test "the board scrolls to keep the cursor in view" {
  var sitting = Sitting(chart_of(200, 2, []))
  screen = sitting.press(far_right.repeat(15) + " ")
  expect screen.contains("Column 151, row 1") and screen.contains("150")
  expect screen.lines()[1].contains("· ● · ")
}

test "erasing, undo and redo" {
  var sitting = Sitting(chart_of(4, 2, []))
  expect sitting.press("u").contains("Nothing to undo.")
  _ = sitting.press("d{right}{escape}{left}{delete}uur")
  expect sitting.chart().stitches() == [full(0, 0, red), full(1, 0, red)]
}

test "keys don't draw while the help is open" {
  var sitting = Sitting(chart_of(4, 2, []))
  expect sitting.press("? f").contains("undo, redo")
  expect not sitting.press(escape).contains("undo, redo") and sitting.chart().stitches().is_empty()
}

test "the whole help can be read at 80 by 24" {
  var sitting = new_chart()
  lines = sitting.press("?").lines().map(line => Text(line))
  for (keys, meaning) in help_lines {
    expect lines.any(line => line.contains(keys) and line.contains(meaning))
  }
}

test "the whole hint for a box or a piece can be read at 80 by 24" {
  (keys, words) = each(("v", "y copy"), ("vy", "u r undo"), ("vm", "Space put down"))
  var sitting = new_chart()
  screen = sitting.press(" {keys}")
  expect screen.contains(hint(sitting.state)) and screen.contains(words)
}

test "a screen of any size can be drawn" (columns: u8, rows: u8, is_close: Bool) {
  var sitting = Sitting(chart_of(30, 30, []), (Int(columns), Int(rows)))
  _ = sitting.press(far_right + if is_close { "z" } else { "" })
  for keys in [" v{far_right}", "y{far_right}"] { _ = sitting.press(keys) }
}

test "backstitch is drawn from corner to corner, and along the chart's far edges" {
  var sitting = Sitting(chart_of(2, 1, []))
  screen = sitting.press("zb {right}{down} {right} {escape}")
  expect sitting.chart().stitches() == [back((0, 0), (1, 1), red), back((1, 1), (2, 1), red)]
  expect screen.contains("Corner 2 across, 1 down")
  expect screen.lines()[1..4].map(line => line.char_list()[..13].map(char => "{char}").join(""))
    == [
      "    ⠑⢄       ",
      "      ⠑⢄  ·  ",
      "        ⠉⠉⠉⠉◤",
    ]
}

test "the last corner of the largest chart can be reached and outlined" {
  var sitting = Sitting(chart_of(999, 1, []))
  expect sitting.press("b{far_right.repeat(100)} {down} {left}")
    .contains("Corner 998 across, 1 down")
  expect sitting.chart().stitches() == [back((999, 0), (999, 1), red)]
}

test "an Enter too many after the last lone stitch changes nothing" {
  var sitting = new_chart()
  _ = sitting.press("fa335\r l\r\r\r")
  expect sitting.chart().stitches().count(stitch => stitch.thread == red) == 2400
  expect sitting.press("l").contains("No lone stitches")

  _ = sitting.press("u")
  rose: Symbol = 1  // DMC 335 is the chart's second thread.
  expect sitting.chart().stitches().filter(stitch => stitch.thread != red) == [full(0, 0, rose)]
}

test "Enter neither starts nor ends a line of backstitch" {
  var sitting = new_chart()
  expect sitting.press("b\r{right}{right}\r").contains(" 0 stitches")
  expect sitting.press(" {right}{right}\r").contains(" 0 stitches")
  _ = sitting.press(" ")
  expect sitting.chart().stitches() == [back((2, 0), (3, 0), red), back((3, 0), (4, 0), red)]
}

test "t shows the totals and what to buy" {
  var sitting = Sitting(chart_of(70, 28, []))
  screen = sitting.press("f3/ b {right}{right} t").words().list().join(" ")
  expect screen.contains("Fabric to buy: 11.0 × 8.0 in")
  expect screen.contains("Thread Full Half Back Length Skeins")
  expect screen.contains("● RED Red 1,959 0 0 8.6 m 2")
    and screen.contains("△ BLUE Blue 0 1 2 0.1 m 1")
  expect screen.contains("Total 1,959 1 2 3") and not screen.contains("PINK")
  expect not sitting.press(escape).contains("Fabric to buy")
}

const some_keys: List<Str> = [
  up,
  down,
  left,
  right,
  far_right,
  delete,
  escape,
  " ",
  " ",
  "\r",
  backspace,
  "x",
  "/",
  "\\",
  "e",
  "b",
  "d",
  "f",
  "]",
  "1",
  "3",
  "i",
  "a",
  "c",
  "-",
  "s",
  "l",
  "t",
  "u",
  "r",
  "z",
  "?",
  "v",
  "V",
  "y",
  "m",
  "Vy",
  "Vm",
  "Y",
  "h",
  "o",
  "=",
]

test "no keys crash the screen, and what they draw can be printed" (choices: List<u8>) {
  var sitting = Sitting(chart_of(6, 4, [full(0, 0, red), full(1, 0, blue)]), (60, 16))
  for choice in choices { _ = sitting.press(some_keys[choice % some_keys.size]) }
  count = sitting.chart().by_place.size.with_noun("stitch", "stitches")
  expect printout.make(sitting.chart()).pdf.contains("({count} in all)")
}

type Choices = List<u8> where it.size <= 12

test "whatever she presses, the screen goes on saying that the chart isn't saved" (
  choices: Choices,
) {
  var sitting = Sitting(chart_of(6, 4, [full(0, 0, red), full(1, 0, blue)]))
  sitting.state.warning = "Not saved: the disk is full"
  for choice in choices {
    screen = sitting.press(some_keys[choice % some_keys.size])
    expect screen.contains(sitting.state.warning) and screen.contains(sitting.state.message.text)
  }
}

test "whatever she has pressed, and with any tool, Enter changes nothing while she's drawing" (
  choices: Choices,
) {
  var sitting = Sitting(chart_of(6, 4, [full(0, 0, blue), full(1, 0, pink)]), (60, 16))
  _ = sitting.press(each("x", "/", "\\", "e", "b", "b {right}"))
  for choice in choices {
    _ = sitting.press(some_keys[choice % some_keys.size])
    if sitting.state.screen is not :drawing { continue }
    (before, anchor) = (copy sitting.chart(), sitting.state.editor.anchor)
    _ = sitting.press("\r")
    expect sitting.chart() == before and sitting.state.editor.anchor == anchor
    expect sitting.state.screen is :drawing
  }
}

test "a long caution wraps, and hides neither its message nor the warning" {
  length = each(10, 200, 5000)
  var sitting = Sitting(samples.chart_with_threads(72))
  sitting.state.warning = "Not saved"
  sitting.state.message = Message { text: "Printed", caution: "Lost in {"Ж".repeat(length)}" }
  screen = sitting.press("")
  expect ["Printed", "Not saved", "Lost in"].all(words => screen.contains(words))
  if length <= 200 { expect screen.count("Ж") == length }
}
