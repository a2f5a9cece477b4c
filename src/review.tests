import ./samples { back, blue, chart_of, full, half, pink, red }
import ./typing {
  Sitting, backspace, delete, down, escape, far_right, left, new_chart, right, set, up,
}

// A pink speck between red and blue, and a pink half stitch far from everything.
fn speckled() -> Sitting {
  Sitting(chart_of(20, 4, [
    half(15, 3, pink),
    full(0, 0, blue),
    full(1, 0, blue),
    full(2, 0, pink),
    full(3, 0, red),
    full(4, 0, red),
  ]))
}

test "lone stitches come in reading order, and Enter takes the most similar neighbor" {
  var sitting = speckled()
  screen = sitting.press("l")
  expect screen.contains("Lone stitch 1 of 2") and screen.contains("Column 3, row 1")
  expect screen.contains("+  PINK Pink")
  expect sitting.press("\r").contains("Lone stitch 1 of 1")
  expect sitting.chart().at(full(2, 0, red).place()) == full(2, 0, red)

  _ = sitting.press("{escape}u")
  expect sitting.chart() == speckled().chart()
}

test "another neighbor can be chosen" {
  var sitting = speckled()
  _ = sitting.press("l{down}\r")
  expect sitting.chart().at(full(2, 0, red).place()) == full(2, 0, blue)
}

test "the color that's highlighted is the one that Enter takes" {
  (keys, name, thread) =
    each(("", "PINK Pink", pink), (down, "DMC 699 Green", Symbol(3)), (up, "BLUE Blue", blue))
  var sitting = Sitting(chart_of(3, 3, [full(1, 1, red), full(0, 1, blue), full(2, 1, pink)]))
  screen = sitting.press("a699\r{down}{down} l{right}{keys}")
  expect screen.contains("Column 2, row 2") and screen.contains("RED Red")
  expect sitting.highlighted() == name
  _ = sitting.press("\r")
  expect sitting.chart().at(full(1, 1, red).place()) == full(1, 1, thread)
}

test "a stitch with no neighbor can be kept or erased" {
  var sitting = speckled()
  expect sitting.press("l{right}\r").contains("No other color")
  expect sitting.chart() == speckled().chart()
  expect sitting.press("{delete}\r").contains("No lone stitches")
  expect sitting.chart().stitches().size == 5
}

test "the keys go around the lone stitches, Backspace erases one, and q goes back to drawing" {
  var sitting = new_chart()
  _ = sitting.press(" {far_right} {far_right} ")
  for (key, number, column) in [
    ("l", "1 of 3", 1),
    (left, "3 of 3", 21),
    (" ", "1 of 3", 1),
    ("l", "2 of 3", 11),
    (backspace, "2 of 2", 21),
  ] {
    screen = sitting.press(key)
    expect screen.contains("Lone stitch {number}") and screen.contains("Column {column}, row 1")
  }

  expect sitting.press("q").contains(" 2 stitches")
  expect sitting.state.screen is :drawing and sitting.state.request is none
}

test "the carry distance that's set up is the one that's used" {
  var sitting = speckled()
  expect sitting.press(set(:carry, "13") + "l").contains("No lone stitches")
}

test "a lone backstitch on the chart's edge keeps its shape" {
  var sitting =
    Sitting(chart_of(2, 1, [full(0, 0, red), full(1, 0, red), back((2, 0), (2, 1), blue)]))
  expect sitting.press("{set(:back_strands, "2")}l").contains("From 2, 0 to 2, 1")
  _ = sitting.press("\r")
  expect sitting.chart().stitches().last() == back((2, 0), (2, 1), red)
}

// The codes of the threads that the screen offers, from the top down.
fn offered(screen: Str) -> List<Text> {
  (_, some(rest)) = screen.cut_text("Change it to:") else return []
  rest.split_text("DMC ").map(after => "DMC {after.cut(' ').0}")[1..]
}

// A red outline from (0, 0) to (2, 0), and a rose stitch made with this tool at column 2, row 2.
fn rose_by_an_outline(tool: Str) -> Sitting {
  var sitting = new_chart()
  _ = sitting.press("b {right}{right} a335\r{tool}{left}{down} ")
  sitting
}

test "an outline's color is offered for a lone cross only if it has as many strands" {
  var sitting = rose_by_an_outline(each("x", "/", "\\"))
  screen = sitting.press("a310\rx{right}{right} {right} l")
  expect screen.contains("Lone stitch 1 of 1") and screen.contains("Column 2, row 2")
  expect offered(screen) == ["DMC 310"]
  expect offered(sitting.press("q{set(:back_strands, "2")}l")) == ["DMC 321", "DMC 310"]
}

test "a cross with only a thinner outline near it has no offer, and can be erased" {
  var sitting = rose_by_an_outline("x")
  before = copy sitting.chart()
  screen = sitting.press("l")
  expect screen.contains("Lone stitch 1 of 1") and offered(screen).is_empty()
  expect screen.contains("No other color has a") and screen.contains("2-strand stitch in reach")
  expect sitting.press("\r") == screen and sitting.chart() == before

  _ = sitting.press(delete)
  expect sitting.chart().stitches() == [back((0, 0), (1, 0), red), back((1, 0), (2, 0), red)]

  // A stitch of its own color keeps a cross from being lone, in any strands.
  expect sitting.press("1 l").contains("No lone stitches")
  expect sitting.chart().stitches().last() == full(1, 1, red)
}

test "a lone backstitch isn't offered the color of thicker crosses" {
  var sitting = new_chart()
  alone = sitting.press("fa310\rb{right}{down} {right} l")
  expect alone.contains("Lone stitch 1 of 1") and offered(alone).is_empty()
  expect alone.contains("1-strand stitch in reach")

  screen = sitting.press("qa335\r{right}{right} {right}{right} l")
  expect screen.contains("Lone stitch 1 of 1") and screen.contains("From 1, 1 to 2, 1")
  expect offered(screen) == ["DMC 335"]
}
