import ./samples { back, blue, chart_of, full, half, pink, red }
import ./typing { Sitting, delete, down, escape, new_chart, right, set }

// Each way that she can change a chart. Each ends on the drawing screen, and is at most one change.
table Gesture | keys: Text {
  step_right  | "{right}"
  step_down   | "{down}"
  next_thread | "]"
  cross       | "x "
  slant       | "\\ "
  outline     | "b {right}{down} {escape}"
  erase       | "{delete}"
  fill        | "xf"
  wipe        | "ef"
  add_black   | "a310\r{escape}"
  add_green   | "a699\r{escape}"
  recolor     | "c310\r{escape}"
  remove      | "-"
  retitle     | "s!\r"
  widen       | set(:width, "8")
  narrow      | set(:width, "3") + escape
  take_offer  | "l\r{escape}"
  undo        | "u"
  redo        | "r"
}

type Gestures = List<Gesture> where it.size <= 16

test "u and r walk through every chart that her keys have made" (gestures: Gestures) {
  start = chart_of(5, 3, [full(0, 0, red), half(1, 0, pink), back((2, 2), (3, 2), blue)])
  var sitting = Sitting(start, (60, 18))
  var versions: List<Chart> = [start], at = 0
  for gesture in gestures {
    _ = sitting.press(gesture.keys)
    if gesture is :undo {
      at = max(at - 1, 0)
    } else if gesture is :redo {
      at = min(at + 1, versions.size - 1)
    } else if sitting.chart() != versions[at] {
      at += 1
      versions.truncate(at)
      versions.push(sitting.chart())
    }

    expect sitting.chart() == versions[at]
  }

  for version in reverse versions[..at] {
    _ = sitting.press("u")
    expect sitting.chart() == version
  }

  expect sitting.press("u").contains("Nothing to undo.")
  for version in versions[1..] {
    _ = sitting.press("r")
    expect sitting.chart() == version
  }

  expect sitting.press("r").contains("Nothing to redo.")
}

test "a thread is the same through a change of color, and through undo and redo" {
  var sitting = Sitting(chart_of(5, 3, []))
  _ = sitting.press(each("3", "3-a310\r"))
  first = sitting.state.editor.history.added_at(blue)
  expect first is not none
  for keys in ["c699\r", "u", "r", "uuurrr", "-u", "a335\r-", " s!\r"] {
    _ = sitting.press(keys)
    expect sitting.state.editor.history.added_at(blue) == first
  }
}

test "a thread that takes over a symbol is told from each that had it before" {
  var sitting = Sitting(chart_of(5, 3, []))
  var seen = Set<Int>()
  for keys in ["3", "-a310\r", "ua310\r", "-a310\r", "uuuu3-a699\r"] {
    _ = sitting.press(keys)
    expect sitting.state.editor.history.added_at(blue) is some(step) and seen.add(step)
  }

  _ = sitting.press("-")
  expect sitting.state.editor.history.added_at(blue) is none
}

test "undoing or redoing another thread's removal leaves hers in the needle" {
  (keys, code) = each(("2u", "DMC 335"), ("u2r", "DMC 310"))
  var sitting = new_chart()
  _ = sitting.press("a310\ra335\r1-{keys} ")
  expect sitting.chart().stitches().map(one => sitting.chart().setup.palette.floss(one.thread).code)
    == [code]
}

test "if u or r takes her thread away, she gets the one at its place in the list, or the last" {
  (keys, name) = each(
    ("2-u2r", "BLUE Blue"),
    ("a310\ru", "BLUE Blue"),
    ("---u", "BLUE Blue"),
    ("-u1r", "PINK Pink"),
  )
  var sitting = Sitting(chart_of(4, 2, []))
  _ = sitting.press(keys)
  expect sitting.highlighted() == name
}

test "under a copy, an undo doesn't swap her thread for one that had the same symbol" {
  var sitting = Sitting(chart_of(4, 2, [full(0, 0, red)]))
  _ = sitting.press("3-a310\rvyu")
  expect sitting.highlighted() == "PINK Pink"
  for keys in ["u", escape] {
    _ = sitting.press(keys)
    expect sitting.highlighted() == "PINK Pink"
  }
}

test "u and r never swap the thread in the needle while it's in the chart" (gestures: Gestures) {
  var sitting = Sitting(chart_of(5, 3, [full(0, 0, blue)]), (60, 18))

  // Gestures at random seldom shift the palette, so these lead up to that.
  opening: List<Gesture> = [:remove, :add_black, :next_thread, :remove]
  for gesture in opening + gestures { _ = sitting.press(gesture.keys) }
  _ = sitting.press(each("", "Vy"))
  for key in ["u", "r"].map(key => key.repeat(opening.size + gestures.size)).join("").chars {
    held = sitting.state.editor.thread()?.symbol
    _ = sitting.press("{key}")
    if held is some(symbol) and sitting.chart().setup.palette.has(symbol) {
      expect sitting.state.editor.thread()?.symbol == symbol
    }
  }
}
