// Bringing back the last copy, as she does it from the keyboard.
import ./editor { NoCopy }
import ./motif { black, box_motif, motif, with_motif }
import ./samples { back, blue, chart_of, falling, full, red }
import ./stitcher
import ./stitches { Stitch }
import ./symbols { Symbol }
import ./typing {
  Sitting, delete, down, escape, far_down, far_right, left, new_chart, right, set_all, up,
}

// Copies the motif, and drops the copy.
fn with_last_copy() -> Sitting {
  var sitting = with_motif()
  _ = sitting.press("{box_motif}y{escape}")
  sitting
}

// The keys that take the cursor so many squares right and down.
fn go(x: Int, y: Int) -> Text {
  far_right.repeat(x / 10) + right.repeat(x % 10) + far_down.repeat(y / 10) + down.repeat(y % 10)
}

test "Y floats the last copy at the cursor, as a copy like any other" {
  var sitting = with_last_copy()
  drawn = motif() + [full(4, 4, red)]
  screen = sitting.press("1{go(4, 4)} {go(6, 6)}Y")
  expect screen.contains("Copy, 3 by 2") and screen.contains(" 5 stitches")
  expect sitting.press(" ").contains("Copy, 3 by 2") and sitting.has_just(drawn + motif(10, 10))
  expect sitting.press("u").contains("Copy, 3 by 2") and sitting.has_just(drawn)
}

test "the last copy is turned as she left it, each time" {
  var sitting = with_motif()
  _ = sitting.press("{box_motif}yo{escape}")
  expect sitting.press("{far_right}Y").contains("Copy, 2 by 3")
  turned: List<Stitch> = [
    full(10, 0, black),
    full(11, 0, red),
    falling(11, 1, red),
    back((10, 1), (11, 3), black),
  ]

  _ = sitting.press(" ooo{escape}")
  expect sitting.has_just(motif() + turned)
  expect sitting.press("{far_right}Y ").contains("Copy, 3 by 2")
  expect sitting.has_just(motif() + turned + motif(20))
}

test "the last copy outlasts its originals" {
  var sitting = with_last_copy()
  screen = sitting.press("V{delete}")
  expect screen.contains(" 0 stitches") and screen.contains("Column 3, row 2")
  _ = sitting.press("Y ")
  expect sitting.has_just(motif(2, 1))
}

test "neither a move nor an empty box replaces the last copy, but another copy does" {
  var sitting = with_last_copy()
  _ = sitting.press("1{go(19, 19)} vm{each("", "o")}{right} ")
  expect sitting.press("{go(9, 10)}vy").contains("The box holds nothing")
  expect sitting.press("Y").contains("Box, 1 by 1")
  _ = sitting.press(escape)
  expect sitting.press("Y {escape}").contains(" 9 stitches")
  expect sitting.has_just(motif() + [full(20, 19, red)] + motif(29, 29))

  _ = sitting.press("u{left.repeat(9)}{up.repeat(10)}vy{escape}")
  expect sitting.press("{down}Y ").contains("Copy, 1 by 1")
  expect sitting.has_just(motif() + [full(20, 19, red), full(20, 20, red)])
}

test "from a corner, Y takes the square that v would, and gives back her tool and thread" {
  var sitting = with_last_copy()
  expect sitting.press("1b{go(40, 2)} Y").contains("Column 40, row 3")
  expect sitting.press(" ").contains("off the chart") and sitting.has_just(motif())
  _ = sitting.press("{left}{left} ")
  expect sitting.has_just(motif() + motif(37, 2))
  expect sitting.press(escape).contains("Backstitch") and sitting.highlighted().contains("321")
  expect sitting.state.editor.anchor is none
}

test "Y lifts the pen, and u under the copy leaves her the thread that she had at Y" {
  var sitting = with_last_copy()
  _ = sitting.press("1dY{far_right}u{escape}")
  expect not sitting.press(right).contains("pen down") and sitting.highlighted().contains("321")
  expect sitting.has_just(motif()[..3])
}

test "the last copy changes color with the chart" {
  var sitting = with_last_copy()
  _ = sitting.press("1c335\r{go(10, 10)}Y ")
  words = stitcher.words_on(sitting.chart(), "Key")
  expect words.contains("|DMC 335|Rose|2|2|DMC 310|Black|2|2|8 stitches in all|4|2|2")
  expect not words.contains("DMC 321") and sitting.has_just(motif() + motif(10, 10))
}

test "with nothing copied, Y says so and does nothing else" {
  var sitting = new_chart()
  _ = sitting.press(each("", " vm ", "vy{escape}"))
  screen = sitting.press("dY")
  expect screen.contains("Nothing has been copied") and screen.contains("pen down")
}

test "Y is refused while one of the copy's threads is gone, whatever has taken its symbol" {
  var sitting = with_last_copy()
  _ = sitting.press("V{delete}-")
  (meanwhile, undos) = each(("", 1), ("a699\r", 2), ("a310\r", 2))
  screen = sitting.press("{meanwhile}b Y")
  expect screen.contains(NoCopy.thread_removed.message) and not screen.contains("Copy")
  expect sitting.state.editor.anchor is not none

  _ = sitting.press("{"u".repeat(undos)}Y ")
  expect sitting.has_just(motif(2, 1))
  expect sitting.chart().setup.palette.floss(black).code == "DMC 310"
}

test "Y is refused for a thread that only the copy's backstitch used" {
  var sitting = new_chart()
  _ = sitting.press(" a310\rb {right} Vy{escape}")
  expect sitting.press("V{delete}-Y").contains("one of its threads has been removed")
  expect sitting.press("uY").contains("Copy, 1 by 1")
  _ = sitting.press(" ")
  expect sitting.has_just([full(0, 0, red), back((0, 0), (1, 0), black)])
}

test "a copy that an undo has dropped comes back, as she left it, after a redo" {
  var sitting = new_chart()
  expect sitting.press("a310\r v{right}youu").contains("dropped")
  expect sitting.press("Y").contains("has been removed")
  expect sitting.press("rY ").contains("Copy, 1 by 2") and sitting.has_just([full(0, 0, black)])
}

test "a thread that isn't in the last copy can be removed" {
  var sitting = Sitting(chart_of(4, 2, [full(0, 0, red), full(1, 0, blue)]))
  _ = sitting.press("vy{escape}")
  _ = sitting.press("{right}{delete}3-Y ")
  expect sitting.has_just([full(0, 0, red), full(1, 0, red)])
}

test "the last copy comes back whole to a chart that has shrunk past its box" {
  var sitting = Sitting(chart_of(40, 60, motif(30, 50)))
  _ = sitting.press("Vy{escape}")
  _ = sitting.press("V{delete}" + set_all([(:width, "2"), (:height, "3")]))
  screen = sitting.press("Y= ")
  expect screen.contains("Copy, 3 by 2") and screen.contains("off the chart")
  expect sitting.press("o ").contains("2 × 3, 4 stitches")
}

// What she can do to her threads. Each is at most one change, and `n` keeps their flosses apart.
type Errand = next | add | recolor | remove | stitch | wipe | undo | redo | copy_all

fn Errand.keys(self, n: Int) -> Text {
  match self {
    :next => "]"
    :add => "aN{n}, Blue, #2040c0\r"
    :recolor => "cN{n}, Rose, #c04060\r"
    :remove => "-"
    :stitch => "{right} "
    :wipe => "V{delete}"
    :undo => "u"
    :redo => "r"
    :copy_all => "Vy{escape}"
  }
}

type Errands = List<Errand> where it.size <= 16

test "Y floats the copy exactly when the chart has the very threads that she copied" (
  errands: Errands,
) {
  var sitting = Sitting(chart_of(4, 2, []), (60, 18))

  // Each version of the chart has its threads, with the number of the errand that added each.
  first = Set.of(sitting.chart().setup.palette.threads.map(thread => (thread.symbol, -1)))
  var versions = List.filled(1, first), at = 0, copied = Set<(Symbol, Int)>()

  // Errands at random seldom free a symbol, so these lead up to that.
  (emptying, freeing) = each((Errand.wipe, Errand.remove), (Errand.undo, Errand.undo))
  opening: List<Errand> = [:add, :stitch, :copy_all, emptying, freeing]
  for number, errand in opening + errands {
    if errand is :recolor and sitting.state.editor.thread() is none { continue }
    before = copy sitting.chart()
    _ = sitting.press(errand.keys(number))
    if errand is :undo {
      at = max(at - 1, 0)
    } else if errand is :redo {
      at = min(at + 1, versions.size - 1)
    } else if sitting.chart() != before {
      threads = sitting.chart().setup.palette.threads.map(thread => {
        versions[at].keys().first_where(had => had.0 == thread.symbol) else (thread.symbol, number)
      })

      at += 1
      versions.truncate(at)
      versions.push(Set.of(threads))
    } else if errand is :copy_all and not before.by_place.is_empty() {
      copied = versions[at].filter(had => before.stitches().any(one => one.thread == had.0))
    }

    if copied.is_empty() { continue }
    screen = sitting.press("Y")
    expect screen.contains(if versions[at].has_all(copied) { "Copy, " } else { "can't come back" })
    _ = sitting.press(escape)
  }
}
