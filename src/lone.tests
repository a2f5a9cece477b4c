import ./chart { Chart }
import ./samples { Sketch, SparseSketches, back, blue, chart_of, full, half, pink, red }
import ./setup { Strands }
import ./typing { Sitting, down, right }

test "a carry crosses as many bare squares as it says, and no more" {
  expect find([full(0, 0, red), full(4, 0, red)], 3).is_empty()
  expect find([full(0, 0, red), full(5, 0, red)], 3) == [0, 1]
}

test "distance is measured in a straight line" {
  expect find([full(0, 0, red), full(4, 5, red)], 5).is_empty()
  expect find([full(0, 0, red), full(5, 5, red)], 5) == [0, 1]
}

test "with no carry, stitches that touch at a corner keep each other company" {
  expect find([full(0, 0, red), half(1, 1, red), full(3, 1, red)], 0) == [2]
}

test "other colors are no company" {
  expect find([full(0, 0, red), full(1, 0, blue), full(2, 0, blue)], 3) == [0]
}

test "a backstitch is company for a cross, and can be lone itself" {
  expect find([full(0, 0, red), back((1, 1), (2, 1), red), back((0, 0), (1, 0), blue)], 0) == [2]
}

test "the edges of the largest chart are searched" {
  expect find([full(998, 998, red), back((999, 990), (999, 991), red), full(0, 0, red)], 20) == [2]
}

fn offers_for_first(all: [Stitch], carry: Carry) -> List<Symbol> {
  offers(all, 0, Setup { ..chart_of(9, 9, []).setup, carry })
}

test "the most similar neighbor is offered first, and only those in reach" {
  all = [full(0, 0, red), full(1, 0, blue), full(0, 1, blue), full(3, 0, pink)]
  expect offers_for_first(all, 2) == [pink, blue]
  expect offers_for_first(all, 1) == [blue]
  expect offers_for_first([full(0, 0, red), full(5, 5, pink)], 3).is_empty()
}

fn corners(stitch: Stitch) -> List<(Int, Int)> {
  match stitch.shape {
    :full(at) | :half(at, _) =>
      [(0, 0), (0, 1), (1, 0), (1, 1)].map(((x, y)) => (at.x + x, at.y + y))
    :back(line) => [(line.from.x, line.from.y), (line.to.x, line.to.y)]
  }
}

fn are_close(a: Stitch, b: Stitch, carry: Int) -> Bool {
  corners(a)
    .any(p => corners(b).any(q => F64(p.0 - q.0).hypot(F64(p.1 - q.1)) < F64(carry) + 0.001))
}

type Short = Int where 0 <= it <= 5

test "the search agrees with comparing every pair" (sketches: List<Sketch>, carry: Short) {
  all = chart_of(9, 9, sketches.map(sketch => sketch.stitch())).stitches()
  expect find(all, carry).map(at => all[at]) == all.filter(stitch => {
    not all.any(
      other => other != stitch and other.thread == stitch.thread and are_close(stitch, other, carry)
    )
  })
}

fn neighbors(whole: Chart, stitch: Stitch) -> Set<Symbol> {
  near = whole.stitches()
    .filter(other => other != stitch and are_close(stitch, other, whole.setup.carry))
  Set.of(near.map(other => other.thread))
}

fn strands_of(whole: Chart, stitch: Stitch) -> Int {
  if stitch.kind() is :back { whole.setup.fabric.back_strands } else { whole.setup.fabric.strands }
}

// The threads of the other stitches that are in reach, and are worked in as many strands.
fn needles_near(whole: Chart, stitch: Stitch) -> Set<Symbol> {
  near = whole.stitches()
    .filter(other => other != stitch and are_close(stitch, other, whole.setup.carry))
    .filter(other => strands_of(whole, other) == strands_of(whole, stitch))
  Set.of(near.map(other => other.thread))
}

fn lone_in(whole: Chart) -> Set<Stitch> {
  Set.of(whole.stitches().filter(stitch => not neighbors(whole, stitch).has(stitch.thread)))
}

fn carrying(sketches: [Sketch], carry: Carry, strands: (Strands, Strands)) -> Chart {
  var made = chart_of(9, 9, sketches.map(sketch => sketch.stitch()))
  fabric = Fabric { strands: strands.0, back_strands: strands.1 }
  _ = made.apply(:set_up(Setup { ..made.setup, carry, fabric }))
  made
}

test "l shows each lone stitch once, with the colors within her carry in as many strands" (
  sketches: SparseSketches,
  carry: Short,
  strands: (Strands, Strands),
) {
  made = carrying(sketches, carry, strands)
  var sitting = Sitting(made), screen = sitting.press("l"), left = lone_in(made)
  count = left.size
  expect screen.contains("No lone stitches") == (count == 0)
  for number in 1..=count {
    :reviewing(found) = sitting.state.screen else panic("the review has ended")
    expect screen.contains("Lone stitch {number} of {count}")
    expect left.swap_remove(found.stitch())
    expect found.places() == Set.of(lone_in(made).map(stitch => stitch.place()))
    expect Set.of(found.offers) == needles_near(made, found.stitch())
    screen = sitting.press(right)
  }

  expect sitting.chart() == made
}

test "taking an offer recolors just that stitch, and saves its thread start" (
  sketches: SparseSketches,
  carry: Short,
  strands: (Strands, Strands),
  steps: Short,
  choice: Short,
) {
  var sitting = Sitting(carrying(sketches, carry, strands))
  _ = sitting.press("l{right.repeat(steps)}{down.repeat(choice)}")

  // Each offer leaves fewer lone stitches, so this ends.
  while sitting.state.screen is :reviewing(found)
      and found.offers.get(found.choice) is some(thread) {
    (before, stitch) = (copy sitting.chart(), found.stitch())
    recolored = Stitch { ..stitch, thread }
    _ = sitting.press("\r")
    expect Set.of(sitting.chart().stitches())
      == Set.of(before.stitches().map(each => if each == stitch { recolored } else { each }))
    expect lone_in(before).has_all(lone_in(sitting.chart())) and lone_in(before).has(stitch)
    expect needles_near(sitting.chart(), recolored).has(thread)
  }
}
