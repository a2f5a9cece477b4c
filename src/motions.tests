import ./samples { Sketch, back, falling, full, half, red }

test "a quarter turn takes the top left square to the top right, and turns slants and lines" {
  turn = Motion { orientation: Orientation {}.after(:clockwise), across: 4, down: 0 }
  expect turn.stitch(half(0, 0, red)) == falling(3, 0, red)
  expect turn.stitch(back((0, 0), (2, 1), red)) == back((4, 0), (3, 2), red)
  expect turn.stitch(full(0, 4, red)) is none
}

test "a motion's inverse brings any stitch back" (
  sketch: Sketch,
  orientation: Orientation,
  across: u8,
  down: u8,
) {
  motion = Motion { orientation, across: 9 + across, down: 9 + down }
  expect motion.stitch(sketch.stitch()) is some(moved)
    and motion.inverse().stitch(moved) == sketch.stitch()
}
