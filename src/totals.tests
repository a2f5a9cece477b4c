import ./samples { back, blue, chart_of, full, half, red }

test "each kind of stitch is counted under its thread, and one that's drawn over isn't" {
  made = chart_of(9, 9, [
    full(0, 0, blue),
    full(0, 0, red),
    full(1, 0, red),
    half(2, 0, red),
    back((0, 0), (1, 1), blue),
    back((0, 0), (3, 4), blue),
    back((1, 1), (0, 0), blue),
  ])

  expect by_thread(made).map(total => (total.full, total.half, total.back, total.back_length))
    == [(2, 1, 0, 0), (0, 0, 0, 0), (0, 0, 2, 1415 + 5000)]
}
