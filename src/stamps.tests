test "no two symbols print alike, and only the question mark prints as one" {
  expect Set.of(all()).size == symbols.count
  expect all().count(stamp => stamp.contains("(?)")) == 1
}

// Each line has a symbol and how the first release drew it, which is what her printed pages show.
const first_printed: [u8] = embed "golden/stamps.txt"

test "each symbol is drawn as it is on the pages that she has already printed" {
  drawings = all()
  for number, line in first_printed.utf8_lossy().lines() {
    expect "{symbols.glyph(Symbol(number))} {drawings[number]}" == line
  }
}
