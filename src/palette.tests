fn numbered(number: Int) -> Floss {
  Floss { code: "{number}", name: "Gray", color: Rgb { red: 9, green: 9, blue: 9 } }
}

fn with_threads(count: Int) -> Palette {
  var palette = Palette.new()
  for number in 0..count { _ = palette.add(numbered(number)) }
  palette
}

test "a full palette has a different glyph for each thread, and refuses another" {
  var palette = with_threads(72)
  expect Set.of(palette.threads.map(thread => symbols.glyph(thread.symbol))).size == 72
  expect palette.add(numbered(72)) fails :out_of_symbols
}

test "a removed thread's symbol is used again, and the others keep theirs" {
  var palette = with_threads(3)
  palette.remove(1)
  expect palette.add(numbered(9)) == 1
  expect palette.threads.map(thread => (thread.floss.code, thread.symbol))
    == [("0", 0), ("2", 2), ("9", 1)]
}

test "a floss can't be in the palette twice" {
  var palette = with_threads(2)
  expect palette.add(numbered(1)) fails :already_there
  expect palette.replace(0, numbered(1)) fails :already_there
  palette.replace(0, numbered(0))
  palette.replace(1, numbered(5))
  expect palette.floss(1).code == "5"
}
