import ./chart { Chart, Edit }
import ./palette { Palette }
import ./samples { back, blue, chart_of, floss, full, half, red }
import ./symbols { Symbol }

// Returns the pieces of text on the sheets, in the order they were drawn, with | between them.
fn words_on(all: [Sheet]) -> Text {
  all
    .flat_map(sheet => sheet.operators.lines().filter_map(line => {
      (_, rest) = line.cut_text(" Td (")
      Text(try (try rest).strip_suffix(") Tj ET"))
    }))
    .join("|")
}

test "the key has each thread that's used, with its counts" {
  made =
    chart_of(9, 9, [full(0, 0, red), full(1, 0, red), half(2, 0, red), back((0, 0), (1, 1), blue)])
  expect words_on(key(shopping.list(made), made.setup))
    .ends_with("|RED|Red|2|1|BLUE|Blue|1|4 stitches in all|2|1|1")
}

test "the shopping list has the fabric and the skeins" {
  made = chart_of(70, 28, List.filled_by(1960, at => full(at % 70, at / 70, blue)))
  text = words_on(shopping_list(shopping.list(made), made.setup))
  expect text.contains("Fabric: 14-count, at least 11.0 \\327 8.0 in")
  expect text.contains("|BLUE|Blue|8.6 m|2|2 skeins in all|")
}

test "a long key runs over several sheets, with every thread once" {
  count = each(0, 26, 27, 72)
  var threads = Palette.new()
  for number in 0..count { _ = threads.add(floss("n{number}", 0, 0, 0)) }
  var made = Chart(Setup { width: 72, palette: threads })
  _ = made.apply(:stitch(List.filled_by(count, at => Edit.put(full(at, 0, Symbol(at))))))

  all = key(shopping.list(made), made.setup)
  expect all.size == if count <= 26 { 1 } else if count == 27 { 2 } else { 3 }
  for number in 0..count { expect words_on(all).count("|N{number}|") == 1 }
  expect words_on(all).count("{count} stitches in all") == 1
  expect words_on(shopping_list(shopping.list(made), made.setup)).count("Fabric:") == 1
}
