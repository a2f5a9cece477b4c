test "text can't break out of its string, and accents are kept" {
  expect string(`a(b)\`) == `(a\(b\)\\)`
  expect string("é’Ÿ花\n") == `(\351\222\237??)`
}

test "positions are measured from the top, and wide text shrinks to fit" {
  var sheet = Sheet(:letter)
  sheet.text((100.0, 92.0), "10", Lettering { size: 10.0, align: :right })
  sheet.text((0.0, 0.0), "10", Lettering { size: 10.0, room: 5.56 })
  expect sheet.operators.lines() == [
    "BT /Plain 10.00 Tf 88.88 700.00 Td (10) Tj ET",
    "BT /Plain 5.00 Tf 0.00 792.00 Td (10) Tj ET",
  ]
}

test "the index points at every object" (titles: List<Text>) {
  sheets = titles.map(title => {
    var sheet = Sheet(:a4)
    sheet.text((0.0, 0.0), title, Lettering { size: 9.0 })
    sheet
  })

  file = document(sheets, [character_stamp('A')])
  lines = file.lines()
  start = lines[lines.size - 2].to_int() else panic("no offset")
  entries = file[start..].lines()
  expect file.is_ascii() and entries[..2] == ["xref", "0 {6 + 2 * titles.size}"]
  for object in 1..=5 + 2 * titles.size {
    offset = entries[2 + object][..10].to_int() else panic("no offset")
    expect file[offset..].starts_with("{object} 0 obj\n")
  }
}

test "just the 218 printing characters of Windows-1252 are kept" {
  kept = List
    .filled_by(0x2200, code => "{Char.of(u32(code)) else panic("it's no character")}")
    .filter(text => not loses_letters(text))
  expect kept.size == 218 and kept.has("?")
  expect loses_letters(each("\t", "\x7f", "\u{81}", "why Ł?", "🌹"))
}
