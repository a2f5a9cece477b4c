// What all the printed pages have in common.
import ./pdf { Lettering, Sheet }
import ./setup { Setup }

pub const margin = 36.0

pub fn text_width(sheet: Sheet) -> F64 { F64(sheet.paper.width) - 2.0 * margin }

// Starts a page with the chart's title.
pub fn headed(of: Setup, subtitle: Str) -> Sheet {
  var sheet = Sheet(of.printing.paper)
  room = text_width(sheet)
  sheet.text((margin, 48.0), of.title, Lettering { size: 15.0, is_bold: true, room })
  sheet.text((margin, 64.0), subtitle, Lettering { size: 10.0, room })
  sheet
}

// There's room for two lines.
pub fn footer(edit sheet: Sheet, lines: [Text]) {
  for row, line in lines {
    y = F64(sheet.paper.height) - 46.0 + 11.0 * F64(row)
    sheet.text((margin, y), line, Lettering { size: 8.0, room: text_width(sheet) })
  }
}
