// Lays out the document that's printed.
import ./chart { Chart }
import ./chart_page
import ./pages { Page }
import ./pdf { Lettering, Sheet }
import ./setup { Setup }
import ./stamps
import ./stitches { Segment }
import ./symbols { Symbol }

const margin = 36.0

pub data Printout { pdf: Text, page_count: Size }

pub fn make(whole: Chart) -> Printout {
  all = chart_sheets(whole, pages.split(whole))
  Printout { pdf: pdf.document(all, stamps.all()), page_count: all.size }
}

fn text_width(sheet: Sheet) -> F64 { F64(sheet.paper.width) - 2.0 * margin }

fn headed(of: Setup, subtitle: Str) -> Sheet {
  var sheet = Sheet(of.printing.paper)
  sheet.text((margin, 48.0), of.title, Lettering {
    size: 15.0,
    is_bold: true,
    room: text_width(sheet),
  })

  sheet.text((margin, 64.0), subtitle, Lettering { size: 10.0, room: text_width(sheet) })
  sheet
}

fn footer(edit sheet: Sheet, lines: [Text]) {
  for row, line in lines {
    y = F64(sheet.paper.height) - 46.0 + 11.0 * F64(row)
    sheet.text((margin, y), line, Lettering { size: 8.0, room: text_width(sheet) })
  }
}

fn chart_sheets(whole: Chart, parts: [Page]) -> List<Sheet> {
  outline: List<(Segment, Symbol)> = whole.by_place
    .filter_map((_, stitch) => {
      if stitch.shape is :back(line) { (line, stitch.thread) } else { none }
    })
    .sorted_by(((line, _)) => (line.from.y, line.from.x, line.to.y, line.to.x))

  List.filled_by(parts.size, at => {
    (page, own) = (parts[at], parts[at].own)
    squares = "columns {own.left + 1}–{own.right}, rows {own.top + 1}–{own.bottom}"
    var sheet = headed(whole.setup, "Chart {at + 1} of {parts.size}: {squares}")
    chart_page.draw(edit sheet, whole, page, outline)
    footer(edit sheet, [count_note(page), continuation(at, page, whole.setup)])
    sheet
  })
}

fn count_note(page: Page) -> Text {
  count = "{page.stitch_count.with_noun("stitch", "stitches")} on this page."
  if page.shown == page.own { return count }
  "{count} Shaded squares are repeated from an earlier page, and are counted there."
}

fn continuation(at: Size, page: Page, of: Setup) -> Text {
  var ways = List<Text>()
  if page.own.right < of.width { ways.push("to the right on chart {at + 2}") }
  if page.own.bottom < of.height { ways.push("below on chart {at + 1 + pages.across(of)}") }
  if ways.is_empty() { "" } else { "Continues {ways.join(", and ")}." }
}
