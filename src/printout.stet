// Lays out the document that's printed.
import ./chart { Chart }
import ./chart_page
import ./cover
import ./lists
import ./pages { Page }
import ./pdf { Sheet }
import ./setup { Setup }
import ./sheets { footer, headed }
import ./shopping { Item }
import ./stamps
import ./stitches { Segment }
import ./symbols { Symbol }

// Where the PDF has ? in place of her characters.
pub data LostLetters {
  is_in_title: Bool,
  // The codes of the threads whose code or name has lost any, in the key's order.
  codes: List<Text>,
}

pub data Printout { pdf: Text, page_count: Size, lost: LostLetters }

pub fn make(whole: Chart) -> Printout {
  (parts, items) = (pages.split(whole), shopping.list(whole))
  front: List<Sheet> = [cover.draw(whole, parts)]
  all = front
    + lists.key(items, whole.setup)
    + lists.shopping_list(items, whole.setup)
    + chart_sheets(whole, parts)
  Printout {
    pdf: pdf.document(all, stamps.all()),
    page_count: all.size,
    lost: lost_letters(items, whole.setup),
  }
}

fn lost_letters(items: [Item], of: Setup) -> LostLetters {
  codes = items
    .map(item => item.total.thread.floss)
    .filter(floss => pdf.loses_letters(floss.code) or pdf.loses_letters(floss.name))
    .map(floss => floss.code)
  LostLetters { is_in_title: pdf.loses_letters(of.title), codes }
}

// It's empty if nothing was lost.
pub fn LostLetters.warning(self) -> Text {
  var places = List<Text>()
  if @is_in_title { places.push("the title") }
  match @codes {
    [] => {}
    [only] => places.push("1 thread ({only})")
    [first, ..] => places.push("{@codes.size} threads (first: {first})")
  }

  if places.is_empty() { "" } else { "Letters printed as ? in {places.join(" and ")}" }
}

fn chart_sheets(whole: Chart, parts: [Page]) -> List<Sheet> {
  proved require every page in parts { pages.is_page_sized(page.shown, whole.setup) }

  outline: List<(Segment, Symbol)> = whole.by_place
    .filter_map((_, stitch) => {
      if stitch.shape is :back(line) { (line, stitch.thread) } else { none }
    })
    .sorted_by(((line, _)) => (line.from.y, line.from.x, line.to.y, line.to.x))

  var all = List<Sheet>()
  for at, page in parts {
    own = page.own
    squares = "columns {own.left + 1}–{own.right}, rows {own.top + 1}–{own.bottom}"
    var sheet = headed(whole.setup, "Chart {at + 1} of {parts.size}: {squares}")
    chart_page.draw(edit sheet, whole, page, outline)
    footer(edit sheet, [count_note(page), continuation(at, page, whole.setup)])
    all.push(sheet)

    // A square has no room for both a symbol and a line across it.
    if chart_page.may_cover(whole, page.shown, outline) {
      var bare =
        headed(whole.setup, "Under the backstitch of chart {at + 1} of {parts.size}: {squares}")
      chart_page.draw(edit bare, whole, page, [])
      footer(edit bare, [
        "These are the full and half stitches of the page before, and are counted there.",
      ])
      all.push(bare)
    }
  }

  all
}

fn count_note(page: Page) -> Text {
  count = "{page.stitch_count.with_noun("stitch", "stitches")} on this page."
  if page.shown == page.own { return count }
  "{count} Shaded squares are repeated from an earlier page, and are counted there."
}

fn continuation(at: Size, page: Page, of: Setup) -> Text {
  var ways = List<Text>()
  if page.own.right < of.width { ways.push("to the right on chart {at + 2}") }
  if page.own.bottom < of.height { ways.push("below on chart {at + 1 + pages.across(of)}") }
  if ways.is_empty() { "" } else { "Continues {ways.join(", and ")}." }
}
