// Splits a chart into pages. Each page has squares of its own, and also repeats the last few
// columns and rows of the pages to its left and above it.
import ./areas { Area }
import ./chart { Chart }
import ./setup { Setup }
import ./stitches { Point, Stitch }

// `stitch_count` covers only the page's own squares.
pub data Page { own: Area, shown: Area, stitch_count: Size = 0 }

// How many pages there are side by side.
pub fn across(of: Setup) -> Int { of.width.ceil_div(of.printing.scale.columns) }

fn down(of: Setup) -> Int { of.height.ceil_div(of.printing.scale.rows) }

// Returns the pages in reading order.
pub fn split(whole: Chart) -> List<Page> {
  // Every square belongs to a page, and to only one.
  claim every square: Point {
    if square.x < whole.setup.width and square.y < whole.setup.height {
      any i in 0..result.size {
        every j in 0..result.size { result[j].own.has(square) == (j == i) }
      }
    }
  }

  claim every page in result { is_well_framed(page, whole.setup) }
  claim every page in result { is_page_sized(page.shown, whole.setup) }

  // A page counts its own stitches, and so the pages count each stitch exactly once.
  claim every page in result {
    page.stitch_count == whole.stitches().count(stitch => page.own.has(home(stitch, whole.setup)))
  }

  claim result.sum(page => page.stitch_count) == whole.by_place.size

  (all, of) = (whole.stitches(), whole.setup)
  var found = List.filled_by(across(of) * down(of), number => page_at(number, of))
  for at, stitch in all {
    invariant found.size == across(of) * down(of)
    invariant every i in 0..found.size {
      found[i].own == page_at(i, of).own
        and found[i].shown == page_at(i, of).shown
        and found[i].stitch_count == all[..at].count(done => found[i].own.has(home(done, of)))
    }

    invariant found.sum(page => page.stitch_count) == at

    found[owner(home(stitch, of), of)].stitch_count += 1
  }

  prove every square: Point {
    if square.x < of.width and square.y < of.height {
      owner(square, of) < found.size
        and every j in 0..found.size { found[j].own.has(square) == (j == owner(square, of)) }
    }
  }

  found
}

// The page shows all of its own squares, and the overlap wherever it has a page before it.
spec fn is_well_framed(page: Page, of: Setup) -> Bool {
  page.shown.right == page.own.right
    and page.shown.bottom == page.own.bottom
    and page.shown.left == if page.own.left == 0 { 0 } else { page.own.left - of.printing.overlap }
    and page.shown.top == if page.own.top == 0 { 0 } else { page.own.top - of.printing.overlap }
}

// The area is part of the chart, and no larger than a page's own squares and the overlap.
pub spec fn is_page_sized(area: Area, of: Setup) -> Bool {
  0 <= area.left < area.right <= of.width
    and 0 <= area.top < area.bottom <= of.height
    and area.right - area.left <= of.printing.scale.columns + of.printing.overlap
    and area.bottom - area.top <= of.printing.scale.rows + of.printing.overlap
}

// The square that decides which page counts a stitch. For a backstitch, that's the square at its
// middle, or if that's on a line of the grid, the one to the right or below where there is one.
pub fn home(stitch: Stitch, of: Setup) -> Point {
  // The claims on `split` rest on this, which keeps a stitch from being counted where it isn't
  // shown.
  claim match stitch.shape {
    :full(at) | :half(at, _) => result == at
    :back(line) => not stitch.place().fits(of.width, of.height)
      or (2 * result.x <= line.from.x + line.to.x <= 2 * result.x + 2
        and 2 * result.y <= line.from.y + line.to.y <= 2 * result.y + 2)
  }

  match stitch.place() {
    :square(square) => square
    :line(line) => Point {
      x: min((line.from.x + line.to.x) / 2, of.width - 1),
      y: min((line.from.y + line.to.y) / 2, of.height - 1),
    }
  }
}

fn page_at(number: Size, of: Setup) -> Page {
  (scale, overlap) = (of.printing.scale, of.printing.overlap)
  (left, top) = (number % across(of) * scale.columns, number / across(of) * scale.rows)
  own = Area {
    left,
    top,
    right: min(left + scale.columns, of.width),
    bottom: min(top + scale.rows, of.height),
  }

  Page { own, shown: Area { ..own, left: max(left - overlap, 0), top: max(top - overlap, 0) } }
}

// Returns the number of the page that this square belongs to.
fn owner(square: Point, of: Setup) -> Size {
  proved require square.x < of.width and square.y < of.height
  claim result < across(of) * down(of)
  claim every number in 0..across(of) * down(of) {
    page_at(number, of).own.has(square) == (number == result)
  }

  square.y / of.printing.scale.rows * across(of) + square.x / of.printing.scale.columns
}
