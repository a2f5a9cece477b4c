// The column beside the board.
import extra/term_ui as ui
import extra/tui { Run, Style }
import ./editor { Editor }
import ./palette { Palette }
import ./review { Review }
import ./stitches { Point }
import ./styles
import ./symbols { Symbol }

pub const width = 27

pub fn while_drawing(current: Editor) {
  setup = current.setup()
  count = current.chart().by_place.size
  ui.label(setup.title, style: Style { bold: true })
  ui.label("{setup.width} × {setup.height}, {count.with_noun("stitch", "stitches")}")
  ui.separator()
  ui.label(activity(current))
  ui.label(
    if current.is_on_corners() {
      corner_position(current.cursor)
    } else {
      square_position(current.cursor)
    }
  )
  ui.separator()
  if current.thread() is none { ui.label("Press a to add a thread.") }
  listed = setup.palette.threads.map(thread => thread.symbol)
  thread_list(setup.palette, listed, current.needle_position(), is_numbered: true)
}

// Names what the keys are working with.
fn activity(current: Editor) -> Text {
  if current.selected_area() is some(area) {
    title = if current.piece() is some(piece) { piece.purpose.title } else { "Box" }
    return "{title}, {area.width()} by {area.height()}"
  }

  current.tool.title + if current.is_pen_down { ", pen down" } else { "" }
}

pub fn while_reviewing(found: Review, current: Editor) {
  (setup, stitch) = (current.setup(), found.stitch())
  ui.label("Lone stitch {found.current + 1} of {found.count()}", style: Style { bold: true })
  ui.label("Carrying {setup.carry.with_noun("square", "squares")}")
  ui.separator()
  ui.label(match stitch.place() {
    :square(square) => square_position(square)
    :line(line) => "From {line.from.x}, {line.from.y} to {line.to.x}, {line.to.y}"
  })

  thread_line(setup.palette, stitch.thread, " ", is_selected: false)
  ui.separator()
  if found.offers.is_empty() {
    strands = setup.fabric.strands_for(stitch.kind())
    return ui.text(
      "No other color has a {strands}-strand stitch in reach, so none would save the thread start."
    )
  }

  ui.label("Change it to:")
  thread_list(setup.palette, found.offers, found.choice, is_numbered: false)
}

// Squares are numbered from 1, and the lines of the grid from 0.
fn square_position(square: Point) -> Text { "Column {square.x + 1}, row {square.y + 1}" }
fn corner_position(corner: Point) -> Text { "Corner {corner.x} across, {corner.y} down" }

// Shows as many as fit, including the selected one.
fn thread_list(threads: Palette, listed: [Symbol], selected: Size, is_numbered: Bool) {
  ui.with_size((_, rows) => {
    first = max(selected + 1 - rows, 0)
    for position in first..min(first + rows, listed.size) {
      shortcut = if is_numbered and position < 9 { "{position + 1}" } else { " " }
      thread_line(threads, listed[position], shortcut, is_selected: position == selected)
    }
  })
}

fn thread_line(threads: Palette, symbol: Symbol, prefix: Str, is_selected: Bool) {
  floss = threads.floss(symbol)
  runs: List<Run> = [
    Run { text: "{prefix} ", style: Style { dim: true } },
    styles.swatch(symbol, floss.color),
    Run { text: " {floss.code} {floss.name}", style: Style { reverse: is_selected } },
  ]

  ui.styled_text(runs, wraps: false)
}
