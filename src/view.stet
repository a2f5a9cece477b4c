// The main screen, and what each key does on it.
import extra/term_ui as ui
import extra/tui { Event, Run, Style }
import ./app { App }
import ./board
import ./editor { Editor }
import ./palette { Thread }
import ./picker { Picker }
import ./setup_form { Form }
import ./stitches { Point }
import ./symbols

const sidebar_width = 27

const help_lines = [
  ("Arrows", "move, or with Shift move ten squares"),
  ("Space", "use the tool"),
  ("x  /  \\  e", "tools: full stitch, half stitches, eraser"),
  ("b", "backstitch: Space at each corner, Esc to end"),
  ("Delete", "erase at the cursor, or along the backstitch"),
  ("d  f", "pen down to draw while moving, fill an area"),
  ("[  ]  1-9  i", "choose a thread, or take the one at the cursor"),
  ("a  c  -", "add a thread, change its color, remove it"),
  ("s", "set up the chart and the fabric"),
  ("u  r", "undo, redo"),
  ("z", "zoom"),
  ("q", "quit"),
]

// This runs again after every key or timer, so change the state only inside a handler.
pub fn show(edit state: App) {
  ui.row(height: :fill, gap: 1, () => {
    ui.canvas((edit frame) => board.draw(edit frame, state.editor, edit state.viewport))
    ui.column(width: :fixed(sidebar_width), () => sidebar(state.editor))
  })

  status_line(state)
  match edit state.screen {
    :drawing => ui.intercept_keys(event => handle_key(edit state, event))
    :help => help(edit state)
    :setting_up(form) => if form.show(edit state.editor) { state.screen = :drawing }
    :picking(choice) => if choice.show(edit state.editor) { state.screen = :drawing }
  }
}

// Returns false for a key that means nothing here.
fn handle_key(edit state: App, event: Event) -> Bool {
  :key(key, mods) = event else return false
  if mods.has_ctrl or mods.has_alt { return false }

  state.message.clear()
  stride = if mods.has_shift { 10 } else { 1 }
  match key {
    :left => state.editor.move(-stride, 0)
    :right => state.editor.move(stride, 0)
    :up => state.editor.move(0, -stride)
    :down => state.editor.move(0, stride)
    :char(' ') | :enter => state.editor.press()
    :delete | :backspace => state.editor.erase()
    :escape => state.editor.lift()
    :char('x') => state.editor.choose_tool(:full)
    :char('/') => state.editor.choose_tool(:rising)
    :char('\\') => state.editor.choose_tool(:falling)
    :char('e') => state.editor.choose_tool(:eraser)
    :char('b') => state.editor.choose_tool(:back)
    :char('d') => state.editor.toggle_pen()
    :char('f') => state.editor.fill()
    :char('[') => state.editor.select(state.editor.selected - 1)
    :char(']') => state.editor.select(state.editor.selected + 1)
    :char(digit) if digit is '1'..='9' => {
      position = Int(digit) - Int('1')
      if position < state.editor.setup().palette.threads.size { state.editor.select(position) }
    }
    :char('i') => state.editor.pick_up_thread()
    :char('a') => state.screen = :picking(Picker { purpose: :add })
    :char('c') => if state.editor.thread() is not none {
      state.screen = :picking(Picker { purpose: :replace })
    }
    :char('-') => state.editor.remove_thread() catch refusal { state.message = refusal.message }
    :char('s') => state.screen = :setting_up(Form(state.editor.setup()))
    :char('u') => if not state.editor.undo() { state.message = "Nothing to undo." }
    :char('r') => if not state.editor.redo() { state.message = "Nothing to redo." }
    :char('z') => state.viewport.zoom = if state.viewport.zoom is :close { :normal } else { :close }
    :char('?') => state.screen = :help
    :char('q') => ui.quit()
    else => return false
  }

  true
}

fn sidebar(current: Editor) {
  setup = current.setup()
  count = current.chart().by_place.size
  ui.label(setup.title, style: Style { bold: true })
  ui.label("{setup.width} × {setup.height}, {count.with_noun("stitch", "stitches")}")
  ui.separator()
  ui.label(current.tool.title + if current.is_pen_down { ", pen down" } else { "" })
  ui.label(position_text(current))
  ui.separator()
  if current.thread() is none { ui.label("Press a to add a thread.") }
  ui.with_size((_, rows) => {
    threads = setup.palette.threads
    first = max(current.selected + 1 - rows, 0)
    for position in first..min(first + rows, threads.size) {
      shortcut = if position < 9 { "{position + 1}" } else { " " }
      thread_line(threads[position], shortcut, is_selected: position == current.selected)
    }
  })
}

// Squares are numbered from 1, and the lines of the grid from 0.
fn position_text(current: Editor) -> Text {
  Point { x, y } = current.cursor
  if current.tool is :back { "Corner {x} across, {y} down" } else { "Column {x + 1}, row {y + 1}" }
}

fn thread_line(thread: Thread, prefix: Str, is_selected: Bool) {
  ui.styled_text(
    runs: [
      Run { text: "{prefix} ", style: Style { dim: true } },
      Run { text: " {symbols.glyph(thread.symbol)} ", style: board.on(thread.floss.color) },
      Run {
        text: " {thread.floss.code} {thread.floss.name}",
        style: Style { reverse: is_selected },
      },
    ],
    wraps: false,
  )
}

fn status_line(state: App) {
  if not state.message.is_empty() { return ui.label(state.message, style: Style { bold: true }) }
  ui.label("Space stitch  x / \\ b e tools  a add thread  ? help  q quit", style: Style {
    dim: true,
  })
}

fn help(edit state: App) {
  ui.dialog("help", "Keys", width: :fixed(68), () => {
    for (keys, meaning) in help_lines { ui.label(keys.pad_end(15) + meaning) }
    if ui.is_pressed(:escape) or ui.is_pressed(:char('?')) or ui.is_pressed(:char('q')) {
      state.screen = :drawing
    }
  })
}
