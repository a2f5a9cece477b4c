// The main screen, and what each key does on it.
import extra/term_ui as ui
import extra/tui { Event, Key, Style }
import ./app { App, Message }
import ./board
import ./editor { Selection, StepOutcome }
import ./picker { Picker }
import ./pieces { Purpose }
import ./review
import ./setup_form { Form }
import ./shopping
import ./sidebar
import ./totals_view

const help_lines = [
  ("Arrows", "move, or with Shift move ten squares"),
  ("Space", "use the tool"),
  ("x  /  \\  e", "tools: full stitch, half stitches, eraser"),
  ("b", "backstitch: Space at each corner, Esc to end"),
  ("Delete", "erase at the cursor, or along the backstitch"),
  ("d  f", "pen down to draw while moving, fill an area"),
  ("[  ]  1-9  i", "choose a thread, or take the one at the cursor"),
  ("a  c  -", "add a thread, change its color, remove it"),
  ("v  V", "start a box for arrows to stretch, or box every stitch"),
  ("y  m  Delete", "box: pick it up to copy or to move, or erase it"),
  ("h  v  o  =", "piece: mirror left-right, top-bottom, turn, center"),
  ("Space  Esc", "put the piece down, or drop a box or a piece"),
  ("Y", "bring back the last copy, as you left it"),
  ("s", "set up the chart and the fabric"),
  ("l", "go through the lone stitches"),
  ("t", "show the totals and the shopping list"),
  ("p", "print to a PDF file"),
  ("u  r", "undo, redo, even while a copy floats"),
  ("z", "zoom"),
  ("q", "quit. The chart is saved as you work"),
]

// This runs again after every key or timer, so change the state only inside a handler.
pub fn show(edit state: App) {
  ui.row(height: :fill, gap: 1, () => {
    if state.screen is :reviewing(found) {
      ui.canvas(
        (edit frame) => board.draw(edit frame, state.editor, edit state.viewport, found.places())
      )
      ui.column(width: :fixed(sidebar.width), () => sidebar.while_reviewing(found, state.editor))
    } else {
      ui.canvas((edit frame) => board.draw(edit frame, state.editor, edit state.viewport, Set()))
      ui.column(width: :fixed(sidebar.width), () => sidebar.while_drawing(state.editor))
    }
  })

  status_lines(state)
  match edit state.screen {
    :drawing => ui.intercept_keys(event => handle_key(edit state, event))
    :reviewing(_) => ui.intercept_keys(event => handle_review_key(edit state, event))
    :totals(items) => if totals_view.show(items, state.editor.setup()) { state.screen = :drawing }
    :help => help(edit state)
    :setting_up(form) => if form.show(edit state.editor) { state.screen = :drawing }
    :picking(choice) => if choice.show(edit state.editor) { state.screen = :drawing }
  }
}

spec fn may_change(selection: Selection?, key: Key) -> Bool {
  match selection {
    none => key is not :char('v') and key is not :char('V') and key is not :char('Y')
    some(:box(_)) => key is :delete | :backspace
    some(:piece(piece, _)) =>
      key is :char(' ') or (piece.purpose is :copying and key is :char('u') | :char('r'))
  }
}

spec fn may_change_last_copy(selection: Selection?, key: Key) -> Bool {
  match selection {
    none => false
    some(:box(_)) => key is :char('y')
    some(:piece(piece, _)) =>
      piece.purpose is :copying and key is :char('h') | :char('v') | :char('o')
  }
}

// Returns false for a key that means nothing here.
fn handle_key(edit state: App, event: Event) -> Bool {
  // Enter closes the dialogs and the lone stitches, so one too many lands here. It leaves the
  // chart, its history and any line that she's drawing as they were.
  claim if event is :key(:enter, _) { identical(state.editor, old state.editor) }

  // A box or a piece leaves the chart and its history alone, until she asks for a change.
  claim if event is :key(key, _) and not may_change(old state.editor.selection, key) {
    identical(state.editor.history, old state.editor.history)
  }

  // The last copy stays as she left it, until she makes another, or mirrors or turns it.
  claim if event is :key(key, _) and not may_change_last_copy(old state.editor.selection, key) {
    identical(state.editor.last_copy, old state.editor.last_copy)
  }

  :key(key, mods) = event else return false
  if mods.has_ctrl or mods.has_alt { return false }

  state.message = Message {}
  stride = if mods.has_shift { 10 } else { 1 }
  match key {
    :left => state.editor.move(-stride, 0)
    :right => state.editor.move(stride, 0)
    :up => state.editor.move(0, -stride)
    :down => state.editor.move(0, stride)
    :char('z') => state.viewport.zoom = if state.viewport.zoom is :close { :normal } else { :close }
    :char('?') => state.screen = :help
    :char('q') => state.request = :quit
    :char('Q') => state.request = :quit_with_copy
    else => return match state.editor.selection {
      none => handle_drawing_key(edit state, key)
      some(:box(_)) => handle_box_key(edit state, key)
      some(:piece(piece, _)) => handle_piece_key(edit state, key, piece.purpose)
    }
  }

  true
}

fn handle_drawing_key(edit state: App, key: Key) -> Bool {
  match key {
    :char(' ') => state.editor.press()
    :delete | :backspace => state.editor.erase()
    :escape => state.editor.lift()
    :char('x') => state.editor.choose_tool(:full)
    :char('/') => state.editor.choose_tool(:rising)
    :char('\\') => state.editor.choose_tool(:falling)
    :char('e') => state.editor.choose_tool(:eraser)
    :char('b') => state.editor.choose_tool(:back)
    :char('d') => state.editor.toggle_pen()
    :char('f') => state.editor.fill()
    :char('v') => state.editor.start_box()
    :char('V') => if not state.editor.box_everything() {
      state.message = Message { text: "There are no stitches to box." }
    }
    :char('Y') => state.editor.bring_back() catch refusal {
      state.message = Message { text: refusal.message }
    }
    :char('[') => state.editor.choose_thread(state.editor.needle_position() - 1)
    :char(']') => state.editor.choose_thread(state.editor.needle_position() + 1)
    :char(digit) if digit is '1'..='9' => {
      position = Int(digit) - Int('1')
      if position < state.editor.setup().palette.threads.size {
        state.editor.choose_thread(position)
      }
    }
    :char('i') => state.editor.choose_thread_at_cursor()
    :char('a') => state.screen = :picking(Picker { purpose: :add })
    :char('c') => if state.editor.thread() is not none {
      state.screen = :picking(Picker { purpose: :replace })
    }
    :char('-') => state.editor.remove_thread() catch refusal {
      state.message = Message { text: refusal.message }
    }
    :char('s') => state.screen = :setting_up(Form(state.editor.setup()))
    :char('l') => {
      found = review.start(edit state.editor)
      state.show_review(found)
    }
    :char('t') => state.screen = :totals(shopping.list(state.editor.chart()))
    :char('u') => undo(edit state)
    :char('r') => redo(edit state)
    :char('p') => state.request = :print
    else => return false
  }

  true
}

fn handle_box_key(edit state: App, key: Key) -> Bool {
  match key {
    :char('y') => pick_up(edit state, :copying)
    :char('m') => pick_up(edit state, :moving)
    :delete | :backspace => state.editor.erase_box()
    :escape => state.editor.drop_selection()
    else => return false
  }

  true
}

fn pick_up(edit state: App, purpose: Purpose) {
  if not state.editor.pick_up(purpose) {
    state.message = Message { text: "The box holds nothing." }
  }
}

fn handle_piece_key(edit state: App, key: Key, purpose: Purpose) -> Bool {
  match key {
    :char('h') => state.editor.turn_piece(:left_to_right)
    :char('v') => state.editor.turn_piece(:top_to_bottom)
    :char('o') => state.editor.turn_piece(:clockwise)
    :char('=') => state.editor.center_piece()
    :char(' ') => if not state.editor.put_down() {
      state.message = Message { text: "Not put down: a stitch would be off the chart." }
    }
    :char('u') if purpose is :copying => undo(edit state)
    :char('r') if purpose is :copying => redo(edit state)
    :escape => state.editor.drop_selection()
    else => return false
  }

  true
}

fn undo(edit state: App) { state.message = step_message(state.editor.undo(), "undo") }

fn redo(edit state: App) { state.message = step_message(state.editor.redo(), "redo") }

fn step_message(outcome: StepOutcome, verb: Str) -> Message {
  match outcome {
    :done => Message {}
    :dropped_piece => Message {
      text: "The piece was dropped, since that took away one of its threads.",
    }
    :no_step => Message { text: "Nothing to {verb}." }
  }
}

fn handle_review_key(edit state: App, event: Event) -> Bool {
  :key(key, :plain) = event else return false
  :reviewing(found) = edit state.screen else return false
  match key {
    :left => found.go_to(found.current - 1, edit state.editor)
    :right | :char(' ') | :char('l') => found.go_to(found.current + 1, edit state.editor)
    :up => found.choose(found.choice - 1)
    :down => found.choose(found.choice + 1)
    :enter => {
      rest = found.accept(edit state.editor)
      state.show_review(rest)
    }
    :delete | :backspace => {
      rest = found.erase(edit state.editor)
      state.show_review(rest)
    }
    :escape | :char('q') => state.screen = :drawing
    else => return false
  }

  true
}

// Shows the message and the warning, or a hint if there's neither.
fn status_lines(state: App) {
  Message { text, caution } = state.message
  if not text.is_empty() { ui.label(text, style: Style { bold: true }) }
  if not state.warning.is_empty() {
    ui.label(state.warning, style: Style { color: :red, bold: true })
  }

  // This wraps, since it has a code of any length. It comes last, so it can't push the others off.
  if not caution.is_empty() { ui.text(caution, style: Style { color: :red, bold: true }) }

  if not (text.is_empty() and state.warning.is_empty()) { return }
  ui.label(hint(state), style: Style { dim: true })
}

fn hint(state: App) -> Str {
  if state.screen is :reviewing(_) {
    return "Left, Right stitch  Up, Down color  Enter change  Delete erase  Esc done"
  }

  match state.editor.selection {
    none => "Space stitch  x / \\ b e tools  a thread  l lone  p print  ? help  q quit"
    some(:box(_)) => "Arrows stretch  y copy  m move  Delete erase  Esc drop  ? help"
    some(:piece(piece, _)) if piece.purpose is :copying =>
      "Arrows move  h v mirror  o turn  = center  Space put down  u r undo  Esc drop"
    some(:piece(_, _)) =>
      "Arrows move  h v mirror  o turn  = center  Space put down  Esc drop  ? help"
  }
}

fn help(edit state: App) {
  ui.dialog("help", "Keys", width: :fixed(76), () => {
    for (keys, meaning) in help_lines { ui.label(keys.pad_end(15) + meaning) }
    if ui.is_pressed(:escape) or ui.is_pressed(:char('?')) or ui.is_pressed(:char('q')) {
      state.screen = :drawing
    }
  })
}
