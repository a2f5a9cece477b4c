import ./samples { back, blue, chart_of, full, half, pink, red }

fn blank(width: Int, height: Int) -> Editor { Editor(chart_of(width, height, [])) }

test "each tool leaves its stitch at the cursor" {
  var editor = blank(5, 5)
  editor.press()
  editor.move(1, 0)
  editor.choose_tool(:rising)
  editor.choose_thread(-1)
  editor.press()
  expect editor.chart().stitches() == [full(0, 0, red), half(1, 0, blue)]

  editor.move(-1, 0)
  editor.choose_thread_at_cursor()
  editor.erase()
  expect editor.chart().stitches() == [half(1, 0, blue)] and editor.needle == red
}

test "the pen draws every square that it passes, as far as the edge" {
  var editor = blank(3, 3)
  editor.toggle_pen()
  editor.move(10, 0)
  editor.toggle_pen()
  editor.move(0, 1)
  expect editor.chart().stitches() == [full(0, 0, red), full(1, 0, red), full(2, 0, red)]
}

test "a fill stops at a diagonal wall, and is undone in one step" {
  var editor = Editor(chart_of(3, 3, [full(2, 0, blue), full(1, 1, blue), full(0, 2, blue)]))
  editor.fill()
  expect editor.chart().stitches()[3..] == [full(0, 0, red), full(1, 0, red), full(0, 1, red)]
  expect editor.undo() is :done and editor.chart().stitches().size == 3
}

test "a fill stops at another thread, and at another kind of stitch" {
  wall = each(full(2, 0, pink), half(2, 0, blue))
  var editor = Editor(chart_of(4, 1, [full(0, 0, blue), full(1, 0, blue), wall, full(3, 0, blue)]))
  editor.fill()
  expect editor.chart().stitches() == [full(0, 0, red), full(1, 0, red), wall, full(3, 0, blue)]
}

test "backstitch reaches the far corners, and going over it again adds nothing" {
  var editor = blank(2, 2)
  editor.choose_tool(:back)
  editor.press()
  editor.move(9, 9)
  editor.press()
  editor.move(-1, -1)
  editor.press()
  expect editor.chart().stitches() == [back((0, 0), (1, 1), red), back((1, 1), (2, 2), red)]
  expect editor.history.revision == 1

  editor.move(1, 1)
  editor.erase()
  expect editor.chart().stitches() == [back((0, 0), (1, 1), red)]
  editor.move(-1, -1)
  editor.erase()
  expect editor.chart().stitches().is_empty()
}

type Nudge = Int where -2 <= it <= 2
type Length = Int where 1 <= it <= 6

type Step =
  | move(Nudge)
  | descend(Nudge)
  | tool(Tool)
  | thread(Nudge)
  | press
  | pen
  | erase
  | fill
  | resize(Length, Length)
  | undo
  | redo

fn Editor.take_step(edit self, step: Step) {
  match step {
    :move(across) => @move(across, 0)
    :descend(down) => @move(0, down)
    :tool(tool) => @choose_tool(tool)
    :thread(position) => @choose_thread(position)
    :press => @press()
    :pen => @toggle_pen()
    :erase => @erase()
    :fill => @fill()
    :resize(width, height) => @set_up(Setup { ..@setup(), width, height }) catch :off_the_chart {}
    :undo => _ = @undo()
    :redo => _ = @redo()
  }
}

test "undo goes back through every chart that there was, and redo forward" (steps: List<Step>) {
  var editor = blank(4, 4)
  var versions: List<Chart> = [editor.chart()]
  for step in steps {
    editor.take_step(step)
    if versions.last() == editor.chart() { continue }
    if step is :undo { _ = versions.pop() } else { versions.push(editor.chart()) }
  }

  for version in reverse versions[..versions.size - 1] {
    expect editor.undo() is :done and editor.chart() == version
  }

  expect editor.undo() is :no_step
  for version in versions[1..] { expect editor.redo() is :done and editor.chart() == version }
}
