// Drawing on a chart: the cursor, the tools and the thread in the needle. This module knows
// nothing about the screen.
part selecting

import ./areas { Area }
import ./chart { Chart, Edit, names }
import ./history { History, ThreadId }
import ./motions { Turn }
import ./palette { Floss, Thread }
import ./pieces { Piece, Purpose }
import ./setup { Setup }
import ./stitches { Kind, Place, Point, Shape, Stitch, segments_between }
import ./symbols { Symbol }

pub table Tool | title: Str {
  full         | "Full stitch"
  rising       | "Half stitch /"
  falling      | "Half stitch \\"
  eraser       | "Eraser"
  back         | "Backstitch"
}

pub type Editor {
  pub readonly history: History,
  // A corner or a square, as `is_on_corners` says.
  pub readonly cursor: Point = Point { x: 0, y: 0 },
  pub readonly tool: Tool = :full,
  // The thread that she's stitching with. It's none only if the palette is empty.
  pub readonly needle: Symbol?,
  // While the pen is down, moving draws.
  pub readonly is_pen_down: Bool = false,
  // Where the line of backstitch that's being drawn begins.
  pub readonly anchor: Point? = none,
  // While there is one, the tool is set aside.
  pub readonly selection: Selection? = none,
  pub readonly last_copy: LastCopy? = none,
}
  // Moving a box or a piece never draws.
  claim @selection is none or not @is_pen_down
  // A floating copy is the last copy, so the last copy has every mirror and turn that she gave it.
  claim if @selection is some(:piece(piece, _)) and piece.purpose is :copying {
    @last_copy is some(kept) and identical(kept.piece, piece)
  }
  // Putting the last copy down never takes its originals away.
  claim if @last_copy is some(kept) { kept.piece.purpose is :copying }
  // Nothing that she does with no box or piece changes the last copy, on any screen.
  claim every method {
    if old @selection is none { identical(@last_copy, old @last_copy) }
  }

pub fn Editor.new(take start: Chart) -> Editor {
  needle = start.setup.palette.threads.first()?.symbol
  Editor { history: History(start), needle }
}

pub fn Editor.chart(self) -> read Chart { @history.chart.value }

pub fn Editor.setup(self) -> read Setup { @history.chart.setup }

pub fn Editor.is_on_corners(self) -> Bool { @tool is :back and @selection is none }

// The thread in the needle.
pub fn Editor.thread(self) -> read Thread? {
  @setup().palette.threads.first_where(thread => thread.symbol == @needle)
}

// Where that thread is in the palette's list, or 0 if the list is empty.
pub fn Editor.needle_position(self) -> Size {
  if @needle is some(symbol) { @setup().palette.position(symbol) } else { 0 }
}

// Puts the thread at this position of the list in the needle, counting around the list's ends.
pub fn Editor.choose_thread(edit self, position: Int) {
  threads = @setup().palette.threads
  if not threads.is_empty() { @needle = threads[position.floor_mod(threads.size)].symbol }
}

pub fn Editor.choose_thread_at_cursor(edit self) {
  stitch = @chart().at(@places_at_cursor().first() else return) else return
  @needle = stitch.thread
}

pub fn Editor.choose_tool(edit self, tool: Tool) {
  @tool = tool
  @jump_to(@cursor)
}

// Lifts the pen, and ends a line of backstitch.
pub fn Editor.lift(edit self) { (@is_pen_down, @anchor) = (false, none) }

pub fn Editor.toggle_pen(edit self) {
  require @selection is none

  if @is_pen_down { return @lift() }
  @lift()
  @is_pen_down = true
  @draw([@cursor])
}

// Moves the cursor along a row or a column, as far as the edge.
pub fn Editor.move(edit self, across: Int, down: Int) {
  from = @cursor
  @cursor = @nearest_on_chart(from.x + across, from.y + down)
  if not @is_pen_down { return }
  if @tool is :back { return @draw_line(from) }
  @draw(
    segments_between(from, @cursor).flat_map(step => [step.from, step.to]).filter(at => at != from)
  )
}

// Moves the cursor without drawing.
pub fn Editor.jump_to(edit self, target: Point) {
  @lift()
  @cursor = @nearest_on_chart(target.x, target.y)
}

// Uses the tool at the cursor. A backstitch takes two presses, one for each end, and the line
// carries on from there until the same corner is pressed twice.
pub fn Editor.press(edit self) {
  if @tool is not :back { return @draw([@cursor]) }
  if @anchor is some(from) { @draw_line(from) }
  @anchor = if @anchor == @cursor { none } else { @cursor }
}

// Erases the square under the cursor. With the backstitch tool, it erases along the line that's
// being drawn, or else the backstitches that end at the cursor.
pub fn Editor.erase(edit self) {
  places = if @anchor is some(from) and from != @cursor {
    segments_between(from, @cursor).map(segment => Place.line(segment))
  } else {
    @places_at_cursor()
  }

  @change_stitches(places.map(place => Edit.erase(place)))
  @anchor = none
}

// Uses the tool on the cursor's square, and on all the squares like it that join it by their sides.
pub fn Editor.fill(edit self) {
  if @tool is not :back { @draw(patch(@chart(), @cursor)) }
}

// Makes the edits as one step of the history. Those that would change nothing are left out.
pub fn Editor.change_stitches(edit self, edits: [Edit]) {
  claim @setup() == old @setup()
  claim every place: Place {
    @chart().at(place) == (old @chart()).at(place) or any each in edits {
      each.place() == place and each.outcome() == @chart().at(place)
    }
  }

  claim every wanted in edits {
    any each in edits {
      each.place() == wanted.place() and each.outcome() == @chart().at(each.place())
    }
  }

  needed = edits.filter(each => @chart().at(each.place()) != each.outcome())
  if needed.is_empty() { return }
  @history.apply(:stitch(needed)) catch _ { panic("only a setup can be refused") }
}

pub fn Editor.set_up(edit self, changed: Setup) {
  position = @needle_position()
  if changed != @setup() { @history.apply(:set_up(changed)) }
  @settle(position)
}

// Adds a thread, and puts it in the needle.
pub fn Editor.add_thread(edit self, floss: Floss) {
  var changed = copy @setup()
  symbol = changed.palette.add(floss)
  @set_up(changed) catch _ { panic("a new thread disturbs no stitch") }
  @needle = symbol
}

// Changes the floss of the thread in the needle, in all of its stitches.
pub fn Editor.replace_thread(edit self, floss: Floss) {
  var changed = copy @setup()
  changed.palette.replace(@needle else return, floss)
  @set_up(changed) catch _ { panic("a new floss disturbs no stitch") }
}

// Removes the thread in the needle, unless it has stitches.
pub fn Editor.remove_thread(edit self) {
  var changed = copy @setup()
  changed.palette.remove(@needle else return)
  @set_up(changed)
}

// What came of an undo or a redo.
pub type StepOutcome =
  | done
  | dropped_piece  // It was done, and took away one of the floating piece's threads.
  | no_step        // There was nothing to undo, or to redo.

// Whether the thread that was in the needle still is, if it's in the chart. One step of the history
// can't give its symbol to another.
spec fn keeps_thread(before: Editor, after: Editor) -> Bool {
  if before.thread() is some(held) and after.setup().palette.has(held.symbol) {
    after.thread()?.symbol == held.symbol
  }
}

pub fn Editor.undo(edit self) -> StepOutcome {
  claim keeps_thread(old self, self)

  position = @needle_position()
  is_undone = @history.undo()
  @settle(position)
  if is_undone { @settle_piece() } else { :no_step }
}

pub fn Editor.redo(edit self) -> StepOutcome {
  claim keeps_thread(old self, self)

  position = @needle_position()
  is_redone = @history.redo()
  @settle(position)
  if is_redone { @settle_piece() } else { :no_step }
}

// Brings the cursor and the needle back within a chart or a palette that may have shrunk. If her
// thread has gone, she gets the one that's now at its position in the list, or else the last.
fn Editor.settle(edit self, former_position: Size) {
  @jump_to(@cursor)
  if @thread() is not none { return }
  threads = @setup().palette.threads
  @needle = (threads.get(former_position) else threads.last())?.symbol
}

fn Editor.nearest_on_chart(self, x: Int, y: Int) -> Point {
  // A side has one more corner than it has squares.
  inset = if @is_on_corners() { 0 } else { 1 }
  Point { x: x.clamp(0, @setup().width - inset), y: y.clamp(0, @setup().height - inset) }
}

fn Editor.places_at_cursor(self) -> List<Place> {
  if @tool is not :back { return [:square(@cursor)] }
  @chart().by_place.keys().filter(place => {
    place is :line(line) and (line.from == @cursor or line.to == @cursor)
  })
}

fn Editor.draw(edit self, squares: [Point]) {
  symbol = @needle else return
  @change_stitches(squares.filter_map(square => square_edit(@tool, square, symbol)))
}

fn square_edit(tool: Tool, square: Point, thread: Symbol) -> Edit? {
  shape: Shape = match tool {
    :full => :full(square)
    :rising => :half(square, :rising)
    :falling => :half(square, :falling)
    :eraser => return :erase(:square(square))
    :back => return none
  }

  :put(Stitch { shape, thread })
}

fn Editor.draw_line(edit self, from: Point) {
  thread = @needle else return
  line = segments_between(from, @cursor)
  @change_stitches(line.map(segment => Edit.put(Stitch { shape: :back(segment), thread })))
}

// Returns the squares that can be reached from `start` through squares of the same thread and kind,
// or through bare ones if it's bare.
fn patch(within: Chart, start: Point) -> List<Point> {
  wanted = contents(within, start)
  var found: List<Point> = [start], seen = Set.of([start]), next = 0
  while found.get(next) is some(square) {
    next += 1
    for (x, y) in [
      (square.x - 1, square.y),
      (square.x + 1, square.y),
      (square.x, square.y - 1),
      (square.x, square.y + 1),
    ] {
      if not (0 <= x < within.setup.width and 0 <= y < within.setup.height) { continue }
      beside = Point { x, y }
      if seen.add(beside) and contents(within, beside) == wanted { found.push(beside) }
    }
  }

  found
}

fn contents(within: Chart, square: Point) -> (Symbol, Kind)? {
  within.at(:square(square)).map(stitch => (stitch.thread, stitch.kind()))
}
