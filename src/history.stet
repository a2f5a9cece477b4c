// A chart with its undo and redo.
import ./chart { Change, Chart, leads }
import ./symbols { Symbol }

// A change that undoes or redoes a step. The step keeps its number, which is the revision that it
// first made.
data Step { number: Int, change: Frozen<Change> }

// A removed thread's symbol goes to the next one that's added. So anything that has to know a
// thread after the palette may have changed keeps this, with the number of the step that added it.
pub data ThreadId { symbol: Symbol, added_at: Int }

// The screen's library copies this for every key, so the large parts are Frozen.
pub type History {
  pub readonly chart: Frozen<Chart>,
  // Goes up whenever the chart changes.
  pub readonly revision: Int = 0,
  past: List<Step> = [],
  future: List<Step> = [],
}
  // The chart is saved only when its revision is new, so no change may slip past that.
  claim every method {
    @revision > old @revision or (@revision == old @revision and identical(@chart, old @chart))
  }

pub fn History.new(take start: Chart) -> History { History { chart: Frozen.of(start) } }

// Whether the chart has never changed since it was opened. A change counts even once it's undone.
pub fn History.is_untouched(self) -> Bool { @revision == 0 }

pub fn History.apply(edit self, change: Change) {
  claim if succeeds { leads(old @chart.value, change, @chart.value) }

  undoing = @make(change)
  @past.push(Step { number: @revision, change: undoing })
  @future.clear()
}

// Returns false if there's nothing to undo.
pub fn History.undo(edit self) -> Bool {
  step = @past.pop() else return false
  redoing = @make(step.change.value) catch _ { panic("an earlier chart was refused") }
  @future.push(Step { ..step, change: redoing })
  true
}

// Returns false if there's nothing to redo.
pub fn History.redo(edit self) -> Bool {
  step = @future.pop() else return false
  undoing = @make(step.change.value) catch _ { panic("a later chart was refused") }
  @past.push(Step { ..step, change: undoing })
  true
}

// Returns the number of the step that added the thread that has the symbol now, or 0 if the chart
// was opened with it. It's none if no thread has the symbol.
pub fn History.added_at(self, symbol: Symbol) -> Int? {
  if not @chart.setup.palette.has(symbol) { return none }
  for step in reverse @past {
    if step.change is :set_up(before) and not before.palette.has(symbol) { return step.number }
  }

  0
}

// Some thread has to have the symbol now.
pub fn History.thread_id(self, symbol: Symbol) -> ThreadId {
  ThreadId { symbol, added_at: @added_at(symbol) else panic("no thread has that symbol") }
}

// Whether the chart has this very thread now.
pub fn History.has_thread(self, id: ThreadId) -> Bool { @added_at(id.symbol) == id.added_at }

fn History.make(edit self, change: Change) -> Frozen<Change> {
  opposite = @chart.edit_value((edit current) => current.apply(change))
  @revision += 1
  Frozen.of(opposite)
}
