// A chart with its undo and redo.
import ./chart { Change, Chart, leads }

// The screen's library copies this for every key, so the large parts are Frozen.
pub type History {
  pub readonly chart: Frozen<Chart>,
  // Goes up whenever the chart changes.
  pub readonly revision: Int = 0,
  past: List<Frozen<Change>> = [],
  future: List<Frozen<Change>> = [],
}
  // The chart is saved only when its revision is new, so no change may slip past that.
  claim every method {
    @revision > old @revision or (@revision == old @revision and identical(@chart, old @chart))
  }

pub fn History.new(take start: Chart) -> History { History { chart: Frozen.of(start) } }

pub fn History.apply(edit self, change: Change) {
  claim if succeeds { leads(old @chart.value, change, @chart.value) }

  undoing = @make(change)
  @past.push(undoing)
  @future.clear()
}

// Returns false if there's nothing to undo.
pub fn History.undo(edit self) -> Bool {
  change = @past.pop() else return false
  redoing = @make(change.value) catch _ { panic("an earlier chart was refused") }
  @future.push(redoing)
  true
}

// Returns false if there's nothing to redo.
pub fn History.redo(edit self) -> Bool {
  change = @future.pop() else return false
  undoing = @make(change.value) catch _ { panic("a later chart was refused") }
  @past.push(undoing)
  true
}

fn History.make(edit self, change: Change) -> Frozen<Change> {
  opposite = @chart.edit_value((edit current) => current.apply(change))
  @revision += 1
  Frozen.of(opposite)
}
