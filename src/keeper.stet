// Decides when the chart has to be written, and rescues it if its own file won't take it.
import file_changes
import io
import ./chart { Chart }
import ./chart_file { ChartFile, NotAChart }
import ./failure { Failure }
import ./history { History }

type LastSave = not_tried | succeeded(revision: Int) | failed

pub type Keeper {
  pub readonly path: Path,
  file: ChartFile,
  last_save: LastSave = :not_tried,
  // Why the chart went to another file as the program was ending, and which.
  rescued: Failure? = none,
}
  // It keeps to the file that it opened.
  claim every method { @path == old @path }

// Reads the chart, or starts a new one if the file is missing.
pub fn open(path: Path) -> (Keeper, Chart) {
  (file, opened) = chart_file.open(path) catch e {
    fail Failure {
      message: match e {
        io.Error(reason) => "can't read the chart: {reason}"
        NotAChart(_) => "that file isn't a chart, or is damaged, so it was left alone"
      },
    }
  }

  (Keeper { path, file }, opened)
}

// Whether there's nothing to save, as far as is known without looking at the file.
pub fn Keeper.is_saved(self, history: History) -> Bool {
  match @last_save {
    :not_tried => history.is_untouched()
    :succeeded(revision) => revision == history.revision
    :failed => false
  }
}

// Once she has changed the chart, no earlier save will do, since anything may have had the file.
fn Keeper.needs_writing(self, history: History, needs_file: Bool) -> Bool {
  if not @is_saved(history) { return true }
  if history.is_untouched() { return needs_file and not @file.exists() }
  not chart_file.holds(@path, history.chart.value)
}

spec fn has_written(path: Path, current: Chart) -> Bool {
  any ChartFile.save(_, target, saved) returned _ { target == path and saved == current }
}

spec fn has_read_back(path: Path, current: Chart) -> Bool {
  any file_changes.snapshot(from, _) returned seen {
    from == path and seen.bytes is some(held) and held == chart_file.encode(current)
  }
}

// A new chart that she hasn't touched gets no file, unless `needs_file` asks for one.
pub fn Keeper.save(edit self, history: History, needs_file: Bool = false) {
  // The chart counts as saved only once it has been.
  claim succeeds == @is_saved(history)

  // This spells out "had changes" without `is_saved`, which the code relies on too.
  claim if succeeds {
    has_written(@path, history.chart.value)
      or old @last_save == :succeeded(history.revision)
      or (old @last_save == :not_tried and history.revision == 0)
  }

  // Once she has changed the chart, it counts as saved only if the file holds it now.
  claim if succeeds and history.revision != 0 {
    has_written(@path, history.chart.value) or has_read_back(@path, history.chart.value)
  }

  if not @needs_writing(history, needs_file) { return }
  @file.save(@path, history.chart.value) catch e {
    @last_save = :failed
    fail e
  }

  @last_save = :succeeded(history.revision)
}

// Fails if the chart can be neither saved nor copied.
pub fn Keeper.save_or_rescue(edit self, history: History) {
  claim if succeeds {
    last Keeper.save returned _ or last chart_file.rescue returned _
  }

  claim before chart_file.rescue(kept) { kept == history.chart.value }

  @save(history) catch e {
    name = chart_file.rescue(history.chart.value) catch also {
      fail Failure { message: "the latest changes are lost: {e}, and {also}" }
    }

    @rescued = Failure { message: "can't save the chart, so it's in {name}: {e}" }
  }
}

// Saves what's left, however the program ended. Fails unless the chart is in its own file.
pub fn Keeper.finish(edit self, history: History) {
  claim if succeeds { last Keeper.save returned _ }
  claim old @rescued is not none or Keeper.save_or_rescue called

  if @rescued is none { @save_or_rescue(history) }
  if @rescued is some(failure) { fail failure }
}
