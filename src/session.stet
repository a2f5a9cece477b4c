// An open chart. This joins the screen to the work that needs files, which the view only asks for.
import extra/term_ui as ui
import ./app { App, Message, Request }
import ./chart_file
import ./keeper { Keeper }
import ./pdf_file
import ./view

const save_interval = 2s

pub type Session { app: App, keeper: Keeper, pdf_path: Path }

pub fn open(chart_path: Path, pdf_path: Path) -> Session {
  (kept, opened) = keeper.open(chart_path)
  Session { app: App(opened), keeper: kept, pdf_path }
}

// This runs again after every key or timer.
pub fn Session.show(edit self) {
  view.show(edit @app)
  @save_when_due()
  if @app.request.take() is some(request) { @carry_out(request) }
}

// Saves or rescues what's left, once the screen has closed.
pub fn Session.finish(edit self) {
  claim if succeeds { Keeper.finish returned _ } else { Keeper.finish failed _ }

  // What's saved or rescued is the chart that she's editing.
  claim before Keeper.save(_, given, _) { identical(given, old @app.editor.history) }
  claim before chart_file.rescue(kept) { kept == old @app.editor.chart() }

  @keeper.finish(@app.editor.history)
}

fn Session.is_saved(self) -> Bool { @keeper.is_saved(@app.editor.history) }

fn Session.save_when_due(edit self) {
  if @is_saved() { return }

  // Saving the largest chart takes longer than an arrow may, so under a piece it's done as part of
  // the key that called for it. A save that has failed waits for the timer.
  is_urgent = @app.editor.piece() is not none and @app.warning.is_empty()
  if is_urgent or ui.every("save", save_interval) { @save_or_warn() }
}

// A failure stays on the screen until a save succeeds.
fn Session.save_or_warn(edit self, needs_file: Bool = false) {
  claim @is_saved() == (last Keeper.save returned _)
  claim before Keeper.save(_, given, _) { identical(given, old @app.editor.history) }

  @app.warning.clear()
  @keeper.save(@app.editor.history, needs_file) catch e {
    @app.warning = if e.reason is :changed {
      "Not saved: something else changed the file. Q quits and keeps a copy."
    } else {
      "Not saved (Q keeps a copy): {e.unquoted()}"
    }
  }
}

fn Session.carry_out(edit self, request: Request) {
  // No key that's handled here quits before her chart is in its file, or in a copy.
  claim before ui.quit() {
    last Keeper.save returned _ or last chart_file.rescue returned _
  }

  // What's saved or rescued is the chart that she's editing.
  claim before Keeper.save(_, given, _) { identical(given, old @app.editor.history) }
  claim before chart_file.rescue(kept) { kept == old @app.editor.chart() }

  match request {
    :print => {
      // Even an untouched chart is saved first, so that its file can be recognized under any name.
      @save_or_warn(needs_file: true)
      @app.message = pdf_file.print(@app.editor.chart(), @keeper.path, @pdf_path)
    }
    :quit => {
      @save_or_warn()
      if @is_saved() { ui.quit() }
    }
    :quit_with_copy => {
      @keeper.save_or_rescue(@app.editor.history) catch _ {
        @app.message = Message {
          text: "No copy could be kept in this folder. Ctrl-C quits, and loses the changes.",
        }

        return
      }

      ui.quit()
    }
  }
}
