// stitch FILE [--pdf OUT]
//
// Charts cross stitch on the terminal. The chart is saved in FILE as it changes.
import cli
import file_changes
import io
import screen_io { ScreenIo }
import sockets
import tasks
import terminal
import unix { SignalKind }
import extra/term_ui as ui
import ./app { App, Message }
import ./chart { Chart }
import ./chart_file { ChartFile }
import ./failure { Failure }
import ./keeper { Keeper }
import ./printout
import ./view

// Charts cross stitch. FILE is opened if it's there, and saved as you work. Press ? for the keys.
data Options {
  file: cli.File,
  pdf: cli.File?,  // print to OUT, and not to FILE.pdf in the working folder
}

Options is cli.Cli { file as "FILE", pdf as "--pdf OUT" }

// A file is written in only three ways: by a save that finds it unchanged, under a name that's
// free, or by a print, which has just seen that it isn't a chart.
claim never uses files except [
  chart_file.open,
  chart_file.is_chart,
  file_changes.snapshot,
  io.is_within,
  file_changes.Snapshot.replace_if_unchanged,
  io.save_new,
  io.save,
]

claim never uses file_changes.Snapshot.replace_if_unchanged except [ChartFile.save]
claim never uses io.save except [print]

// Keys quit in only one place, which keeps her chart first.
claim never uses ui.quit except [State.serve]

// Nothing sets a time limit for ending until her chart has been seen to, since no limit suits every
// chart and machine. These are the only two calls here that can set one.
claim never uses Signals.catch except [terminal.full_screen, sockets.ignore_signals]
claim before terminal.full_screen(grace, _) { grace == forever }
claim before Signals.exit_with_signal(_) { Keeper.finish returned _ or Keeper.finish failed _ }

const save_interval = 2s

type State { app: App, keeper: Keeper }

fn State.is_saved(self) -> Bool { @keeper.is_saved(@app.editor.history) }

// A failure stays on the screen until a save succeeds.
fn State.save_or_warn(edit self, needs_file: Bool = false) {
  claim @is_saved() == (last Keeper.save returned _)

  @app.warning.clear()
  @keeper.save(@app.editor.history, needs_file) catch e {
    @app.warning = if e.reason is :changed {
      "Not saved: something else changed the file. Q quits and keeps a copy."
    } else {
      "Not saved (Q keeps a copy): {e.unquoted()}"
    }
  }
}

// Returns what to tell the user.
fn print(current: Chart, path: Path, pdf_path: Path) -> Message {
  claim before io.save(target, _, _) { last chart_file.is_chart(target) returned false }

  made = printout.make(current)
  {
    // A chart that couldn't be saved may have no file, so its name is compared too.
    if io.is_within(pdf_path, path) or chart_file.is_chart(pdf_path) {
      return Message { text: "Not printed: the PDF would replace a chart." }
    }

    io.save(pdf_path, made.pdf)
  } catch e {
    return Message { text: "Not printed: {e.unquoted()}" }
  }

  Message {
    text: "Printed {made.page_count.with_noun("page", "pages")} to {pdf_path.display()}",
    caution: made.lost.warning(),
  }
}

// Does the work that needs files, which the view leaves to this module.
fn State.serve(edit self, pdf_path: Path) {
  // No key that's handled here quits before her chart is in its file, or in a copy.
  claim before ui.quit() {
    last Keeper.save returned _ or last chart_file.rescue returned _
  }

  // Saving the largest chart takes longer than an arrow may, so under a piece it's done as part of
  // the key that called for it. A save that has failed waits for the timer.
  is_urgent = @app.editor.selection is some(:piece(_)) and @app.warning.is_empty()
  if not @is_saved() and (is_urgent or ui.every("save", save_interval)) { @save_or_warn() }
  match @app.request.take() else return {
    :print => {
      // Even an untouched chart is saved first, so that its file can be recognized under any name.
      @save_or_warn(needs_file: true)
      @app.message = print(@app.editor.chart(), @keeper.path, pdf_path)
    }
    :quit => {
      @save_or_warn()
      if @is_saved() { ui.quit() }
    }
    :quit_with_copy => {
      @keeper.save_or_rescue(@app.editor.history) catch _ {
        @app.message = Message {
          text: "No copy could be kept in this folder. Ctrl-C quits, and loses the changes.",
        }

        return
      }

      ui.quit()
    }
  }
}

// Runs `f`, and cancels it at SIGINT, which goes in `received`. That gets no further, since
// `full_screen` would end the program at a second one, even with her chart unsaved. It has to see
// the other signals, or they couldn't end a program that's suspended.
fn until_interrupt(edit received: SignalKind?, f: fn() -> ui.Ending) -> ui.Ending {
  sockets.ignore_signals([:int], () => sockets.receive_signals([:int], signals => {
    tasks.cancel_when_with(edit received, f, (edit first) => { first = signals.next() })
  }))
}

fn run(edit state: State, edit received: SignalKind?, pdf_path: Path) -> ui.Ending {
  // However the screen closes, her chart is seen to.
  claim Keeper.finish returned _ or (fails and Keeper.finish failed _)

  screen_options = ui.Options { uses_mouse: false, uses_alt: false }
  (ending, signal) = terminal.full_screen(forever, screen => with ScreenIo = screen.io() {
    until_interrupt(edit received, () => {
      ui.run(
        edit state,
        screen_options,
        (edit draft, edit provider) => with ui.View = edit provider {
          view.show(edit draft.app)
          draft.serve(pdf_path)
        },
      )
    })
  }) catch e {
    state.keeper.finish(state.app.editor.history)
    fail Failure { message: "can't use the terminal: {e}" }
  }

  received = signal else received
  state.keeper.finish(state.app.editor.history)
  ending
}

fn main() -> u8 {
  options = cli.read<Options>("stitch") catch e { return cli.report(e) }
  name = options.file.text().split('/').last() else panic("a split has at least one part")
  pdf_path: Path = if options.pdf is some(out) { out.path() } else { "./{name}.pdf" }
  (kept, opened) = keeper.open(options.file.path()) catch failure { return failure.report() }
  var state = State { app: App(opened), keeper: kept }
  var received: SignalKind? = none

  // From here on a signal can close the screen, but can't cut short what comes after that.
  exit_code = sockets.ignore_signals([:int, :term, :hup, :quit], () => {
    ending = run(edit state, edit received, pdf_path) catch failure { return failure.report() }

    match ending {
      :quit => 0
      :interrupted => 130  // as a shell reports Ctrl-C
    }
  })

  // If a signal stopped the program, it exits by that signal once main has returned.
  if received is some(signal) { Signals.exit_with_signal(signal) }
  exit_code
}
