// stitch FILE [--pdf OUT]
//
// Charts cross stitch on the terminal. The chart is saved in FILE as it changes.
import cli
import file_changes
import io
import screen_io { ScreenIo }
import sockets
import tasks
import terminal
import unix { SignalKind }
import extra/term_ui as ui
import ./chart_file { ChartFile }
import ./failure { Failure }
import ./keeper { Keeper }
import ./pdf_file
import ./session { Session }

// Charts cross stitch. FILE is opened if it's there, and saved as you work. Press ? for the keys.
data Options {
  file: cli.File,
  pdf: cli.File?,  // print to OUT, and not to FILE.pdf in the working folder
}

Options is cli.Cli { file as "FILE", pdf as "--pdf OUT" }

// A file is written in only three ways: by a save that finds it unchanged, under a name that's
// free, or by a print, which has just seen that it isn't a chart.
claim never uses files except [
  chart_file.open,
  chart_file.is_chart,
  file_changes.snapshot,
  io.is_within,
  file_changes.Snapshot.replace_if_unchanged,
  io.save_new,
  io.save,
]

claim never uses file_changes.Snapshot.replace_if_unchanged except [ChartFile.save]
claim never uses io.save except [pdf_file.print]

// Keys quit in only one place, which keeps her chart first.
claim never uses ui.quit except [Session.carry_out]

// Nothing sets a time limit for ending until her chart has been seen to, since no limit suits every
// chart and machine. These are the only two calls here that can set one.
claim never uses Signals.catch except [terminal.full_screen, sockets.ignore_signals]
claim before terminal.full_screen(grace, _) { grace == forever }
claim before Signals.exit_with_signal(_) { Keeper.finish returned _ or Keeper.finish failed _ }

// Runs `f`, and cancels it at SIGINT, which goes in `received`. That gets no further, since
// `full_screen` would end the program at a second one, even with her chart unsaved. It has to see
// the other signals, or they couldn't end a program that's suspended.
fn until_interrupt(edit received: SignalKind?, f: fn() -> ui.Ending) -> ui.Ending {
  sockets.ignore_signals([:int], () => sockets.receive_signals([:int], signals => {
    tasks.cancel_when_with(edit received, f, (edit first) => { first = signals.next() })
  }))
}

fn run(edit state: Session, edit received: SignalKind?) -> ui.Ending {
  // However the screen closes, her chart is seen to.
  claim Keeper.finish returned _ or (fails and Keeper.finish failed _)

  screen_options = ui.Options { uses_mouse: false, uses_alt: false }
  (ending, signal) = terminal.full_screen(forever, screen => with ScreenIo = screen.io() {
    until_interrupt(edit received, () => {
      ui.run(
        edit state,
        screen_options,
        (edit draft, edit provider) => with ui.View = edit provider { draft.show() },
      )
    })
  }) catch e {
    state.finish()
    fail Failure { message: "can't use the terminal: {e}" }
  }

  received = signal else received
  state.finish()
  ending
}

fn main() -> u8 {
  options = cli.read<Options>("stitch") catch e { return cli.report(e) }
  name = options.file.text().split('/').last() else panic("a split has at least one part")
  pdf_path: Path = if options.pdf is some(out) { out.path() } else { "./{name}.pdf" }
  var state = session.open(options.file.path(), pdf_path) catch failure { return failure.report() }
  var received: SignalKind? = none

  // From here on a signal can close the screen, but can't cut short what comes after that.
  exit_code = sockets.ignore_signals([:int, :term, :hup, :quit], () => {
    ending = run(edit state, edit received) catch failure { return failure.report() }

    match ending {
      :quit => 0
      :interrupted => 130  // as a shell reports Ctrl-C
    }
  })

  // If a signal stopped the program, it exits by that signal once main has returned.
  if received is some(signal) { Signals.exit_with_signal(signal) }
  exit_code
}
