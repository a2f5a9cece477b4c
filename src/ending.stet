// Runs a session on the terminal, and sees to her chart however that ends. All that the program
// does about signals is here.
//
// SIGINT, SIGTERM, SIGHUP and SIGQUIT each close the screen. The chart is then saved or rescued,
// however long that takes and whatever signals follow, and the program ends by the signal.
import screen_io { ScreenIo }
import sockets
import tasks
import terminal
import unix { SignalKind }
import extra/term_ui as ui
import ./failure { Failure }
import ./keeper { Keeper }
import ./session { Session }

// Why the screen closed. It's `interrupted` by Ctrl-C, or by a signal.
type Cause = quit | interrupted | no_terminal(Failure)

// Returns the exit code, which counts only if no signal came.
pub fn run(take current: Session) -> u8 {
  // However the screen closes, her chart is seen to, and a failure to keep it isn't passed over.
  claim Keeper.finish returned _ or (Keeper.finish failed _ and Failure.report called)

  // The screen takes these signals while it's open. Any that come later are dropped.
  (exit_code, signal) = sockets.ignore_signals([:int, :term, :hup, :quit], () => {
    (cause, closed_by) = show_until_closed(edit current)
    (finish(edit current, cause), closed_by)
  })

  // This takes effect once main has returned.
  if signal is some(received) { Signals.exit_with_signal(received) }
  exit_code
}

// Returns why the screen closed, and the signal that closed it, if one did.
fn show_until_closed(edit current: Session) -> (Cause, SignalKind?) {
  // `full_screen` would kill the program at a second SIGINT, even with her chart unsaved, so that
  // signal is kept from it. It has to see the other three, or they couldn't end a program that's
  // suspended.
  var interrupt: SignalKind? = none
  (outcome, other_signal) = terminal.full_screen(forever, screen => with ScreenIo = screen.io() {
    intercept_interrupt(edit interrupt, () => show(edit current))
  }) catch e {
    return (:no_terminal(Failure { message: "can't use the terminal: {e}" }), interrupt)
  }

  // So a signal turns up in one of two places. If both kinds came, SIGINT is the weaker request.
  (if outcome is :quit { :quit } else { :interrupted }, other_signal else interrupt)
}

// Runs `f`, and cancels it at SIGINT, which goes in `interrupt`. Receiving a signal doesn't hide it
// from the caller, so it's ignored as well.
fn intercept_interrupt(edit interrupt: SignalKind?, f: fn() -> ui.Ending) -> ui.Ending {
  sockets.ignore_signals([:int], () => sockets.receive_signals([:int], signals => {
    tasks.cancel_when_with(edit interrupt, f, (edit first) => { first = signals.next() })
  }))
}

fn show(edit current: Session) -> ui.Ending {
  options = ui.Options { uses_mouse: false, uses_alt: false }
  ui.run(edit current, options, (edit draft, edit provider) => with ui.View = edit provider {
    draft.show()
  })
}

// Saves or rescues the chart, reports anything that went wrong, and returns the exit code.
fn finish(edit current: Session, cause: Cause) -> u8 {
  current.finish() catch failure { return failure.report() }
  match cause {
    :quit => 0
    :interrupted => 130  // as a shell reports Ctrl-C
    :no_terminal(failure) => failure.report()
  }
}
