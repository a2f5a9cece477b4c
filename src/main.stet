// stitch FILE [--pdf OUT]
//
// Charts cross stitch on the terminal. The chart is saved in FILE as it changes. This file reads
// the command line, and has the claims that cover the whole program.
import cli
import file_changes
import io
import sockets
import terminal
import extra/term_ui as ui
import ./chart_file { ChartFile }
import ./ending
import ./keeper { Keeper }
import ./pdf_file
import ./session { Session }

// Charts cross stitch. FILE is opened if it's there, and saved as you work. Press ? for the keys.
data Options {
  file: cli.File,
  pdf: cli.File?,  // print to OUT, and not to FILE.pdf in the working folder
}

Options is cli.Cli { file as "FILE", pdf as "--pdf OUT" }

// A file is written in only three ways: by a save that finds it unchanged, under a name that's
// free, or by a print, which has just seen that it isn't a chart.
claim never uses files except [
  chart_file.open,
  chart_file.is_chart,
  file_changes.snapshot,
  io.is_within,
  file_changes.Snapshot.replace_if_unchanged,
  io.save_new,
  io.save,
]

claim never uses file_changes.Snapshot.replace_if_unchanged except [ChartFile.save]
claim never uses io.save except [pdf_file.print]

// Keys quit in only one place, which keeps her chart first.
claim never uses ui.quit except [Session.carry_out]

// Nothing sets a time limit for ending until her chart has been seen to, since no limit suits every
// chart and machine. These are the only two calls here that can set one.
claim never uses Signals.catch except [terminal.full_screen, sockets.ignore_signals]
claim before terminal.full_screen(grace, _) { grace == forever }
claim before Signals.exit_with_signal(_) { Keeper.finish returned _ or Keeper.finish failed _ }

fn main() -> u8 {
  options = cli.read<Options>("stitch") catch e { return cli.report(e) }
  name = options.file.text().split('/').last() else panic("a split has at least one part")
  pdf_path: Path = if options.pdf is some(out) { out.path() } else { "./{name}.pdf" }
  opened = session.open(options.file.path(), pdf_path) catch failure { return failure.report() }
  ending.run(opened)
}
