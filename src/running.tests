// Runs the real main on a simulated machine, for tests.
import tasks
import extra/tui
import server/scenarios { HostProcess, becomes_true, read_file_bytes, remove_file, start_command }

pub fn screen(program: HostProcess) -> Text {
  var pane = tui.Pane.new(80, 24, 0)
  _ = pane.push(program.terminal_output().bytes)
  pane.frame(0).text()
}

// Types the keys, and waits for the screen to show the text.
pub fn press(program: HostProcess, keys: Str, expected: Str) {
  program.type_text(keys)
  expect becomes_true(5s, () => screen(program).contains(expected))
}

pub fn start(arguments: Str, expected: Str) -> HostProcess {
  program = start_command(arguments, has_terminal: true)
  press(program, "", expected)
  program
}

// Types the keys, and returns the exit code, or none if the program keeps running.
pub fn quit(program: HostProcess, keys: Str) -> Int? {
  program.type_text(keys)
  program.wait_for_exit(5s)
}

// The chart is saved every two seconds, so this is just long enough.
pub fn wait_for_save() { _ = tasks.sleep(2100ms) }

// Makes a chart with these keys, and returns its file's bytes.
pub fn saved_after(keys: Str) -> List<u8> {
  expect quit(start("other.stitch", " 0 stitches"), "{keys}q") == 0
  saved = read_file_bytes("other.stitch") else panic("it wasn't saved")
  remove_file("other.stitch")
  saved
}

// Each way to end the program, with its exit code if all is well. A signal has 128 plus its number.
pub table WayOut | exit_code: Int {
  q              | 0
  capital_q      | 0
  control_c      | 130
  terminate      | 143
  hang_up        | 129
  interrupt      | 130
  quit_signal    | 131
  kill           | 137
}

// One that lets the program save first.
pub type GentleWayOut = WayOut where it is not :kill

pub fn leave(program: HostProcess, way: WayOut) {
  match way {
    :q => program.type_text("q")
    :capital_q => program.type_text("Q")
    :control_c => program.type_text("\x03")
    :terminate => program.signal(:term)
    :hang_up => program.signal(:hup)
    :interrupt => program.signal(:int)
    :quit_signal => program.signal(:quit)
    :kill => program.signal(:kill)
  }
}

pub fn gentle_ways_out() -> List<WayOut> { WayOut.all.filter(way => way is not :kill) }
