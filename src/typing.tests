// Runs the view with no terminal, for tests.
import extra/term_ui as ui
import extra/tui { Frame }
import ./app { App }
import ./chart { Chart }
import ./setup
import ./stitches { Stitch }
import ./view

pub const up = "\x1b[A"
pub const down = "\x1b[B"
pub const right = "\x1b[C"
pub const left = "\x1b[D"
pub const far_right = "\x1b[1;2C"
pub const far_down = "\x1b[1;2B"
pub const page_up = "\x1b[5~"
pub const page_down = "\x1b[6~"
pub const backspace = "\x7f"
pub const delete = "\x1b[3~"
pub const clear = "\x15"  // Ctrl-U
pub const escape = "\x1b"

// The fields of the form that s opens, from the top down.
pub table Setting | label: Str {
  title           | "Title"
  width           | "Width"
  height          | "Height"
  fabric_count    | "Fabric count"
  stitched_over   | "Stitched over"
  fabric_color    | "Fabric color"
  strands         | "Strands"
  back_strands    | "Back strands"
  carry           | "Carry"
  paper           | "Paper"
  print_size      | "Print size"
  page_overlap    | "Page overlap"
}

// The keys that open the form, retype these settings and press Enter. List them from the top down.
pub fn set_all(changes: [(Setting, Str)]) -> Text {
  var keys = "s", row = 0
  for (setting, text) in changes {
    keys.add("{down.repeat(Int(setting) - row)}{clear}{text}")
    row = Int(setting)
  }

  "{keys}\r"
}

pub fn set(setting: Setting, text: Str) -> Text { set_all([(setting, text)]) }

pub data Sitting { state: App, session: ui.Session }

pub fn Sitting.new(start: Chart, size: (Int, Int) = (80, 24)) -> Sitting {
  Sitting { state: App(start), session: ui.Session.new(size) }
}

// Starts on a new chart, as the program does. Its one thread is DMC 321, with the first symbol.
pub fn new_chart() -> Sitting { Sitting(Chart(setup.starting())) }

pub fn Sitting.frame(edit self) -> Frame {
  @session.render((edit provider) => with ui.View = edit provider { view.show(edit @state) })
}

// Types the keys, and returns the text on the screen.
pub fn Sitting.press(edit self, keys: Str) -> Text {
  @session.send_keys(keys, uses_alt: false)
  @frame().text()
}

pub fn Sitting.chart(self) -> read Chart { @state.editor.chart() }

// Whether these are the chart's stitches, in any order.
pub fn Sitting.has_just(self, all: [Stitch]) -> Bool {
  @chart().by_place == Map.of(all, stitch => (stitch.place(), stitch))
}

// The text on the screen that's in reverse video, as the thread in the needle is.
pub fn Sitting.highlighted(edit self) -> Text {
  @frame()
    .runs()
    .flat_map(row => row.filter(run => run.style.reverse))
    .map(run => run.text)
    .join("")
    .trim()
}
