// Everything about a chart but its stitches.
import ./palette { Floss, Palette }
import ./shades { hex }
import ./stitches { max_side }

pub type Side = Int where 1 <= it <= max_side

pub data Setup {
  title: Text = "Sampler",
  width: Side = 60,
  height: Side = 40,
  palette: Palette = Palette.new(),
}

// The setup of a new chart, with a thread to start on.
pub fn starting() -> Setup {
  var threads = Palette.new()
  _ = threads.add(Floss { code: "DMC 321", name: "Red", color: hex(0xc72b3b) }) catch _ {
    panic("an empty palette has room")
  }

  Setup { palette: threads }
}
