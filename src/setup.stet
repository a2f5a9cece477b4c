// Everything about a chart but its stitches.
import ./palette { Palette }
import ./stitches { max_side }

pub type Side = Int where 1 <= it <= max_side

pub data Setup {
  title: Text = "Sampler",
  width: Side = 60,
  height: Side = 40,
  palette: Palette = Palette.new(),
}
