// Everything about a chart but its stitches.
import ./palette { Floss, Palette }
import ./shades { Rgb, hex }
import ./stitches { Kind, max_side }

pub type Side = Int where 1 <= it <= max_side

pub type Count = Int where 1 <= it <= 99
pub type Over = Int where 1 <= it <= 4

// A skein of stranded cotton has six.
pub type Strands = Int where 1 <= it <= 6

// The fabric has `count` threads to the inch, and a square of the chart is `over` threads wide.
pub data Fabric {
  count: Count = 14,
  over: Over = 1,
  color: Rgb = Rgb { red: 247, green: 243, blue: 232 },
  strands: Strands = 2,
  back_strands: Strands = 1,
}

pub fn Fabric.strands_for(self, kind: Kind) -> Strands {
  match kind {
    :full | :half => @strands
    :back => @back_strands
  }
}

// How many squares she'll carry thread across the back of the fabric.
pub type Carry = Int where 0 <= it <= 20

// In points, of which there are 72 to the inch.
pub table Paper | width: Int | height: Int {
  a4            | 595        | 842
  letter        | 612        | 792
}

// How many squares of its own a page has.
pub table Scale | columns: Side | rows: Side {
  normal        | 50            | 60
  large         | 30            | 40
}

// How many columns and rows a page repeats from the pages before it.
pub type Overlap = Int where 0 <= it <= 5

pub data Printing { paper: Paper = :a4, scale: Scale = :normal, overlap: Overlap = 3 }

pub data Setup {
  title: Text = "Sampler",
  width: Side = 60,
  height: Side = 40,
  fabric: Fabric = Fabric {},
  carry: Carry = 3,
  printing: Printing = Printing {},
  palette: Palette = Palette.new(),
}

// The setup of a new chart, which fits on one page and has a thread to start on.
pub fn starting() -> Setup {
  var threads = Palette.new()
  _ = threads.add(Floss { code: "DMC 321", name: "Red", color: hex(0xc72b3b) }) catch _ {
    panic("an empty palette has room")
  }

  Setup { width: 40, height: 60, palette: threads }
}
