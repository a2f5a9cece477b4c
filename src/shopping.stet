// Estimates the thread and the fabric that a chart needs.
import ./chart { Chart }
import ./setup { Fabric, Setup }
import ./totals { Total }

// The thread that a stitch takes, front and back, in thousandths of a square. A half stitch is a
// diagonal on the front and a side on the back, and a full one is two of those.
const half_stitch = 1415 + 1000
const full_stitch = 2 * half_stitch

// A backstitch runs twice as far on the back as on the front.
const back_factor = 3

// Half as much again goes on starts, ends, carries and the thickness of the fabric.
const allowance_percent = 150

// A skein is 8 m of six strands.
const skein_strand_mm = 8000 * 6

// Bare fabric on each side of the design, for the hoop and the frame.
pub const margin_inches = 3

pub data Item {
  total: Total,
  // The length of single strands, laid end to end.
  strand_mm: Int,
  skeins: Int,
}

// The rule in NOTES.md, rounded up to a millimeter. In thousandths of a square, a cross takes
// 4,830, a half stitch 2,415 and a backstitch three times its length. With half as much again,
// that's 0.0381 mm for each thousandth of an inch.
spec fn is_estimate(strand_mm: Int, total: Total, fabric: Fabric) -> Bool {
  worked = (total.full * 4830 + total.half * 2415) * fabric.strands
    + total.back_length * 3 * fabric.back_strands
  (strand_mm - 1) * fabric.count * 10_000
    < worked * fabric.over * 381
    <= strand_mm * fabric.count * 10_000
}

// Lists the threads that have stitches, in the palette's order.
pub fn list(planned: Chart) -> List<Item> {
  // The key and the shopping list are made from this, and between them its items have each stitch.
  claim result.sum(each => each.total.full + each.total.half + each.total.back)
    == planned.by_place.size
  claim every each in result { each.skeins * 48_000 >= each.strand_mm }

  // Each item has its own thread's counts, and the thread that those take on this chart's fabric.
  claim every each in result {
    planned.setup.palette.threads.has(each.total.thread)
      and totals.is_exact(each.total, planned.stitches())
      and is_estimate(each.strand_mm, each.total, planned.setup.fabric)
      and (each.skeins - 1) * 48_000 < each.strand_mm
  }

  // Whichever stitch she comes to, she has bought a skein for it, and it has one row in the key.
  claim every stitch in planned.stitches() {
    result.any(each => each.total.thread.symbol == stitch.thread and each.skeins >= 1)
  }

  claim every i in 0..result.size {
    every j in 0..i {
      result[i].total.thread.symbol != result[j].total.thread.symbol
    }
  }

  // Nor does she buy a thread that she has no use for.
  claim every each in result { each.total.full + each.total.half + each.total.back > 0 }

  totals.by_thread(planned)
    .filter(total => total.count() > 0)
    .map(total => item(total, planned.setup.fabric))
}

fn item(total: Total, fabric: Fabric) -> Item {
  claim result.total == total and is_estimate(result.strand_mm, total, fabric)

  // The skeins hold at least the estimate, and one fewer wouldn't.
  claim (result.skeins - 1) * 48_000 < result.strand_mm <= result.skeins * 48_000

  // She's never told to buy none of a thread that she needs.
  claim if total.full + total.half + total.back_length > 0 { result.skeins >= 1 }

  // The estimate always covers the strands that show on the front, where a diagonal is over 1.41
  // squares and a square is 25.4 mm * over / count.
  claim result.strand_mm * fabric.count * 10_000
    >= (
      (total.full * 2 + total.half) * 1414 * fabric.strands
        + total.back_length * fabric.back_strands
    ) * fabric.over * 254

  crosses = (total.full * full_stitch + total.half * half_stitch) * fabric.strands
  outline = total.back_length * back_factor * fabric.back_strands

  // A square is `over / count` inches, and an inch is 254 tenths of a millimeter.
  scaled = (crosses + outline) * fabric.over * 254 * allowance_percent
  strand_mm = scaled.ceil_div(1000 * fabric.count * 10 * 100)
  Item { total, strand_mm, skeins: strand_mm.ceil_div(skein_strand_mm) }
}

// The length as it comes off the skein, with all six strands, rounded up.
pub fn Item.length_text(self) -> Text { "{tenths(@strand_mm.ceil_div(6 * 100))} m" }

// The size of the chart on its fabric with so many inches on each side, rounded up.
pub fn size_text(of: Setup, margin: Int) -> Text {
  (count, over) = (of.fabric.count, of.fabric.over)
  threads = [of.width * over + 2 * margin * count, of.height * over + 2 * margin * count]
  inches = threads.map(each => tenths((each * 10).ceil_div(count)))
  centimeters = threads.map(each => tenths((each * 254).ceil_div(count * 10)))
  "{inches.join(" × ")} in ({centimeters.join(" × ")} cm)"
}

pub fn fabric_text(fabric: Fabric) -> Text {
  if fabric.over == 1 { "{fabric.count}-count" } else { "{fabric.count}-count, over {fabric.over}" }
}

fn tenths(amount: Int) -> Text { "{amount / 10}.{amount % 10}" }
