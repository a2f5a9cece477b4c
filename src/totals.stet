// Counts each thread's stitches.
import ./chart { Chart }
import ./palette { Thread }
import ./stitches { Segment, Stitch }

pub data Total {
  thread: Thread,
  full: Size = 0,
  half: Size = 0,
  back: Size = 0,
  // The length of the backstitches on the front, in thousandths of a square.
  back_length: Size = 0,
}

pub fn Total.count(self) -> Int { @full + @half + @back }

spec fn is_exact(total: Total, all: [Stitch]) -> Bool {
  total.full == all.count(each => each.thread == total.thread.symbol and each.shape is :full(_))
    and total.half
      == all.count(each => each.thread == total.thread.symbol and each.shape is :half(_, _))
    and total.back
      == all.count(each => each.thread == total.thread.symbol and each.shape is :back(_))
}

// Returns a total for each thread of the palette, in its order.
pub fn by_thread(counted: Chart) -> List<Total> {
  claim result.map(total => total.thread) == counted.setup.palette.threads
  claim every total in result { is_exact(total, counted.stitches()) }

  // No stitch is left out, or counted under two threads or two kinds.
  claim result.sum(total => total.full + total.half + total.back) == counted.by_place.size

  (all, threads) = (counted.stitches(), counted.setup.palette)
  var found = threads.threads.map(thread => Total { thread })
  for at, stitch in all {
    invariant found.sum(total => total.full + total.half + total.back) == at

    found[threads.position(stitch.thread)].add(stitch)
  }

  found
}

fn Total.add(edit self, stitch: Stitch) {
  match stitch.shape {
    :full(_) => @full += 1
    :half(_, _) => @half += 1
    :back(line) => {
      @back += 1
      @back_length += length(line)
    }
  }
}

// In thousandths of a square, rounded up.
fn length(line: Segment) -> Int {
  (across, down) = (line.to.x - line.from.x, line.to.y - line.from.y)
  squared = (across * across + down * down) * 1_000_000
  root = squared.isqrt()
  if root * root == squared { root } else { root + 1 }
}
