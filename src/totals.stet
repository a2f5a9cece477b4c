// Counts each thread's stitches.
import ./chart { Chart }
import ./palette { Thread }
import ./stitches { Segment, Stitch }

pub data Total {
  thread: Thread,
  full: Size = 0,
  half: Size = 0,
  back: Size = 0,
  // The length of the backstitches on the front, in thousandths of a square.
  back_length: Size = 0,
}

pub fn Total.count(self) -> Int { @full + @half + @back }

pub spec fn is_exact(total: Total, all: [Stitch]) -> Bool {
  total.full == all.count(each => each.thread == total.thread.symbol and each.shape is :full(_))
    and total.half
      == all.count(each => each.thread == total.thread.symbol and each.shape is :half(_, _))
    and total.back
      == all.count(each => each.thread == total.thread.symbol and each.shape is :back(_))
    and total.back_length == all.sum(each => {
      if each.thread == total.thread.symbol and each.shape is :back(line) {
        length(line)
      } else {
        0
      }
    })
}

// Returns a total for each thread of the palette, in its order.
pub fn by_thread(counted: Chart) -> List<Total> {
  claim result.map(total => total.thread) == counted.setup.palette.threads
  claim every total in result { is_exact(total, counted.stitches()) }

  // Each stitch's thread has a total that counts it, and no thread has two.
  claim every stitch in counted.stitches() {
    any total in result {
      total.thread.symbol == stitch.thread and total.full + total.half + total.back > 0
    }
  }

  claim every i in 0..result.size {
    every j in 0..i { result[i].thread.symbol != result[j].thread.symbol }
  }

  claim every total in result { total.back_length >= total.back }

  // No stitch is left out, or counted under two threads or two kinds.
  claim result.sum(total => total.full + total.half + total.back) == counted.by_place.size

  (all, threads) = (counted.stitches(), counted.setup.palette)
  var found = threads.threads.map(thread => Total { thread })
  for at, stitch in all {
    invariant found.sum(total => total.full + total.half + total.back) == at

    found[threads.position(stitch.thread)].add(stitch)
  }

  found
}

fn Total.add(edit self, stitch: Stitch) {
  match stitch.shape {
    :full(_) => @full += 1
    :half(_, _) => @half += 1
    :back(line) => {
      @back += 1
      @back_length += length(line)
    }
  }
}

// In thousandths of a square, rounded up.
fn length(line: Segment) -> Int {
  claim result >= 1000
  claim (result - 1) * (result - 1) < 1_000_000 * squared_length(line) <= result * result

  (across, down) = (line.to.x - line.from.x, line.to.y - line.from.y)
  squared = (across * across + down * down) * 1_000_000
  root = squared.isqrt()
  if root * root == squared { root } else { root + 1 }
}

spec fn squared_length(line: Segment) -> Int {
  (line.to.x - line.from.x) * (line.to.x - line.from.x)
    + (line.to.y - line.from.y) * (line.to.y - line.from.y)
}
