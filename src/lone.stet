// Finds the stitches that would need a thread start of their own, and colors that would save it.
import ./setup { Carry, Fabric, Setup }
import ./stitches { Point, Stitch, max_side }
import ./symbols { Symbol }

// Whether the needle can be at this hole for this stitch. A half stitch counts for all four corners
// of its square.
spec fn has_hole(stitch: Stitch, hole: Point) -> Bool {
  match stitch.shape {
    :full(at) | :half(at, _) => at.x <= hole.x <= at.x + 1 and at.y <= hole.y <= at.y + 1
    :back(line) => hole == line.from or hole == line.to
  }
}

spec fn is_near(p: Point, q: Point, carry: Int) -> Bool {
  (p.x - q.x) * (p.x - q.x) + (p.y - q.y) * (p.y - q.y) <= carry * carry
}

// Whether thread can be carried from a hole of one stitch to a hole of the other.
spec fn can_carry(a: Stitch, b: Stitch, carry: Int) -> Bool {
  any p: Point {
    any q: Point { has_hole(a, p) and has_hole(b, q) and is_near(p, q, carry) }
  }
}

// The rule: no other stitch of its color lies within the distance that she'll carry thread.
spec fn is_lone(all: [Stitch], at: Int, carry: Int) -> Bool {
  every other in 0..all.size {
    other == at or all[other].thread != all[at].thread or not can_carry(all[at], all[other], carry)
  }
}

// Returns the positions in `all` of the lone stitches.
pub fn find(all: [Stitch], carry: Carry) -> List<Size> {
  claim every at in result { at < all.size and is_lone(all, at, carry) }
  claim every at in 0..all.size {
    if is_lone(all, at, carry) { result.has(at) }
  }

  index = index_holes(all)
  var found = List<Size>()
  for at in 0..all.size {
    // So far, no stitch has been wrongly called lone.
    invariant every done in found { done < all.size and is_lone(all, done, carry) }

    // Nor has any been missed.
    invariant every done in 0..at {
      if is_lone(all, done, carry) { found.has(done) }
    }

    // Most stitches touch one of their color, which is much quicker to see.
    if has_company(index, all, at, 0) or has_company(index, all, at, carry) { continue }
    found.push(at)
  }

  found
}

// Returns the threads that could take over the stitch at this position, the most similar first.
pub fn offers(all: [Stitch], at: Size, of: Setup) -> List<Symbol> {
  require at < all.size
  claim every thread in result {
    thread != all[at].thread and can_share_needle(all, at, thread, of)
  }

  claim every thread: Symbol {
    if thread != all[at].thread and can_share_needle(all, at, thread, of) { result.has(thread) }
  }

  strands = of.fabric.strands_for(all[at].kind())
  var nearby = List<Symbol>()
  for other in all {
    if of.fabric.strands_for(other.kind()) != strands { continue }
    if other.thread != all[at].thread and are_in_reach(all[at], other, of.carry) {
      nearby.push_unique(other.thread)
    }
  }

  color = of.palette.floss(all[at].thread).color
  nearby.sorted_by(thread => color.difference(of.palette.floss(thread).color))
}

// Whether a needle that's threaded with this thread for another stitch could work this one too.
spec fn can_share_needle(all: [Stitch], at: Int, thread: Symbol, of: Setup) -> Bool {
  any other in 0..all.size {
    other != at
      and all[other].thread == thread
      and have_equal_strands(all[at], all[other], of.fabric)
      and can_carry(all[at], all[other], of.carry)
  }
}

// Backstitch has its own number of strands, and full and half stitches share the other.
spec fn have_equal_strands(a: Stitch, b: Stitch, fabric: Fabric) -> Bool {
  (a.shape is :back(_)) == (b.shape is :back(_)) or fabric.strands == fabric.back_strands
}

// Taking an offer for a lone stitch saves its thread start, and doesn't cost one anywhere else.
pub proof fn an_offer_helps(
  before: [Stitch],
  after: [Stitch],
  at: Size,
  thread: Symbol,
  of: Setup,
) {
  require at < before.size and is_lone(before, at, of.carry)
  require thread != before[at].thread and can_share_needle(before, at, thread, of)
  require after.size == before.size and after[at] == Stitch { ..before[at], thread }
  require every other in 0..before.size { other == at or after[other] == before[other] }
  claim not is_lone(after, at, of.carry)
  claim every other in 0..after.size {
    if is_lone(after, other, of.carry) { is_lone(before, other, of.carry) }
  }

  // She threads no needle for just that stitch, or for any other that needed none before.
  claim can_share_needle(after, at, after[at].thread, of)
  claim every other in 0..after.size {
    if can_share_needle(before, other, before[other].thread, of) {
      can_share_needle(after, other, after[other].thread, of)
    }
  }
}

fn are_in_reach(a: Stitch, b: Stitch, carry: Carry) -> Bool {
  claim result == can_carry(a, b, carry)

  (ours, theirs) = (holes(a), holes(b))
  ours.any(p => theirs.any(q => is_in_reach(p, q, carry)))
}

// A backstitch's two holes are each given twice.
fn holes(stitch: Stitch) -> [Point; 4] {
  claim every hole: Point { result.has(hole) == has_hole(stitch, hole) }

  match stitch.shape {
    :full(at) | :half(at, _) => [
      at,
      Point { x: at.x + 1, y: at.y },
      Point { x: at.x, y: at.y + 1 },
      Point { x: at.x + 1, y: at.y + 1 },
    ]
    :back(line) => [line.from, line.to, line.from, line.to]
  }
}

data ThreadAt { thread: Symbol, hole: Point }

// The positions of the first and the last stitch that have one thread at one hole. Those two are
// enough to tell whether any stitch but a given one does.
data Users { first: Size, last: Size }

spec fn is_user(all: [Stitch], at: Int, key: ThreadAt) -> Bool {
  0 <= at < all.size and all[at].thread == key.thread and has_hole(all[at], key.hole)
}

spec fn is_listed(index: Map<ThreadAt, Users>, key: ThreadAt, at: Int) -> Bool {
  index.get(key) is some(users) and users.first <= at <= users.last
}

spec fn has_only_users(index: Map<ThreadAt, Users>, all: [Stitch], end: Int) -> Bool {
  every key, users in index {
    users.first <= users.last < end
      and is_user(all, users.first, key)
      and is_user(all, users.last, key)
  }
}

spec fn has_every_user(index: Map<ThreadAt, Users>, all: [Stitch], end: Int) -> Bool {
  every at in 0..end {
    every key: ThreadAt {
      if is_user(all, at, key) { is_listed(index, key, at) }
    }
  }
}

fn index_holes(all: [Stitch]) -> Map<ThreadAt, Users> {
  claim has_only_users(result, all, all.size) and has_every_user(result, all, all.size)

  var index = Map<ThreadAt, Users>()
  for at, stitch in all {
    invariant has_only_users(index, all, at) and has_every_user(index, all, at)

    own = holes(stitch)
    for done, hole in own {
      invariant has_only_users(index, all, at + 1) and has_every_user(index, all, at)
      invariant every earlier in 0..done {
        is_listed(index, ThreadAt { thread: stitch.thread, hole: own[earlier] }, at)
      }

      index.get_or_insert(
        ThreadAt { thread: stitch.thread, hole },
        Users { first: at, last: at },
      ).last = at
    }
  }

  index
}

spec fn is_company(
  index: Map<ThreadAt, Users>,
  from: ThreadAt,
  hole: Point,
  at: Int,
  carry: Int,
) -> Bool {
  is_near(from.hole, hole, carry)
    and index.get(ThreadAt { thread: from.thread, hole }) is some(users)
    and (users.first != at or users.last != at)
}

// Whether a stitch other than the one at position `at` has this thread near the hole.
fn has_company_near(index: Map<ThreadAt, Users>, from: ThreadAt, at: Size, carry: Carry) -> Bool {
  claim result == any hole: Point { is_company(index, from, hole, at, carry) }

  prove every hole: Point {
    if is_near(from.hole, hole, carry) {
      (hole.x - from.hole.x).abs() <= carry and (hole.y - from.hole.y).abs() <= carry
    }
  }

  for y in max(from.hole.y - carry, 0)..min(from.hole.y + carry, max_side) + 1 {
    invariant every hole: Point {
      if hole.y < y { not is_company(index, from, hole, at, carry) }
    }

    for x in max(from.hole.x - carry, 0)..min(from.hole.x + carry, max_side) + 1 {
      invariant every done: Point {
        if done.y == y and done.x < x { not is_company(index, from, done, at, carry) }
      }

      hole = Point { x, y }
      if not is_in_reach(from.hole, hole, carry) { continue }
      users = index.get(ThreadAt { thread: from.thread, hole }) else continue
      if users.first != at or users.last != at { return true }
    }
  }

  false
}

fn is_in_reach(p: Point, q: Point, carry: Carry) -> Bool {
  (across, down) = (p.x - q.x, p.y - q.y)
  across * across + down * down <= carry * carry
}

fn has_company(index: Map<ThreadAt, Users>, all: [Stitch], at: Size, carry: Carry) -> Bool {
  proved require at < all.size
  proved require has_only_users(index, all, all.size) and has_every_user(index, all, all.size)
  claim result == not is_lone(all, at, carry)

  stitch = all[at]
  holes(stitch)
    .any(hole => has_company_near(index, ThreadAt { thread: stitch.thread, hole }, at, carry))
}
