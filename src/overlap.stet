// Finds where a bar would have to pass through itself.
//
// If the bar overlaps itself, the edges of two slices cross. Boxes around ever longer runs of
// slices rule out most pairs at once.
import math { pi }
import ./axis { Stretch }
import ./drawing { Point, Slice, draw }

// The positions of two stretches that overlap, the earlier one first.
pub data Overlap { first: Size, second: Size }

// A box around a run of slices, and how far the bar has turned at each end of the run, counting
// bends to either side as positive.
data Bounds { low: Point, high: Point, turned_before: F64, turned_after: F64 }

// `levels[0]` has the bounds of each slice, and each level after it joins the one before in pairs.
data Drawing { slices: List<Slice>, levels: List<List<Bounds>> }

pub fn find(stretches: [Stretch]) -> Overlap? {
  slices = draw(stretches)
  var levels = List<List<Bounds>>(), level = slices.map(slice => Bounds.around(slice))
  while level.size > 1 {
    joined = level.chunks(2).map(pair => pair[0].joined(pair[pair.size - 1]))
    levels.push(replace(edit level, joined))
  }

  levels.push(level)
  top = levels.size - 1
  Drawing { slices, levels }.search(top, 0, 0)
}

fn Bounds.around(slice: Slice) -> Bounds {
  [a, b, c, d] = slice.corners
  Bounds {
    low: a.lowest(b).lowest(c).lowest(d),
    high: a.highest(b).highest(c).highest(d),
    turned_before: slice.turned_before,
    turned_after: slice.turned_after,
  }
}

fn Bounds.joined(self, later: Bounds) -> Bounds {
  Bounds {
    low: @low.lowest(later.low),
    high: @high.highest(later.high),
    turned_before: @turned_before,
    turned_after: later.turned_after,
  }
}

// A bar can't come back to itself without turning at least half way round. Leaving out what has
// turned less keeps neighbours, which share an edge, from being taken to overlap.
fn Bounds.may_meet(self, later: Bounds) -> Bool {
  later.turned_after - @turned_before >= pi
    and @low.x <= later.high.x
    and later.low.x <= @high.x
    and @low.y <= later.high.y
    and later.low.y <= @high.y
}

// Looks for an overlap between the runs at two positions of one level, where `first <= second`.
fn Drawing.search(self, level: Size, first: Size, second: Size) -> Overlap? {
  runs = @levels[level]
  if second >= runs.size or not runs[first].may_meet(runs[second]) { return none }
  if level == 0 {
    return if cross(@slices[first], @slices[second]) { Overlap { first, second } } else { none }
  }

  for earlier in 2 * first..=2 * first + 1 {
    for later in max(earlier, 2 * second)..=2 * second + 1 {
      if @search(level - 1, earlier, later) is some(found) { return found }
    }
  }

  none
}

fn cross(one: Slice, other: Slice) -> Bool {
  for mine in 0..4 {
    for theirs in 0..4 {
      (a, b) = (one.corners[mine], one.corners[(mine + 1) % 4])
      (c, d) = (other.corners[theirs], other.corners[(theirs + 1) % 4])
      if side(a, b, c) * side(a, b, d) < 0.0 and side(c, d, a) * side(c, d, b) < 0.0 { return true }
    }
  }

  false
}

// This is positive if the point is left of the line from `from` to `to`, and negative if it's
// right.
fn side(from: Point, to: Point, point: Point) -> F64 {
  (to.x - from.x) * (point.y - from.y) - (to.y - from.y) * (point.x - from.x)
}
