// Finds where a bar would have to pass through itself.
//
// Each stretch is drawn as a four-sided slice of the bar, so a bend has to come as many short arcs.
// If the bar overlaps itself, the edges of two slices cross. Boxes around ever longer runs of
// slices rule out most pairs at once.
import math { pi }
import ./axis { Stretch }

// The positions of two stretches that overlap, the earlier one first.
pub data Overlap { first: Size, second: Size }

data Point { x: F64, y: F64 }

// A box around a run of slices, and how far the bar has turned at each end of the run, counting
// bends to either side as positive.
data Bounds { low: Point, high: Point, turned_before: F64, turned_after: F64 }

data Slice { corners: [Point; 4], turned_before: F64, turned_after: F64 }

// `levels[0]` has the bounds of each slice, and each level after it joins the one before in pairs.
data Drawing { slices: List<Slice>, levels: List<List<Bounds>> }

pub fn find(stretches: [Stretch]) -> Overlap? {
  slices = draw(stretches)
  var levels = List<List<Bounds>>(), level = slices.map(slice => slice.bounds())
  while level.size > 1 {
    joined = level.chunks(2).map(pair => pair[0].joined(pair[pair.size - 1]))
    levels.push(replace(edit level, joined))
  }

  levels.push(level)
  top = levels.size - 1
  Drawing { slices, levels }.search(top, 0, 0)
}

fn Point.moved(self, heading: F64, distance: F64) -> Point {
  Point { x: @x + distance * heading.cos(), y: @y + distance * heading.sin() }
}

fn draw(stretches: [Stretch]) -> List<Slice> {
  // The pen follows the inside face, and `outward` is the angle from its heading to the other face.
  var pen = Point { x: 0.0, y: 0.0 }, heading = 0.0, outward = -pi / 2.0, turned = 0.0
  var slices = List<Slice>()
  for index, stretch in stretches {
    turn = stretch.arc.turn
    if governing_turn(stretch, stretches[index + 1..]) * outward > 0.0 {
      // The bend reverses, as in an S, so the other face becomes the inside.
      pen = pen.moved(heading + outward, stretch.start_thickness)
      outward = -outward
    }

    chord = stretch.arc.length * if turn == 0.0 { 1.0 } else { (turn / 2.0).sin() / (turn / 2.0) }
    end = pen.moved(heading + turn / 2.0, chord)
    outer_start = pen.moved(heading + outward, stretch.start_thickness)
    outer_end = end.moved(heading + turn + outward, stretch.end_thickness)
    slices.push(Slice {
      corners: [pen, end, outer_end, outer_start],
      turned_before: turned,
      turned_after: turned + turn.abs(),
    })

    pen = end
    heading += turn
    turned += turn.abs()
  }

  slices
}

// Returns the turn that decides which face of a stretch is its inside. A straight that's thinning
// is part of the far end's taper, which was measured with that end's inside face flat.
fn governing_turn(stretch: Stretch, later: [Stretch]) -> F64 {
  if stretch.arc.turn == 0.0 and stretch.end_thickness < stretch.start_thickness {
    later.first_where(next => next.arc.turn != 0.0)?.arc.turn else 0.0
  } else {
    stretch.arc.turn
  }
}

fn Slice.bounds(self) -> Bounds {
  [a, b, c, d] = @corners
  Bounds {
    low: a.lowest(b).lowest(c).lowest(d),
    high: a.highest(b).highest(c).highest(d),
    turned_before: @turned_before,
    turned_after: @turned_after,
  }
}

fn Point.lowest(self, other: Point) -> Point { Point { x: min(@x, other.x), y: min(@y, other.y) } }
fn Point.highest(self, other: Point) -> Point { Point { x: max(@x, other.x), y: max(@y, other.y) } }

fn Bounds.joined(self, later: Bounds) -> Bounds {
  Bounds {
    low: @low.lowest(later.low),
    high: @high.highest(later.high),
    turned_before: @turned_before,
    turned_after: later.turned_after,
  }
}

// A bar can't come back to itself without turning at least half way round. Leaving out what has
// turned less keeps neighbours, which share an edge, from being taken to overlap.
fn Bounds.may_meet(self, later: Bounds) -> Bool {
  later.turned_after - @turned_before >= pi
    and @low.x <= later.high.x
    and later.low.x <= @high.x
    and @low.y <= later.high.y
    and later.low.y <= @high.y
}

// Looks for an overlap between the runs at two positions of one level, where `first <= second`.
fn Drawing.search(self, level: Size, first: Size, second: Size) -> Overlap? {
  runs = @levels[level]
  if second >= runs.size or not runs[first].may_meet(runs[second]) { return none }
  if level == 0 {
    return if @slices[first].crosses(@slices[second]) { Overlap { first, second } } else { none }
  }

  for earlier in 2 * first..=2 * first + 1 {
    for later in max(earlier, 2 * second)..=2 * second + 1 {
      if @search(level - 1, earlier, later) is some(found) { return found }
    }
  }

  none
}

fn Slice.crosses(self, other: Slice) -> Bool {
  for mine in 0..4 {
    for theirs in 0..4 {
      (a, b) = (@corners[mine], @corners[(mine + 1) % 4])
      (c, d) = (other.corners[theirs], other.corners[(theirs + 1) % 4])
      if side(a, b, c) * side(a, b, d) < 0.0 and side(c, d, a) * side(c, d, b) < 0.0 { return true }
    }
  }

  false
}

// This is positive if the point is left of the line from `from` to `to`, and negative if it's
// right.
fn side(from: Point, to: Point, point: Point) -> F64 {
  (to.x - from.x) * (point.y - from.y) - (to.y - from.y) * (point.x - from.x)
}
