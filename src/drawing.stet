// Draws a bent bar as it's seen from the side.
//
// Each stretch is drawn as a four-sided slice of the bar, so a bend has to come as many short arcs.
import math { pi }
import ./axis { Stretch }
import ./units

pub data Point { x: F64, y: F64 }

// The first two corners are where the inside face starts and ends. How far the bar has turned
// counts bends to either side as positive.
pub data Slice { corners: [Point; 4], turned_before: F64, turned_after: F64 }

// The sides of a rectangle, to the nearest nanometre.
pub data Extent { length: Size, height: Size }

pub fn Point.lowest(self, other: Point) -> Point {
  Point { x: min(@x, other.x), y: min(@y, other.y) }
}

pub fn Point.highest(self, other: Point) -> Point {
  Point { x: max(@x, other.x), y: max(@y, other.y) }
}

pub fn Point.moved(self, heading: F64, distance: F64) -> Point {
  @along(direction(heading), distance)
}

fn direction(heading: F64) -> Point { Point { x: heading.cos(), y: heading.sin() } }

fn Point.along(self, way: Point, distance: F64) -> Point {
  Point { x: @x + distance * way.x, y: @y + distance * way.y }
}

// Returns a slice for each stretch. The bar starts at the origin, heading along the x axis.
pub fn draw(stretches: [Stretch]) -> List<Slice> {
  // The pen follows the inside face, and `outward` is the angle from its heading to the other face.
  var pen = Point { x: 0.0, y: 0.0 }, heading = 0.0, outward = -pi / 2.0, turned = 0.0

  // Sines take most of the time, so each slice starts with the direction that the last one ended
  // with.
  var across = direction(outward), slices = List<Slice>()
  for index, stretch in stretches {
    turn = stretch.arc.turn
    if governing_turn(stretch, stretches[index + 1..]) * outward > 0.0 {
      // The bend reverses, as in an S, so the other face becomes the inside.
      pen = pen.along(across, stretch.start_thickness)
      outward = -outward
      across = direction(heading + outward)
    }

    chord = stretch.arc.length * if turn == 0.0 { 1.0 } else { (turn / 2.0).sin() / (turn / 2.0) }
    end = pen.moved(heading + turn / 2.0, chord)
    outer_start = pen.along(across, stretch.start_thickness)
    across = direction(heading + turn + outward)
    outer_end = end.along(across, stretch.end_thickness)
    slices.push(Slice {
      corners: [pen, end, outer_end, outer_start],
      turned_before: turned,
      turned_after: turned + turn.abs(),
    })

    pen = end
    heading += turn
    turned += turn.abs()
  }

  slices
}

// Returns the turn that decides which face of a stretch is its inside. A straight that's thinning
// is part of the far end's taper, which was measured with that end's inside face flat.
fn governing_turn(stretch: Stretch, later: [Stretch]) -> F64 {
  if stretch.arc.turn == 0.0 and stretch.end_thickness < stretch.start_thickness {
    later.first_where(next => next.arc.turn != 0.0)?.arc.turn else 0.0
  } else {
    stretch.arc.turn
  }
}

// Returns the smallest rectangle that holds the slices, and whose length runs along `heading`.
pub fn extent(slices: [Slice], heading: F64) -> Extent {
  (cos, sin) = (heading.cos(), heading.sin())

  // The bar starts at the origin, so that's always inside.
  var low = Point { x: 0.0, y: 0.0 }, high = low
  for slice in slices {
    for corner in slice.corners {
      turned = Point { x: corner.x * cos + corner.y * sin, y: corner.y * cos - corner.x * sin }
      low = low.lowest(turned)
      high = high.highest(turned)
    }
  }

  Extent { length: nanometres(high.x - low.x), height: nanometres(high.y - low.y) }
}

fn nanometres(distance: F64) -> Size {
  distance.round().to_int(0, 10 * units.max_length)
    else panic("no radius, straight or thickness is over a kilometre")
}
