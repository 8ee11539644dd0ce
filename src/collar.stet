// The inside face of a collar, which lies tight on the bundle of bars that it's wrapped around.
import math { pi, tau }
import ./axis { Arc }
import ./refusal { Refusal }
import ./units { Length, PositiveLength }

// `corner` is the radius of the bundle's corners.
pub type Bundle =
  | rectangle(width: PositiveLength, height: PositiveLength, corner: Length)
  | circle(diameter: PositiveLength)

// `gap` is the straight distance between the ends of the inside face. On a rectangle, the ends meet
// in the middle of a side that's `width` long.
pub data Collar { bundle: Bundle, gap: Length = 0 }

// Whether a face follows a rectangle with rounded corners, or a circle, for at most one lap. Such a
// face is convex, so a bar of any thickness can lie along the outside of it without meeting itself.
pub spec fn is_at_most_one_lap(face: [Arc]) -> Bool {
  match face {
    [ring] => ring.length >= 0.0 and 0.0 < ring.turn <= tau
    [start, a, right, b, back, c, left, d, end] => [start, right, back, left, end].all(
      side => side.turn == 0.0 and side.length >= 0.0
    )
      and [a, b, c, d].all(corner => corner.turn == pi / 2.0 and corner.length == a.length)
      and a.length >= 0.0
      and right.length == left.length
      and start.length <= back.length / 2.0
      and end.length <= back.length / 2.0
    else => false
  }
}

pub fn Collar.face(self) -> List<Arc> {
  // A collar is refused just if its corners don't fit on the bundle, or its ends wouldn't lie on
  // the joint's side, or the bundle could drop out between them.
  claim succeeds == match @bundle {
    :rectangle(width, height, corner) =>
      2 * corner <= height and 2 * corner + @gap <= width and @gap < width
    :circle(diameter) => @gap < diameter
  }

  // Its ends never pass each other.
  claim if succeeds { is_at_most_one_lap(result) }

  match @bundle {
    :rectangle(width, height, corner) => around_rectangle(width, height, corner, @gap)
    :circle(diameter) => around_circle(diameter, @gap)
  }
}

fn around_rectangle(width: Length, height: Length, radius: Length, gap: Length) -> List<Arc> {
  if 2 * radius > min(width, height) { fail Refusal.corner_too_large }
  flat = width - 2 * radius
  if gap > flat { fail Refusal.gap_past_corners(flat) }
  if gap >= width { fail Refusal.gap_lets_bundle_out }

  end = Arc { length: F64(flat - gap) / 2.0, turn: 0.0 }
  corner = Arc { length: F64(radius) * pi / 2.0, turn: pi / 2.0 }
  side = Arc { length: F64(height - 2 * radius), turn: 0.0 }
  back = Arc { length: F64(flat), turn: 0.0 }
  [end, corner, side, corner, back, corner, side, corner, end]
}

fn around_circle(diameter: PositiveLength, gap: Length) -> List<Arc> {
  if gap >= diameter { fail Refusal.gap_lets_bundle_out }
  half_opening = (F64(gap) / F64(diameter)).asin()

  // The prover knows nothing about `asin`, so its range is checked here.
  if not 0.0 <= half_opening <= pi / 2.0 { panic("a gap takes up to half of the circle") }
  turn = tau - 2.0 * half_opening
  [Arc { length: F64(diameter) / 2.0 * turn, turn }]
}
