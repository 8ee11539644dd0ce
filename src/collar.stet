// The inside face of a collar, which lies tight on the bundle of bars that it's wrapped around.
import math { pi, tau }
import ./axis { Arc }
import ./refusal { Refusal }
import ./units { Length, PositiveLength }

// `corner` is the radius of the bundle's corners.
pub type Bundle =
  | rectangle(width: PositiveLength, height: PositiveLength, corner: Length)
  | circle(diameter: PositiveLength)

// `gap` is the straight distance between the ends of the inside face. On a rectangle, the ends meet
// in the middle of a side that's `width` long.
pub data Collar { bundle: Bundle, gap: Length = 0 }

pub fn Collar.face(self) -> List<Arc> {
  // A collar is refused just if its corners don't fit on the bundle, or its ends wouldn't lie on
  // the joint's side, or a round bundle could drop out between them.
  claim succeeds == match @bundle {
    :rectangle(width, height, corner) => 2 * corner <= height and 2 * corner + @gap <= width
    :circle(diameter) => @gap < diameter
  }

  match @bundle {
    :rectangle(width, height, corner) => around_rectangle(width, height, corner, @gap)
    :circle(diameter) => around_circle(diameter, @gap)
  }
}

fn around_rectangle(width: Length, height: Length, radius: Length, gap: Length) -> List<Arc> {
  if 2 * radius > min(width, height) { fail Refusal.corner_too_large }
  flat = width - 2 * radius
  if gap > flat { fail Refusal.gap_past_corners(flat) }

  end = Arc { length: F64(flat - gap) / 2.0, turn: 0.0 }
  corner = Arc { length: F64(radius) * pi / 2.0, turn: pi / 2.0 }
  side = Arc { length: F64(height - 2 * radius), turn: 0.0 }
  back = Arc { length: F64(flat), turn: 0.0 }
  [end, corner, side, corner, back, corner, side, corner, end]
}

fn around_circle(diameter: PositiveLength, gap: Length) -> List<Arc> {
  if gap >= diameter { fail Refusal.gap_lets_bundle_out }
  turn = tau - 2.0 * (F64(gap) / F64(diameter)).asin()
  [Arc { length: F64(diameter) / 2.0 * turn, turn }]
}
