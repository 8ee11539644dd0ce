// Measures a piece along its neutral axis.
//
// A shape gives the inside face of the piece as a chain of circular arcs. The axis runs outside
// that face, by a fixed share of the bar's thickness at each place. Lengths are in nanometres, and
// angles in radians.
import ./bar { Taper }
import ./refusal { Refusal }
import ./units { PositiveLength, million }

// Where the neutral axis is, in millionths of the thickness from the inside of the bend.
pub type Neutral = Int where 0 < it < million

pub const mid_thickness: Neutral = million / 2

// A part of the inside face, which bends left if `turn` is positive, and right if it's negative. A
// straight has no turn, and a sharp corner has no length.
pub data Arc { length: F64, turn: F64 }

// An arc, and the bar that lies along it.
pub data Stretch { arc: Arc, start_thickness: F64, end_thickness: F64 }

// `plain_length` is the part of the axis's `length` that's outside the tapers. `stretches` go from
// tip to tip.
pub data Axis { length: F64, plain_length: F64, stretches: List<Stretch> }

// A bar that's laid along a face. `plain` is what its tapers leave of the face, and `has_room` is
// false if one of them had to be cut off.
pub data Layout { stretches: List<Stretch>, plain: List<Arc>, has_room: Bool }

fn Arc.part(self, share: F64) -> Arc { Arc { length: @length * share, turn: @turn * share } }

// Returns the length of a line that runs outside the arc, at a fixed distance.
fn Arc.length_at(self, offset: F64) -> F64 { @length + @turn.abs() * offset }

fn Stretch.reversed(self) -> Stretch {
  Stretch { arc: @arc, start_thickness: @end_thickness, end_thickness: @start_thickness }
}

// Whether a taper is no longer than the distance that the axis moves across the bar in it.
pub spec fn is_too_steep(end: Taper?, thickness: Int, neutral: Int) -> Bool {
  end is some(taper) and taper.length * million <= neutral * (thickness - taper.tip_thickness)
}

// Measures a bar along the face, with `first` at the face's start and `second` at its end.
pub fn measure(
  face: [Arc],
  thickness: PositiveLength,
  neutral: Neutral,
  first: Taper?,
  second: Taper?,
) -> Axis {
  // A taper that's too steep is never measured, and no other is called too steep.
  claim if is_too_steep(first, thickness, neutral) or is_too_steep(second, thickness, neutral) {
    fails
  } else {
    never fails :taper_too_steep(_)
  }

  Layout { stretches, plain, has_room } = lay(face, thickness, neutral, first, second)
  if not has_room { fail Refusal.tapers_too_long }

  full = F64(thickness)
  share = F64(neutral) / F64(million)
  plain_length = plain.sum(arc => arc.length_at(share * full))
  length = length_through(first, full, share) + plain_length + length_through(second, full, share)
  Axis { length, plain_length, stretches }
}

// A taper's length is that of the bar before it's bent, so how much of the face it covers has to be
// found. One that's too long goes as far as it can, so that the stretches always cover the face.
pub fn lay(
  face: [Arc],
  thickness: PositiveLength,
  neutral: Neutral,
  first: Taper?,
  second: Taper?,
) -> Layout {
  var plain = face.reversed(), stretches = List<Stretch>(), from_second_tip = List<Stretch>()
  if not follow_taper(edit plain, edit stretches, first, thickness, neutral) {
    return Layout { stretches, plain, has_room: false }
  }

  plain.reverse()
  has_room = follow_taper(edit plain, edit from_second_tip, second, thickness, neutral)

  full = F64(thickness)
  for arc in plain {
    stretches.push(Stretch { arc, start_thickness: full, end_thickness: full })
  }

  for stretch in reverse from_second_tip { stretches.push(stretch.reversed()) }
  Layout { stretches, plain, has_room }
}

// The axis slants across the bar in a taper, so it's a little longer than the taper is. That adds
// no metal.
fn length_through(end: Taper?, full: F64, share: F64) -> F64 {
  taper = end else return 0.0
  F64(taper.length).hypot(share * (full - F64(taper.tip_thickness)))
}

// Moves what a taper covers from the end of `arcs` to `stretches`, in order from the tip. Returns
// false if the arcs run out first.
//
// Let s be the distance from the tip, and u the share of an arc that's been passed. As the taper's
// volume assumes, s is measured square to the cross sections, where the axis passes through them:
//
//   ds/du = length + turn * offset(s)
//
// The offset grows by `slope` for each unit of s, so s grows exponentially in u, and each arc is
// integrated exactly.
fn follow_taper(
  edit arcs: List<Arc>,
  edit stretches: List<Stretch>,
  end: Taper?,
  bar_thickness: PositiveLength,
  neutral: Neutral,
) -> Bool {
  taper = end else return true

  // These are whole numbers, since floats would round some tapers at the limit to the wrong side.
  across = neutral * (bar_thickness - taper.tip_thickness)
  along = million * taper.length
  if across >= along { fail Refusal.taper_too_steep(taper) }
  slope = F64(across) / F64(along)

  length = F64(taper.length)
  tip = F64(taper.tip_thickness)
  full = F64(bar_thickness)
  share = F64(neutral) / F64(million)

  var covered = 0.0, thickness = tip
  while arcs.pop() is some(arc) {
    speed = arc.length_at(share * thickness)
    rate = arc.turn.abs() * slope
    whole_arc = distance_grown(speed, rate)
    if covered + whole_arc >= length {
      used = share_to_grow(speed, rate, length - covered)
      stretches.push(Stretch {
        arc: arc.part(used),
        start_thickness: thickness,
        end_thickness: full,
      })

      if used < 1.0 { arcs.push(arc.part(1.0 - used)) }
      return true
    }

    covered += whole_arc
    end_thickness = tip + (full - tip) * covered / length
    stretches.push(Stretch { arc, start_thickness: thickness, end_thickness })
    thickness = end_thickness
  }

  false
}

// Returns s at u = 1, where s starts at 0 and ds/du = speed + rate * s.
fn distance_grown(speed: F64, rate: F64) -> F64 {
  if rate == 0.0 or speed == 0.0 { speed } else { speed * rate.expm1() / rate }
}

// Returns the u at which that s reaches `distance`.
fn share_to_grow(speed: F64, rate: F64, distance: F64) -> F64 {
  if rate == 0.0 { distance / speed } else { (distance * rate / speed).log1p() / rate }
}
