// The inside face of a scroll, which lies on the jig, whether a bar fits along it, and how large
// it comes out.
import math { tau }
import ./axis { Arc, Stretch }
import ./drawing { Extent }
import ./overlap
import ./refusal { Refusal }
import ./units { Length, PositiveLength, million }

// With each turn, a logarithmic spiral's radius grows by the same factor, and an Archimedean one's
// by the same distance.
pub table Growth | word: Str {
  logarithmic    | "log"
  archimedean    | "archimedean"
}

// This is in millionths of a turn. Its limit bounds the memory that one scroll takes.
pub type Turns = Int where 1 <= it <= 1000 * million

// The radii are from the spiral's centre to the inside face, at the tip and where the spiral ends.
// `written_turns` spells the turns as the spiral's own line of the job does. It's none if there's
// no such line, as for a far end that just repeats the first.
pub data Spiral {
  growth: Growth,
  eye: PositiveLength,
  outer: PositiveLength,
  turns: Turns,
  written_turns: Text? = none,
}

// A C scroll's second spiral curls to the same side of the bar as its first, and an S scroll's to
// the other side.
pub type FarEnd = tail | c_spiral(Spiral) | s_spiral(Spiral)

// The straight meets each spiral's outer end at a tangent.
pub data Scroll { spiral: Spiral, straight: Length = 0, far_end: FarEnd = :tail }

// With arcs of half a degree, a chord strays from its arc by under 1/100,000 of the radius.
const arcs_per_turn = 720

// Returns the face, starting from the first spiral's tip. Its one straight arc is there even if
// it has no length, and so always parts the two spirals.
pub fn Scroll.face(self) -> List<Arc> {
  @check_opens()
  @arcs()
}

pub fn Scroll.check_opens(self) {
  if @spiral.outer <= @spiral.eye or (@far_spiral() is some(far) and far.outer <= far.eye) {
    fail Refusal.spiral_does_not_open
  }
}

pub fn Scroll.far_spiral(self) -> Spiral? {
  match @far_end {
    :tail => none
    :c_spiral(far) | :s_spiral(far) => far
  }
}

pub fn Scroll.spirals(self) -> List<Spiral> {
  if @far_spiral() is some(far) { [@spiral, far] } else { [@spiral] }
}

// This is the face, but it also takes a spiral whose radii are equal, as part of a circle.
pub fn Scroll.arcs(self) -> List<Arc> {
  near = @spiral.arcs() + [Arc { length: F64(@straight), turn: 0.0 }]
  match @far_end {
    :tail => near
    :c_spiral(far) => near + far.arcs().reversed()
    :s_spiral(far) => near + far.arcs().reversed().map(arc => Arc { ..arc, turn: -arc.turn })
  }
}

// Fails if the bar, laid along a scroll's face, would run into itself.
pub fn check_clearance(stretches: [Stretch]) {
  // Coils that are too tight often reach the straight as well, so each spiral is tried alone first.
  for spiral in stretches.split_where(stretch => stretch.arc.turn == 0.0) {
    if overlap.find(spiral) is not none { fail Refusal.coils_meet }
  }

  found = overlap.find(stretches) else return
  met = [stretches[found.first].arc, stretches[found.second].arc]
  if met.any(arc => arc.turn == 0.0 and arc.length > 0.0) { fail Refusal.coil_meets_straight }
  fail Refusal.spirals_meet
}

// Returns the size of the bar that's laid along this scroll's face. Its length runs along the
// straight, or for an S, from one spiral's centre to the other's.
pub fn Scroll.overall(self, stretches: [Stretch]) -> Extent {
  slices = drawing.draw(stretches)
  first_flat = stretches.find_where(stretch => stretch.arc.turn == 0.0)
    else panic("a scroll's face has a straight")
  along_straight = slices[first_flat].turned_before
  :s_spiral(far) = @far_end else return drawing.extent(slices, along_straight)

  // The inside face changes sides on the straight, so each centre is found from its own spiral.
  last_flat = stretches.find_last_where(stretch => stretch.arc.turn == 0.0)
    else panic("a scroll's face has a straight")
  near_end = slices[first_flat - 1].corners[1]
  far_start = slices[last_flat + 1].corners[0]
  from = near_end.moved(along_straight - @spiral.outer_slant(), -F64(@spiral.outer))
  to = far_start.moved(along_straight - far.outer_slant(), F64(far.outer))
  drawing.extent(slices, (to.y - from.y).atan2(to.x - from.x))
}

fn Spiral.arcs(self) -> List<Arc> {
  // A part of a turn may grow as much as many turns do, so it gets a whole turn's arcs.
  count = max(arcs_per_turn, (@turns * arcs_per_turn).ceil_div(million))
  step = @sweep() / F64(count)
  List.filled_by(count, index => {
    start = @at(F64(index) / F64(count))
    middle = @at((F64(index) + 0.5) / F64(count))
    end = @at(F64(index + 1) / F64(count))

    // The length is by Simpson's rule, and the turn is exact.
    Arc {
      length: step * (start.speed() + 4.0 * middle.speed() + end.speed()) / 6.0,
      turn: step + (end.slant() - start.slant()),
    }
  })
}

fn Spiral.sweep(self) -> F64 { tau * F64(@turns) / F64(million) }

// This is `@at(1.0).slant()`, but a second caller of those stops `arcs` from being vectorized.
fn Spiral.outer_slant(self) -> F64 {
  growth = match @growth {
    :logarithmic => (F64(@outer) / F64(@eye)).ln()
    :archimedean => F64(@outer - @eye) / F64(@outer)
  }

  @sweep().atan2(growth)
}

// A place on a spiral: its radius, and how much that grows for each radian.
data Polar { radius: F64, rise: F64 }

// `progress` goes from 0 at the tip to 1 at the outer end.
fn Spiral.at(self, progress: F64) -> Polar {
  match @growth {
    :logarithmic => {
      exponent = (F64(@outer) / F64(@eye)).ln()
      radius = F64(@eye) * (exponent * progress).exp()
      Polar { radius, rise: radius * exponent / @sweep() }
    }
    :archimedean => {
      widening = F64(@outer - @eye)
      Polar { radius: F64(@eye) + widening * progress, rise: widening / @sweep() }
    }
  }
}

// The length of face for each radian.
fn Polar.speed(self) -> F64 { @radius.hypot(@rise) }

// The angle from the radius to the tangent.
fn Polar.slant(self) -> F64 { @radius.atan2(@rise) }
