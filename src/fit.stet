// Fits a scroll to the opening that it has to fill.
//
// The shapes that are tried on the way are only sized. It's the fitted one that has to be made.
import ./piece { Piece, Plan }
import ./refusal { Refusal }
import ./scroll { Scroll, Spiral }
import ./search { Marks }
import ./units { PositiveLength, Unit, Units, max_length }

// A scroll is fitted to the sides that are given.
pub data Opening { length: PositiveLength? = none, height: PositiveLength? = none }

// Plans the piece in its fitted shape, or as it's written if it has no opening. It's fitted in
// marks of the job's unit, and only its blank is rounded in the unit that's shown.
pub fn plan(written: Piece, opening: Opening, units: Units) -> Plan {
  // The plan is the very one that the piece would get if its fitted shape had been written.
  claim if succeeds {
    result == Piece { ..written, shape: result.shape }.plan(units.shown)
  }

  claim if opening.length is none and opening.height is none {
    succeeds == (written.plan(units.shown) succeeds) and (fails or result.shape == written.shape)
  }

  // A scroll is never longer or higher than its opening.
  claim if succeeds and written.shape is :scroll(_) {
    result.overall is some(size)
      and size.length <= (opening.length else size.length)
      and size.height <= (opening.height else size.height)
  }

  // Its shape is the fitted one, whose straight is a whole number of marks and couldn't be longer.
  claim if succeeds and written.shape is :scroll(pattern) {
    result.shape == :scroll(
      fit_length(written, fit_height(written, pattern, opening, units.job), opening, units.job)
    )
  }

  claim if succeeds and opening.length is some(length) and result.shape is :scroll(coil) {
    coil.straight % units.job.mark == 0
      and written.size_as(Scroll { ..coil, straight: coil.straight + units.job.mark }).length
        > length
  }

  :scroll(pattern) = written.shape else return written.plan(units.shown)
  if opening == Opening {} { return written.plan(units.shown) }
  written.check_tapers_thin()
  pattern.check_opens()

  fitted = fit_length(written, fit_height(written, pattern, opening, units.job), opening, units.job)
  if opening.length is not none and fitted.straight > max_length - units.job.mark {
    fail Refusal.opening_too_large
  }

  is_too_long = opening.length is some(length) and written.size_as(fitted).length > length
  made = Piece { ..written, shape: :scroll(fitted) }.plan(units.shown) catch refusal {
    fail if is_too_long { Refusal.too_long_for_opening(refusal) } else { refusal }
  }

  if is_too_long { fail Refusal.too_long_for_opening(none) }
  made
}

// Whichever unit is shown, the same pieces can be made, and they come out the same.
pub proof fn showing_changes_only_the_cut(
  written: Piece,
  opening: Opening,
  unit: Unit,
  one: Unit,
  other: Unit,
) {
  claim not (plan(written, opening, Units { job: unit, shown: one }) fails
    and plan(written, opening, Units { job: unit, shown: other }) succeeds)
  claim if plan(written, opening, Units { job: unit, shown: one }) returns first
      and plan(written, opening, Units { job: unit, shown: other }) returns second {
    first.is_same_piece(second)
  }

  piece.unit_changes_only_the_cut(written, one, other)
  if written.shape is :scroll(pattern)
      and fit_height(written, pattern, opening, unit) returns coil
      and fit_length(written, coil, opening, unit) returns fitted {
    piece.unit_changes_only_the_cut(Piece { ..written, shape: :scroll(fitted) }, one, other)
  }
}

// Enlarges or shrinks the spirals to fill the opening's height, if it has one. An S's height
// depends on its straight, so each radius is tried with its own.
fn fit_height(written: Piece, pattern: Scroll, opening: Opening, unit: Unit) -> Scroll {
  // They're the pattern at a whole number of marks, where it fits and one mark more wouldn't.
  claim if succeeds and opening.height is some(height) {
    marks = result.spiral.outer / unit.mark
    larger = scaled(pattern, marks + 1, unit.mark)
    result == scaled(pattern, marks, unit.mark)
      and written.size_as(fit_length(written, result, opening, unit)).height <= height
      and written.size_as(fit_length(written, larger, opening, unit)).height > height
  }

  height = opening.height else return pattern
  mark = unit.mark

  // With more marks than this, the larger spiral would be over a kilometre.
  largest = max(pattern.spiral.outer, pattern.far_spiral()?.outer else 0)
  most = Marks(i128(max_length / mark) * pattern.spiral.outer / largest)

  marks = search.fill(height, most, height / mark, tried => {
    written.size_as(fit_length(written, scaled(pattern, tried, mark), opening, unit)).height
  })

  if marks == most { fail Refusal.opening_too_large }
  if marks == 0 { fail Refusal.too_high_for_opening }
  scaled(pattern, marks, mark)
}

// Returns the pattern with its first spiral's outer radius at this many marks.
fn scaled(pattern: Scroll, marks: Marks, mark: PositiveLength) -> Scroll {
  claim marks == 0 or result.spiral.outer == marks * mark

  scale = Scale { from: pattern.spiral.outer, marks, mark }
  Scroll {
    ..pattern,
    spiral: scale.spiral(pattern.spiral),
    far_end: match pattern.far_end {
      :tail => :tail
      :c_spiral(far) => :c_spiral(scale.spiral(far))
      :s_spiral(far) => :s_spiral(scale.spiral(far))
    },
  }
}

// The proportion in which a radius of `from` becomes this many marks.
data Scale { from: PositiveLength, marks: Marks, mark: PositiveLength }

fn Scale.spiral(self, pattern: Spiral) -> Spiral {
  Spiral { ..pattern, eye: @radius(pattern.eye), outer: @radius(pattern.outer) }
}

fn Scale.radius(self, written: PositiveLength) -> PositiveLength {
  // It's the nearest whole mark, where halves go up, but it's at least one mark.
  spec twice_the_error = 2 * (result / @mark * @from - written * @marks)
  claim result % @mark == 0
  claim -@from < twice_the_error and (twice_the_error <= @from or result == @mark)

  nearest = (2 * i128(written) * @marks + @from) / (2 * @from)
  max(Int(nearest), 1) * @mark
}

// Gives the scroll the straight that fills the opening's length, if it has one.
fn fit_length(written: Piece, coil: Scroll, opening: Opening, unit: Unit) -> Scroll {
  claim if succeeds {
    result.spiral == coil.spiral and result.far_end == coil.far_end
  }

  // It's 0 if one mark is too many, and otherwise it fits.
  claim if succeeds and opening.length is some(length) {
    result.straight == 0 or written.size_as(result).length <= length
  }

  length = opening.length else return coil
  mark = unit.mark
  marks = search.fill(length, max_length / mark, length / mark, tried => {
    written.size_as(Scroll { ..coil, straight: tried * mark }).length
  })

  Scroll { ..coil, straight: marks * mark }
}
