// Fits a scroll to the opening that it has to fill.
//
// The shapes that are tried on the way are only sized. It's the fitted one that has to be made.
import ./piece { Piece, Plan }
import ./refusal { Refusal }
import ./scroll { Scroll }
import ./search
import ./units { PositiveLength, Unit, max_length }

// A scroll is fitted to the sides that are given.
pub data Opening { length: PositiveLength? = none }

// Plans the piece in its fitted shape, or as it's written if it has no opening.
pub fn plan(written: Piece, opening: Opening, unit: Unit) -> Plan {
  :scroll(pattern) = written.shape else return written.plan(unit)
  if opening == Opening {} { return written.plan(unit) }
  written.check_tapers_thin()
  pattern.check_opens()

  fitted = fit_length(written, pattern, opening, unit)
  if opening.length is not none and fitted.straight > max_length - unit.shown_step {
    fail Refusal.opening_too_large
  }

  is_too_long = opening.length is some(length) and written.size_as(fitted).length > length
  made = Piece { ..written, shape: :scroll(fitted) }.plan(unit) catch refusal {
    fail if is_too_long { Refusal.too_long_for_opening(refusal) } else { refusal }
  }

  if is_too_long { fail Refusal.too_long_for_opening(none) }
  made
}

// Gives the scroll the straight that fills the opening's length, if it has one.
fn fit_length(written: Piece, coil: Scroll, opening: Opening, unit: Unit) -> Scroll {
  length = opening.length else return coil
  mark = unit.shown_step
  marks = search.fill(length, max_length / mark, length / mark, tried => {
    written.size_as(Scroll { ..coil, straight: tried * mark }).length
  })

  Scroll { ..coil, straight: marks * mark }
}
