import math { pi }

const mm = 1_000_000
const strap = Bar { outline: :rectangular, width: 12 * mm, thickness: 4 * mm }

fn collar_around(bundle: collar.Bundle, gap: Length = 0) -> Piece {
  Piece { bar: strap, shape: :collar(Collar { bundle, gap }) }
}

fn finished_mm(piece: Piece) -> F64 { F64(piece.plan(:millimetre).forging.length()) / F64(mm) }

test "a collar is the bundle's perimeter, and a circle whose radius is the axis's offset" {
  sharp = collar_around(:rectangle(24 * mm, 12 * mm, 0))
  expect finished_mm(sharp).is_near(72.0 + 4.0 * pi, 1e-5)
  expect sharp.plan(:millimetre).blank.cut == 85 * mm
  expect finished_mm(Piece { ..sharp, neutral: 250_000 }).is_near(72.0 + 2.0 * pi, 1e-5)

  two_rounds = collar_around(:rectangle(20 * mm, 10 * mm, 5 * mm), gap: 2 * mm)
  expect finished_mm(two_rounds).is_near(18.0 + 14.0 * pi, 1e-5)
}

test "a round collar's gap is a chord of the bundle" {
  expect finished_mm(collar_around(:circle(20 * mm))).is_near(24.0 * pi, 1e-5)

  // A chord that's as long as the radius takes a sixth of the circle.
  expect finished_mm(collar_around(:circle(20 * mm), gap: 10 * mm)).is_near(20.0 * pi, 1e-5)
}

test "a collar with tapered ends takes less stock" {
  wedge = Taper { length: 10 * mm, tip_width: 12 * mm, tip_thickness: 0 }
  plain = collar_around(:rectangle(24 * mm, 12 * mm, 0))
  plan = Piece { ..plain, first_taper: wedge, second_taper: wedge }.plan(:millimetre)
  expect plan.blank == Blank { cut: 75 * mm, first_stock: 5 * mm, second_stock: 5 * mm }
}

test "collars that can't be made are refused" {
  expect finished_mm(collar_around(:rectangle(24, 12, 7))) fails :corner_too_large
  expect finished_mm(collar_around(:rectangle(24, 12, 6), gap: 13)) fails :gap_past_corners(12)
  expect finished_mm(collar_around(:circle(20), gap: 20)) fails :gap_lets_bundle_out
  expect finished_mm(collar_around(:circle(units.max_length))) fails :too_long_to_measure

  swelling = Taper { length: 10 * mm, tip_width: 12 * mm, tip_thickness: 5 * mm }
  expect finished_mm(Piece {
    ..collar_around(:circle(20 * mm)),
    second_taper: swelling,
  }) fails :taper_does_not_thin(_)
}
