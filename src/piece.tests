import math { pi }
import ./fit
import ./helpers { mm }
import ./units { Units }

const strap = Bar { outline: :rectangular, width: 12 * mm, thickness: 4 * mm }

fn collar_around(bundle: collar.Bundle, gap: Length = 0) -> Piece {
  Piece { bar: strap, shape: :collar(Collar { bundle, gap }) }
}

fn finished_mm(piece: Piece) -> F64 { F64(piece.plan(:millimetre).finished) / F64(mm) }

test "a collar is the bundle's perimeter, and a circle whose radius is the axis's offset" {
  sharp = collar_around(:rectangle(24 * mm, 12 * mm, 0))
  expect finished_mm(sharp).is_near(72.0 + 4.0 * pi, 1e-5)
  expect sharp.plan(:millimetre).blank.cut == 85 * mm
  expect finished_mm(Piece { ..sharp, neutral: 250_000 }).is_near(72.0 + 2.0 * pi, 1e-5)

  two_rounds = collar_around(:rectangle(20 * mm, 10 * mm, 5 * mm), gap: 2 * mm)
  expect finished_mm(two_rounds).is_near(18.0 + 14.0 * pi, 1e-5)
}

test "a round collar's gap is a chord of the bundle" {
  expect finished_mm(collar_around(:circle(20 * mm))).is_near(24.0 * pi, 1e-5)

  // A chord that's as long as the radius takes a sixth of the circle.
  expect finished_mm(collar_around(:circle(20 * mm), gap: 10 * mm)).is_near(20.0 * pi, 1e-5)
}

test "a collar with tapered ends takes less stock" {
  wedge = Taper { length: 10 * mm, tip_width: 12 * mm, tip_thickness: 0 }
  plain = collar_around(:rectangle(24 * mm, 12 * mm, 0))
  plan = Piece { ..plain, first_taper: wedge, second_taper: wedge }.plan(:millimetre)
  expect plan.blank == Blank { cut: 75 * mm, first_stock: 5 * mm, second_stock: 5 * mm }
}

test "chamfering a collar's ends doesn't make its blank longer" {
  thick = Bar { outline: :rectangular, width: 20 * mm, thickness: 10 * mm }
  plain = Piece { ..collar_around(:rectangle(40 * mm, 20 * mm, 0)), bar: thick }
  chamfer = Taper { length: 5_100_000, tip_width: 20 * mm, tip_thickness: 0 }
  chamfered = Piece { ..plain, first_taper: chamfer, second_taper: chamfer }
  expect chamfered.plan(:millimetre).blank.cut <= plain.plan(:millimetre).blank.cut
}

type Millimetres = Int where 1 <= it <= 40
type Percent = Int where 0 <= it <= 100

// A taper's length is up to four times the bar's thickness, and its tip is no larger than the bar.
data Thinning { length: Percent, tip_width: Percent, tip_thickness: Percent } where length > 0

fn Thinning.on(self, stock: Bar) -> Taper {
  Taper {
    length: 4 * stock.thickness * @length / 100,
    tip_width: stock.width * @tip_width / 100,
    tip_thickness: stock.thickness * @tip_thickness / 100,
  }
}

const curl = scroll.Spiral {
  growth: :logarithmic,
  eye: 60 * mm,
  outer: 300 * mm,
  turns: units.million,
}

test "a taper that only takes metal away never adds to the blank" (
  thickness: Millimetres,
  neutral: Neutral,
  first: Thinning,
  second: Thinning,
) {
  stock = Bar { outline: :rectangular, width: 20 * mm, thickness: thickness * mm }
  shape = each(
    Shape.collar(Collar { bundle: :rectangle(90 * mm, 90 * mm, 0) }),
    Shape.collar(Collar { bundle: :circle(120 * mm) }),
    Shape.scroll(Scroll { spiral: curl, straight: 50 * mm }),
    Shape.scroll(Scroll { spiral: curl, straight: 50 * mm, far_end: :s_spiral(curl) }),
  )

  plain = Piece { bar: stock, shape, neutral }
  tapered = Piece { ..plain, first_taper: first.on(stock), second_taper: second.on(stock) }
  plan = tapered.plan(:millimetre) catch refused {
    expect refused is :taper_does_not_thin(_) | :taper_too_steep(_)
    return
  }

  expect plan.blank.cut <= plain.plan(:millimetre).blank.cut
}

test "collars that can't be made are refused" {
  expect finished_mm(collar_around(:rectangle(24, 12, 7))) fails :corner_too_large
  expect finished_mm(collar_around(:rectangle(24, 12, 6), gap: 13)) fails :gap_past_corners(12)
  expect finished_mm(collar_around(:circle(20), gap: 20)) fails :gap_lets_bundle_out
  expect finished_mm(collar_around(:circle(units.max_length))) fails :too_long_to_measure

  swelling = Taper { length: 10 * mm, tip_width: 12 * mm, tip_thickness: 5 * mm }
  expect finished_mm(Piece {
    ..collar_around(:circle(20 * mm)),
    second_taper: swelling,
  }) fails :taper_does_not_thin(_)
}

test "a gap that's the whole side of a bundle with sharp corners lets the bundle out" {
  bundle = collar.Bundle.rectangle(20 * mm, 10 * mm, 0)
  expect finished_mm(collar_around(bundle, gap: 20 * mm)) fails :gap_lets_bundle_out
  expect finished_mm(collar_around(bundle, gap: 20 * mm - 1)) succeeds
}

// Each size is tiny, ordinary or as large as it can be.
table Scale  | length: units.PositiveLength {
  nanometre  | 1
  micrometre | 1000
  small      | 3 * mm
  large      | 200 * mm
  kilometre  | units.max_length
}

data Extremes {
  sizes: [Scale; 8],
  growth: scroll.Growth,
  turns: SomeTurns,
  neutral: Neutral,
  is_pointed: Bool,
  tapered: Tapered,
  form: Form,
}

type SomeTurns = Int where 1 <= it <= 3 * units.million
type Tapered = first | second | both
type Form = single | c | s | rectangle | circle

fn extreme_piece(extremes: Extremes) -> Piece {
  [width, thickness, taper_length, tip, a, b, c, d] =
    extremes.sizes.map(size => size.length) else panic("there are eight sizes")
  spiral = scroll.Spiral {
    growth: extremes.growth,
    eye: min(a, b),
    outer: max(a, b),
    turns: extremes.turns,
  }

  shape: Shape = match extremes.form {
    :single => :scroll(Scroll { spiral, straight: c })
    :c => :scroll(Scroll { spiral, straight: c, far_end: :c_spiral(spiral) })
    :s => :scroll(Scroll { spiral, straight: c, far_end: :s_spiral(spiral) })
    :rectangle => :collar(Collar { bundle: :rectangle(a, b, c - 1), gap: d - 1 })
    :circle => :collar(Collar { bundle: :circle(a), gap: d - 1 })
  }

  taper = Taper {
    length: taper_length,
    tip_width: 0,
    tip_thickness: if extremes.is_pointed { 0 } else { tip },
  }

  Piece {
    bar: Bar { outline: :round, width, thickness },
    shape,
    first_taper: if extremes.tapered is :second { none } else { taper },
    second_taper: if extremes.tapered is :first { none } else { taper },
    neutral: extremes.neutral,
  }
}

test "pieces of extreme sizes are planned or refused" (extremes: Extremes) {
  made = extreme_piece(extremes)
  plan = made.plan(:inch) catch e {
    // A calculation that went wrong mustn't pass for a long piece.
    if e is :too_long_to_measure { expect extremes.sizes.has(:kilometre) }
    return
  }

  expect plan.finished >= extremes.sizes[2].length
  expect plan.blank.cut > 0
  expect (plan.overall is none) == (made.shape is :collar(_))
}

test "scrolls of extreme sizes are fitted or refused" (
  extremes: Extremes,
  unit: Unit,
  shown: Unit,
  length: Scale?,
  height: Scale?,
) {
  set_time_limit(120s)
  opening = fit.Opening { length: length?.length, height: height?.length }
  plan = fit.plan(extreme_piece(extremes), opening, Units { job: unit, shown }) catch _ { return }
  size = plan.overall else return
  if opening.length is some(most) { expect size.length <= most }
  if opening.height is some(most) { expect size.height <= most }
}

test "a scroll that can't be made still has a size" {
  ring = Scroll { spiral: scroll.Spiral { ..curl, outer: curl.eye, turns: 2 * units.million } }
  piece = Piece { bar: strap, shape: :scroll(ring) }
  expect piece.plan(:millimetre) fails :spiral_does_not_open

  size = piece.size_as(ring)
  expect (size.length - 128 * mm).abs() < 1000 and (size.height - 128 * mm).abs() < 1000
}

test "a scroll's size doesn't jump where its tapers become too long for it" {
  wedge = Taper { length: 1200 * mm, tip_width: 12 * mm, tip_thickness: 0 }
  half = Taper { ..wedge, length: 600 * mm }
  (first_taper, second_taper) = each<(Taper?, Taper?)>((wedge, none), (none, wedge), (half, half))
  var longer: drawing.Extent? = none, refusals = 0
  for straight in reverse 200..300 {
    coil = Scroll { spiral: curl, straight: straight * mm }
    piece = Piece { bar: strap, shape: :scroll(coil), first_taper, second_taper }
    size = piece.size_as(coil)
    if longer is some(last) {
      expect (last.length - size.length - mm).abs() < 10_000
      expect (last.height - size.height).abs() < 10_000
    }

    longer = size
    plan = piece.plan(:millimetre) catch :tapers_too_long {
      refusals += 1
      continue
    }

    expect plan.overall == size
  }

  expect 0 < refusals < 100
}
