import ./bar { Bar, Taper }
import ./helpers { mm }
import ./piece { Piece }

const flat = Bar { outline: :rectangular, width: 20 * mm, thickness: 6 * mm }

fn spiral_mm(growth: Growth, eye: F64, outer: F64, turns: F64) -> Spiral {
  Spiral { growth, eye: millionths(eye), outer: millionths(outer), turns: millionths(turns) }
}

fn millionths(number: F64) -> Int { (number * 1e6).round().to_int() else panic("it's small") }

fn finished_mm(shape: Scroll, taper: Taper? = none) -> F64 {
  plan = Piece { bar: flat, shape: :scroll(shape), first_taper: taper }.plan(:millimetre)
  F64(plan.finished) / F64(mm)
}

test "a logarithmic scroll has the textbook length" {
  turns = each(0.1, 1.5)
  growth = (80.0 / 10.0).ln() / (turns * tau)
  face = 70.0 * (1.0 + growth * growth).sqrt() / growth
  shape = Scroll { spiral: spiral_mm(:logarithmic, 10.0, 80.0, turns), straight: 100 * mm }
  expect finished_mm(shape).is_near(face + 3.0 * turns * tau + 100.0, 1e-5)
}

test "an Archimedean scroll has the textbook length" {
  // With r = rise * angle, the spiral goes from half a turn to three and a half.
  rise = 20.0 / tau
  (start, end) = (0.5 * tau, 3.5 * tau)
  face = rise * (archimedean_length(end) - archimedean_length(start))
  turn = end + end.atan() - start - start.atan()
  shape = Scroll { spiral: spiral_mm(:archimedean, 10.0, 70.0, 3.0) }
  expect finished_mm(shape).is_near(face + 3.0 * turn, 1e-5)
}

fn archimedean_length(angle: F64) -> F64 {
  (angle * (1.0 + angle * angle).sqrt() + angle.asinh()) / 2.0
}

test "coils need the bar's thickness between them" {
  expect finished_mm(Scroll { spiral: spiral_mm(:archimedean, 20.0, 38.1, 3.0) }) succeeds
  expect finished_mm(Scroll { spiral: spiral_mm(:archimedean, 20.0, 37.9, 3.0) }) fails :coils_meet
}

test "a taper lets an eye be tighter than the plain bar could" {
  tight = Scroll { spiral: spiral_mm(:logarithmic, 3.0, 30.0, 3.0) }
  expect finished_mm(tight) fails :coils_meet
  expect finished_mm(tight, Taper {
    length: 80 * mm,
    tip_width: 20 * mm,
    tip_thickness: mm,
  }) succeeds
}

test "less than a turn can still run into the straight" {
  ring = spiral_mm(:archimedean, 20.0, 21.0, 0.98)
  expect finished_mm(Scroll { spiral: ring }) succeeds
  expect finished_mm(Scroll { spiral: ring, straight: 50 * mm }) fails :coil_meets_straight
}

test "a spiral has to open outward" {
  expect finished_mm(Scroll {
    spiral: spiral_mm(each(Growth.all), 20.0, each(20.0, 10.0), 0.5),
  }) fails :spiral_does_not_open
}

test "a double scroll is as long as its two spirals and its straight" {
  large = spiral_mm(:logarithmic, 10.0, 60.0, 1.5)
  small = spiral_mm(:archimedean, 8.0, 30.0, 1.25)
  parts = finished_mm(Scroll { spiral: large }) + 150.0 + finished_mm(Scroll { spiral: small })
  far_end = each(FarEnd.c_spiral(small), FarEnd.s_spiral(small))
  expect finished_mm(Scroll { spiral: large, straight: 150 * mm, far_end }).is_near(parts, 1e-5)
}

test "a C scroll's ends need room, where an S scroll's pass on opposite sides" {
  // Each end is nearly three quarters of a circle of radius 20, so it reaches 26 along the
  // straight.
  curl = spiral_mm(:archimedean, 20.0, 20.001, 0.76)
  expect finished_mm(Scroll {
    spiral: curl,
    straight: 52_100_000,
    far_end: :c_spiral(curl),
  }) succeeds

  expect finished_mm(Scroll {
    spiral: curl,
    straight: 51_900_000,
    far_end: :c_spiral(curl),
  }) fails :spirals_meet

  expect finished_mm(Scroll { spiral: curl, far_end: :s_spiral(curl) }) succeeds
}

test "the second spiral is checked as the first is" {
  open = spiral_mm(:logarithmic, 10.0, 60.0, 1.5)
  tight = spiral_mm(:archimedean, 20.0, 37.9, 3.0)
  far_end = each(FarEnd.c_spiral(tight), FarEnd.s_spiral(tight))
  expect finished_mm(Scroll { spiral: open, straight: 200 * mm, far_end }) fails :coils_meet
}

fn has_size(shape: Scroll, length: F64, height: F64) -> Bool {
  size = Piece { bar: flat, shape: :scroll(shape) }.plan(:millimetre).overall else return false
  (F64(size.length) / 1e6).is_near(length, 0.005)
    and (F64(size.height) / 1e6).is_near(height, 0.005)
}

test "scrolls whose ends are half circles have the sizes that are worked out by hand" {
  // The outer face of each end has a radius of 26.
  hook = spiral_mm(each(Growth.all), 20.0, 20.001, 0.5)
  expect has_size(Scroll { spiral: hook }, 26.0, 52.0)
  expect has_size(Scroll { spiral: hook, straight: 100 * mm }, 126.0, 52.0)
  expect has_size(
    Scroll { spiral: hook, straight: 100 * mm, far_end: :c_spiral(hook) },
    152.0,
    52.0,
  )

  // With no straight, an S's centres are 46 apart, square to the straight.
  expect has_size(Scroll { spiral: hook, far_end: :s_spiral(hook) }, 98.0, 52.0)
}
