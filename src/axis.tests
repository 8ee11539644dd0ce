import math { pi }

const half_circle = Arc { length: 1000.0 * pi, turn: pi }

fn taper_to(tip_thickness: units.Length, length: PositiveLength) -> Taper {
  Taper { length, tip_width: 0, tip_thickness }
}

test "a plain bar is measured at mid-thickness, or where the smith says" {
  middle = measure([half_circle], 200, mid_thickness, none, none)
  expect middle.plain_length.is_near(1100.0 * pi, 1e-9)
  expect measure([half_circle], 200, 300_000, none, none).plain_length.is_near(1060.0 * pi, 1e-9)
}

test "a sharp corner adds length, whichever way it bends" {
  face = [Arc { length: 0.0, turn: each(pi, -pi) }]
  expect measure(face, 200, mid_thickness, none, none).plain_length.is_near(100.0 * pi, 1e-9)
}

test "on a straight, the axis of a taper is a hypotenuse" {
  // The taper covers its own length of the face, in which the axis rises by 30.
  axis = measure([Arc { length: 100.0, turn: 0.0 }], 60, mid_thickness, taper_to(0, 40), none)
  expect axis.plain_length.is_near(60.0, 1e-9)
  expect axis.length.is_near(110.0, 1e-9)
}

test "round a bend, the axis of a taper is a logarithmic spiral" {
  // It goes from radius 1000 to 1100 in a length of 500, at a fixed angle to the radius.
  turn = (1100.0 / 1000.0).ln() * 500.0 / 100.0
  taper = taper_to(0, 500)
  one = measure([half_circle], 200, mid_thickness, none, taper)
  expect one.plain_length.is_near(1100.0 * (pi - turn), 1e-9)
  both = measure([half_circle], 200, mid_thickness, taper, taper)
  expect both.plain_length.is_near(1100.0 * (pi - 2.0 * turn), 1e-9)
}

test "cutting the face into more arcs changes nothing" {
  first = taper_to(50, 900)
  second = taper_to(0, 1700)
  whole = measure([half_circle], 200, 400_000, first, second)
  pieces = measure(List.filled(37, half_circle.part(1.0 / 37.0)), 200, 400_000, first, second)
  expect pieces.plain_length.is_near(whole.plain_length, 1e-9)
  expect pieces.stretches.sum(stretch => stretch.arc.turn).is_near(pi, 1e-12)
}

test "the stretches go from the first tip to the second" {
  axis = measure([half_circle], 200, mid_thickness, taper_to(50, 900), taper_to(20, 900))
  expect axis.stretches.map(stretch => (stretch.start_thickness, stretch.end_thickness))
    == [(50.0, 200.0), (200.0, 200.0), (200.0, 20.0)]
}

test "tapers that don't fit, or are too steep, are refused" {
  long = taper_to(0, 2000)
  expect measure([half_circle], 200, mid_thickness, long, long) fails :tapers_too_long
  expect measure([half_circle], 200, mid_thickness, taper_to(0, 4000), none) fails :tapers_too_long
  expect measure([half_circle], 200, mid_thickness, taper_to(0, 100), none) fails :taper_too_steep(
    _
  )
}

test "a taper that's just as long as the axis moves across the bar is too steep" {
  // In floats, 0.41 of ten million is a little less than 4,100,000.
  face = [Arc { length: 1e8, turn: 0.0 }]
  expect measure(face, 10_000_000, 410_000, taper_to(0, 4_100_000), none) fails :taper_too_steep(_)
  expect measure(face, 10_000_000, 410_000, none, taper_to(0, 4_100_000)) fails :taper_too_steep(_)
  expect measure(face, 10_000_000, 410_000, taper_to(0, 4_100_001), none) succeeds
}

test "a slope that a float can't tell from the limit is still measured" {
  // The axis moves a millionth of a nanometre less than the taper's length.
  face = [Arc { length: 500_000_504_000.0, turn: 0.0 }]
  axis = measure(face, 500_001_000_001, 999_999, taper_to(0, 500_000_500_000), none)
  expect axis.plain_length.is_near(4000.0, 1e-2)
}
