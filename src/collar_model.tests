// Generates collars, and compares each with the slow model. The program never looks for a collar
// running into itself, so this is also the evidence that one can't.
import math { pi }
import ./model { End, Station, Strip, doubt }
import ./outline { Point, distance, toward }
import ./refusal { Refusal }

type Side = Int where 1 <= it <= 150
type Percent = Int where 0 <= it <= 100

// `corner` and `gap` are shares of the largest that fit.
data Rectangle { width: Side, height: Side, corner: Percent, gap: Percent }

// `gap` is a share of the diameter.
data Circle { diameter: Side, gap: Percent } where gap < 100

const steps_per_corner = 1000

// The stations are at most 0.1 mm apart, and include both ends.
fn straight(from: Point, to: Point, outward: Point) -> List<Station> {
  steps = (10.0 * distance(from, to)).to_int_clamped(0, 10_000) + 1
  List.filled_by(steps + 1, step => Station {
    at: toward(from, toward(to, from, -1.0), F64(step) / F64(steps)),
    outward,
    part: 0,
  })
}

fn on_circle(centre: Point, radius: F64, angle: F64) -> Station {
  outward = (angle.cos(), angle.sin())
  Station { at: toward(centre, outward, radius), outward, part: 0 }
}

// The bundle is centred on the origin, with the joint below it.
fn Rectangle.stations(self) -> List<Station> {
  radius = F64(min(@width, @height) * @corner) / 200.0
  (x, y) = (F64(@width) / 2.0 - radius, F64(@height) / 2.0 - radius)
  half_gap = x * F64(@gap) / 100.0

  var stations = List<Station>(), pen = (half_gap, -y - radius)
  for quarter, centre in [(x, -y), (x, y), (-x, y), (-x, -y)] {
    corner = List.filled_by(steps_per_corner + 1, step => {
      on_circle(centre, radius, (F64(quarter - 1) + F64(step) / F64(steps_per_corner)) * pi / 2.0)
    })

    stations += straight(pen, corner[0].at, corner[0].outward) + corner
    pen = corner[steps_per_corner].at
  }

  stations + straight(pen, (-half_gap, -y - radius), (0.0, -1.0))
}

fn Rectangle.lines(self) -> List<Text> {
  twice_corner = min(@width, @height) * @corner
  gap = (100 * @width - twice_corner) * @gap
  ["collar", "around {@width}x{@height} corner {twice_corner}/200", "gap {gap}/10000"]
}

fn Circle.stations(self) -> List<Station> {
  radius = F64(@diameter) / 2.0
  half_gap = radius * F64(@gap) / 100.0
  start = (-(radius * radius - half_gap * half_gap).sqrt()).atan2(half_gap)
  steps = 4 * steps_per_corner
  List.filled_by(steps + 1, step => {
    on_circle((0.0, 0.0), radius, start + (pi - 2.0 * start) * F64(step) / F64(steps))
  })
}

fn Circle.lines(self) -> List<Text> {
  ["collar", "around round {@diameter}", "gap {@diameter * @gap}/100"]
}

// Returns the refusal that the program and the model agree on, or none if the collar can be made.
fn compare(strip: Strip, stations: [Station], lines: [Text]) -> Refusal? {
  refused = strip.measured(stations).compare(strip.piece(lines.map(line => line[..])))
  expect refused is none | some(:tapers_too_long)
  refused
}

// Only rounded corners can hold a bundle in when the gap is all of its flat side.
fn Rectangle.compare(self, strip: Strip) -> Refusal? {
  if @corner > 0 or @gap < 100 { return compare(strip, @stations(), @lines()) }
  expect strip.piece(@lines().map(line => line[..])).plan(:millimetre) fails :gap_lets_bundle_out
  :gap_lets_bundle_out
}

test "a collar on a rectangular bundle agrees with the model" (strip: Strip, bundle: Rectangle) {
  set_time_limit(120s)
  _ = bundle.compare(strip)
}

test "a collar on a round bundle agrees with the model" (strip: Strip, bundle: Circle) {
  set_time_limit(120s)
  _ = compare(strip, bundle.stations(), bundle.lines())
}

const plain = Strip { thickness: 12, neutral: 70, first: none, second: none }

test "a taper may end before a corner, in it or past it, at either end" {
  bundle = Rectangle { width: 50, height: 30, corner: each(0, 60, 100), gap: each(0, 50, 99, 100) }
  end = End { length: each(20, 28, 45, 75), tip_width: 50, tip_thickness: each(0, 40) }
  strip = each(Strip { ..plain, first: end }, Strip { ..plain, second: end })
  is_open = bundle.corner == 0 and bundle.gap == 100
  expect bundle.compare(strip) == if is_open { Refusal.gap_lets_bundle_out } else { none }
}

test "two tapers may take up a whole collar, and no more" {
  // Each axis is a logarithmic spiral from radius 20 to 28.4, and two of 72.9 would just meet.
  bundle = Circle { diameter: 40, gap: 10 }
  end = End { length: 72, tip_width: 0, tip_thickness: 0 }
  strip = Strip { ..plain, first: end, second: end }
  expect compare(strip, bundle.stations(), bundle.lines()) is none
  longer = Strip { ..strip, second: End { ..end, length: 74 } }
  expect compare(longer, bundle.stations(), bundle.lines()) == :tapers_too_long
}

test "the model would see a collar whose ends overlapped" {
  turn = each(6.27, 6.3)
  stations = List.filled_by(1001, step => {
    // This one creeps outward, since edges that lie on each other don't cross.
    on_circle((0.0, 0.0), 20.0 + F64(step) / 1e5, turn * F64(step) / 1000.0)
  })

  expect plain.measured(stations).meetings(-doubt).is_empty() == (turn < 2.0 * pi)
}
