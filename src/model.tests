// Compares the program with a slow model of a scroll, written from the spec. The model plots the
// neutral axis point by point, measures it by adding up chords, and weighs the piece slice by
// slice. It works in millimetres, and calls none of the program's geometry.
import math { tau }
import ./job
import ./refusal

type Eye = Int where 2 <= it <= 30
type Widening = Int where 1 <= it <= 150
type TwentiethsOfATurn = Int where 5 <= it <= 70
type Straight = Int where 0 <= it <= 200
type Thickness = Int where 2 <= it <= 12
type NeutralPercent = Int where 20 <= it <= 70
type TaperLength = Int where 20 <= it <= 250
type TipPercent = Int where 0 <= it <= 90

data Sample {
  is_logarithmic: Bool,
  eye: Eye,
  widening: Widening,
  twentieths: TwentiethsOfATurn,
  straight: Straight,
  thickness: Thickness,
  neutral: NeutralPercent,
  taper: TaperLength,
  tip_width: TipPercent,
  tip_thickness: TipPercent,
}

const width = 20.0
const steps = 6000

fn Sample.job_text(self) -> Text {
  growth = if @is_logarithmic { "log" } else { "archimedean" }
  """
    bar flat 20x{@thickness}
    neutral {@neutral}/100
    scroll
      spiral {growth} from {@eye} to {@eye + @widening} turns {@twentieths}/20
      straight {@straight}
      taper {@taper} to {20 * @tip_width}/100x{@thickness * @tip_thickness}/100
    """
}

type Point = (F64, F64)

fn distance(a: Point, b: Point) -> F64 { (a.0 - b.0).hypot(a.1 - b.1) }
fn toward(a: Point, way: Point, by: F64) -> Point { (a.0 + way.0 * by, a.1 + way.1 * by) }

fn Sample.on_spiral(self, angle: F64) -> Point {
  progress = angle / (tau * F64(@twentieths) / 20.0)
  radius = if @is_logarithmic {
    F64(@eye) * (F64(@eye + @widening) / F64(@eye)).pow(progress)
  } else {
    F64(@eye) + F64(@widening) * progress
  }

  (radius * angle.cos(), radius * angle.sin())
}

// A point of the inside face, and the direction from there through the bar.
data Station { at: Point, outward: Point }

fn Sample.stations(self) -> List<Station> {
  var stations = List.filled_by(steps + 1, step => {
    angle = tau * F64(@twentieths) / 20.0 * F64(step) / F64(steps)
    (before, after) = (@on_spiral(angle - 1e-5), @on_spiral(angle + 1e-5))
    span = distance(before, after)
    Station {
      at: @on_spiral(angle),
      outward: ((after.1 - before.1) / span, (before.0 - after.0) / span),
    }
  })

  end = stations[steps]
  for tenths in 1..=10 * @straight {
    at = toward(end.at, (-end.outward.1, end.outward.0), F64(tenths) / 10.0)
    stations.push(Station { at, outward: end.outward })
  }

  stations
}

// Returns a size's share of the bar's, at this distance along the axis from the tip.
fn Sample.share_at(self, along: F64, tip_percent: Int) -> F64 {
  tip = F64(tip_percent) / 100.0
  tip + (1.0 - tip) * min(along / F64(@taper), 1.0)
}

fn Sample.thickness_at(self, along: F64) -> F64 {
  F64(@thickness) * @share_at(along, @tip_thickness)
}

// `overlap` is how far the bar reaches past a later part's inside face, or less than 0 if it's
// clear.
data Measured { length: F64, stock: F64, overlap: F64 }

fn Sample.measured(self) -> Measured {
  stations = @stations()
  neutral = F64(@neutral) / 100.0
  var axis = toward(stations[0].at, stations[0].outward, neutral * @thickness_at(0.0))
  var length = 0.0, volume = 0.0, overlap = -1.0
  for index, station in stations {
    // The next point's place depends on how far along it is, so close in on both.
    var next = axis
    for _ in 0..12 {
      next =
        toward(station.at, station.outward, neutral * @thickness_at(length + distance(axis, next)))
    }

    chord = distance(axis, next)
    middle = length + chord / 2.0
    volume += chord * width * @share_at(middle, @tip_width) * @thickness_at(middle)
    length += chord
    axis = next
    if index % 25 == 0 {
      overlap = max(overlap, @thickness_at(length) - room(station, stations[index + 1..]))
    }
  }

  Measured { length, stock: volume / (width * F64(@thickness)), overlap }
}

// Returns how far it is from a station, straight out through the bar, to a later part of the face.
fn room(from: Station, later: [Station]) -> F64 {
  var nearest = F64.infinity(), was_aside = 0.0, was_out = 0.0
  for station in later {
    (x, y) = (station.at.0 - from.at.0, station.at.1 - from.at.1)
    aside = y * from.outward.0 - x * from.outward.1
    out = x * from.outward.0 + y * from.outward.1
    if was_aside < 0.0 and aside >= 0.0 and out > 0.0 {
      nearest = min(nearest, out + (was_out - out) * aside / (aside - was_aside))
    }

    was_aside = aside
    was_out = out
  }

  nearest
}

// Lengths have to agree to 0.01 mm, and collisions to 0.05 mm, since the model only samples them.
fn compare(sample: Sample) -> Str {
  model = sample.measured()
  plan = job.parse(sample.job_text()).items[0].piece.plan(:millimetre) catch e {
    match e {
      refusal.Refusal(:tapers_too_long) => {
        expect model.length < F64(sample.taper) + 0.01
        return "too short"
      }
      refusal.Refusal(:coils_meet | :coil_meets_straight) => {
        expect model.overlap > -0.05
        return "collides"
      }
      else => panic("the sample was refused for a reason that it can't have")
    }
  }

  expect model.overlap < 0.05
  expect model.length > F64(sample.taper) - 0.01
  expect (F64(plan.forging.length()) / 1e6).is_near(model.length, 0.01)
  stock = F64(plan.forging.plain + plan.blank.first_stock) / 1e6
  expect stock.is_near(model.stock, 0.01)
  expect model.stock - 0.01 < F64(plan.blank.cut) / 1e6 < model.stock + 0.51
  "made"
}

test "a scroll agrees with the model" (sample: Sample) {
  set_time_limit(120s)
  _ = compare(sample)
}

test "each outcome is reached" {
  sample = Sample {
    is_logarithmic: each(true, false),
    eye: 8,
    widening: 40,
    twentieths: 30,
    straight: 50,
    thickness: 8,
    neutral: 40,
    taper: 120,
    tip_width: 50,
    tip_thickness: 10,
  }

  expect compare(sample) == "made"
  expect compare(Sample { ..sample, widening: 5, twentieths: 50 }) == "collides"
  expect compare(Sample { ..sample, twentieths: 5, straight: 0 }) == "too short"
}
