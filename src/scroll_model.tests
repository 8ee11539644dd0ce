// Generates single, C and S scrolls, and compares each with the slow model.
import math { tau }
import ./model { End, Measured, NeutralPercent, Station, Strip, Thickness, doubt }
import ./outline { Point, distance, dot, toward }
import ./piece { Piece }
import ./refusal { Refusal }

type Eye = Int where 2 <= it <= 30
type Widening = Int where 1 <= it <= 150
type TwentiethsOfATurn = Int where 5 <= it <= 70
type MillionthsOfATurn = Int where 0 <= it < twentieth
type Straight = Int where 0 <= it <= 200

// A coil's turns are its twentieths and its millionths together.
data Coil {
  is_logarithmic: Bool,
  eye: Eye,
  widening: Widening,
  twentieths: TwentiethsOfATurn,
  millionths: MillionthsOfATurn = 0,
}

type Far = tail | c(Coil) | s(Coil)

data Sample {
  coil: Coil,
  straight: Straight,
  far: Far,
  thickness: Thickness,
  neutral: NeutralPercent,
  first: End?,
  second: End?,
}

const twentieth = 50_000

fn Sample.strip(self) -> Strip {
  Strip { thickness: @thickness, neutral: @neutral, first: @first, second: @second }
}

fn Sample.piece(self) -> Piece {
  (kind, far_line) = match @far {
    :tail => ("scroll", "")
    :c(far) => ("c-scroll", far.line())
    :s(far) => ("s-scroll", far.line())
  }

  @strip().piece([kind, @coil.line(), far_line, "straight {@straight}"])
}

fn Coil.turns(self) -> Int { @twentieths * twentieth + @millionths }

fn Coil.line(self) -> Text {
  growth = if @is_logarithmic { "log" } else { "archimedean" }
  "spiral {growth} from {@eye} to {@eye + @widening} turns {@turns()}/1000000"
}

const first_coil = 0
const straight_part = 1
const second_coil = 2

fn Coil.sweep(self) -> F64 { tau * F64(@turns()) / 1e6 }

fn Coil.point(self, angle: F64) -> Point {
  progress = angle / @sweep()
  radius = if @is_logarithmic {
    F64(@eye) * (F64(@eye + @widening) / F64(@eye)).pow(progress)
  } else {
    F64(@eye) + F64(@widening) * progress
  }

  (radius * angle.cos(), radius * angle.sin())
}

// These are never much more than 0.2 mm apart, since a longer chord would cut off a taper's
// shoulder.
fn Coil.stations(self) -> List<Station> {
  steps = max(6000, (@eye + @widening) * (@twentieths + 1) * 8 / 5)
  List.filled_by(steps + 1, step => {
    angle = @sweep() * F64(step) / F64(steps)
    (before, after) = (@point(angle - 1e-5), @point(angle + 1e-5))
    span = distance(before, after)
    Station {
      at: @point(angle),
      outward: ((after.1 - before.1) / span, (before.0 - after.0) / span),
      part: first_coil,
    }
  })
}

// An S is as long as the C with the same ends, so it's plotted as that, and turned over later.
fn Sample.stations(self) -> List<Station> {
  var stations = @coil.stations()
  end = stations[stations.size - 1]
  for tenths in 1..=10 * @straight {
    at = toward(end.at, end.ahead(), F64(tenths) / 10.0)
    stations.push(Station { at, outward: end.outward, part: straight_part })
  }

  match @far {
    :tail => stations
    :c(far) | :s(far) => stations + far.stations_after(stations[stations.size - 1])
  }
}

// Returns the coil's mirror image, from its outer end to its tip, carrying on from `joint`.
fn Coil.stations_after(self, joint: Station) -> List<Station> {
  stations = @stations().reversed()
  end = stations[0]
  stations[1..].map(station => Station {
    at: mirrored(toward(station.at, end.at, -1.0), end, joint, origin: joint.at),
    outward: mirrored(station.outward, end, joint, origin: (0.0, 0.0)),
    part: second_coil,
  })
}

// What lies behind `from` is put as far ahead of `to`, and what lies outward of it stays so.
fn mirrored(way: Point, from: Station, to: Station, origin: Point) -> Point {
  toward(toward(origin, to.ahead(), -dot(way, from.ahead())), to.outward, dot(way, from.outward))
}

// Returns the refusal that the program and the model agree on, or none if the scroll can be made.
fn compare(sample: Sample) -> Refusal? {
  stations = sample.stations()
  straight_start = stations.count(station => station.part == first_coil) - 1
  straight = (straight_start, straight_start + 10 * sample.straight)
  measured = sample.strip().measured(stations, if sample.far is :s(_) { straight } else { none })
  refused = measured.compare(sample.piece()) else {
    compare_size(sample, measured, stations[straight.0], stations[straight.1])
    return none
  }

  if refused is :tapers_too_long { return refused }

  met = measured.meetings(doubt)
  match refused {
    :coils_meet => expect met.any(((one, other)) => one == other)
    :coil_meets_straight => expect met.any(((one, other)) => other - one == 1)
    :spirals_meet => expect met.has((first_coil, second_coil))
    else => panic("the sample was refused for a reason that it can't have")
  }

  // A longer straight is no cure for coils that are too tight, so that reason comes first.
  if refused is :coil_meets_straight | :spirals_meet {
    expect measured.meetings(-doubt).all(((one, other)) => one != other)
  }

  refused
}

// `start` and `end` are the ends of the straight.
fn compare_size(sample: Sample, measured: Measured, start: Station, end: Station) {
  ribs = measured.ribs(0.0)
  way = match sample.far {
    :tail | :c(_) => start.ahead()

    // Each coil is plotted around the origin, and the first one stays there.
    :s(far) => {
      outer_end = far.stations().last() else panic("a coil has stations")
      centre = mirrored(toward((0.0, 0.0), outer_end.at, -1.0), outer_end, end, origin: end.at)
      ribs[measured.pivot else panic("an S has a pivot")].reflect(centre)
    }
  }

  size = sample.piece().plan(:millimetre).overall else panic("a scroll has a size")

  // A steep taper's shoulder may stick out between two ribs, as it may in a collision.
  expect -0.01 < F64(size.length) / 1e6 - outline.span(ribs, way) < 2.0 * doubt
  expect -0.01 < F64(size.height) / 1e6 - outline.span(ribs, (-way.1, way.0)) < 2.0 * doubt
}

test "a scroll with a tapered tip agrees with the model" (sample: Sample, tip: End) {
  set_time_limit(120s)
  _ = compare(Sample { ..sample, far: :tail, first: tip, second: none })
}

test "a scroll that's tapered at either end agrees with the model" (sample: Sample) {
  set_time_limit(120s)
  _ = compare(Sample { ..sample, far: :tail })
}

test "a C scroll agrees with the model" (sample: Sample, far: Coil) {
  set_time_limit(120s)
  _ = compare(Sample { ..sample, far: :c(far) })
}

test "an S scroll agrees with the model" (sample: Sample, far: Coil) {
  set_time_limit(120s)
  _ = compare(Sample { ..sample, far: :s(far) })
}

// Few generated scrolls come near to touching, so this winds one up until it only just does.
fn compare_at_the_brink(sample: Sample) -> Refusal? {
  var clear = 5 * twentieth, colliding = 70 * twentieth
  if sample.wound_to(clear).collides() or not sample.wound_to(colliding).collides() { return none }
  while colliding - clear > 1 {
    turns = (clear + colliding) / 2
    if sample.wound_to(turns).collides() { colliding = turns } else { clear = turns }
  }

  _ = compare(sample.wound_to(clear))
  compare(sample.wound_to(colliding))
}

// Changes the turns of the last coil.
fn Sample.wound_to(self, turns: Int) -> Sample {
  match @far {
    :tail => Sample { ..self, coil: @coil.wound_to(turns) }
    :c(far) => Sample { ..self, far: :c(far.wound_to(turns)) }
    :s(far) => Sample { ..self, far: :s(far.wound_to(turns)) }
  }
}

fn Coil.wound_to(self, turns: Int) -> Coil {
  Coil { ..self, twentieths: turns / twentieth, millionths: turns % twentieth }
}

fn Sample.collides(self) -> Bool {
  piece = @piece()
  _ = piece.plan(:millimetre) catch refused {
    return refused is :coils_meet | :coil_meets_straight | :spirals_meet
  }

  false
}

type SlightWidening = Int where 1 <= it <= 20

test "a scroll that only just collides agrees with the model" (
  sample: Sample,
  widening: SlightWidening,
) {
  set_time_limit(120s)
  _ = compare_at_the_brink(match sample.far {
    :tail => Sample { ..sample, coil: Coil { ..sample.coil, widening } }
    :c(far) => Sample { ..sample, far: :c(Coil { ..far, widening }) }
    :s(far) => Sample { ..sample, far: :s(Coil { ..far, widening }) }
  })
}

const open_coil = Coil { is_logarithmic: true, eye: 8, widening: 40, twentieths: 30 }
const long_taper = End { length: 120, tip_width: 50, tip_thickness: 10 }

const finial = Sample {
  coil: open_coil,
  straight: 50,
  far: :tail,
  thickness: 8,
  neutral: 40,
  first: long_taper,
  second: none,
}

test "each outcome is reached" {
  coil = Coil { ..open_coil, is_logarithmic: each(true, false) }
  sample = Sample { ..finial, coil }
  expect compare(sample) is none
  expect compare(Sample { ..sample, coil: Coil { ..coil, widening: 5, twentieths: 50 } })
    == :coils_meet
  expect compare(Sample { ..sample, coil: Coil { ..coil, twentieths: 5 }, straight: 0 })
    == :tapers_too_long

  ring = Coil { ..coil, eye: 30, widening: 2, twentieths: 19 }
  expect compare(Sample { ..sample, coil: ring, first: none }) == :coil_meets_straight
}

test "a taper on the tail may run on into the spiral, as far as the tip's" {
  tail = End { length: 100, tip_width: 0, tip_thickness: 0 }
  expect compare(Sample { ..finial, second: tail }) is none
  expect compare(Sample { ..finial, second: End { ..tail, length: 200 } }) == :tapers_too_long
}

test "each outcome is reached by a C and by an S" {
  is_c = each(true, false)
  ring = Coil { ..open_coil, eye: 30, widening: 2, twentieths: 19 }
  tight = Coil { ..open_coil, widening: 5, twentieths: 50 }
  short = Coil { ..open_coil, twentieths: 5 }
  expect compare(double(is_c, open_coil, 150, open_coil)) is none
  expect compare(double(is_c, open_coil, 150, tight)) == :coils_meet
  expect compare(double(is_c, open_coil, 150, ring)) == :coil_meets_straight
  expect compare(double(is_c, ring, 0, short)) == :spirals_meet
  expect compare(Sample { ..double(is_c, short, 0, short), first: long_taper, second: long_taper })
    == :tapers_too_long
}

fn double(is_c: Bool, coil: Coil, straight: Straight, far: Coil) -> Sample {
  Sample { ..finial, coil, straight, far: if is_c { :c(far) } else { :s(far) }, first: none }
}

test "the brink of each kind of collision is reached" {
  ring = Coil { ..open_coil, eye: 30, widening: 2 }
  short = Coil { ..open_coil, twentieths: 5 }
  expect compare_at_the_brink(Sample { ..finial, first: none }) == :coils_meet
  expect compare_at_the_brink(double(each(true, false), short, 150, ring)) == :coil_meets_straight
  expect compare_at_the_brink(double(each(true, false), short, 0, ring)) == :spirals_meet
}

test "an S whose taper runs on into its straight collides alike, whichever end comes first" {
  ring = Coil { ..open_coil, eye: 12, widening: 1 }
  short = Coil { ..open_coil, twentieths: 10 }
  point = End { length: 110, tip_width: 0, tip_thickness: 0 }
  sample = Sample { ..double(false, short, 60, ring), thickness: 12, second: point }
  expect compare_at_the_brink(sample) == :coil_meets_straight

  for turns in 1_000_000..1_200_000 by 10_000 {
    swapped = Sample {
      ..sample,
      coil: ring.wound_to(turns),
      far: :s(short),
      first: point,
      second: none,
    }

    expect sample.wound_to(turns).collides() == (turns > 1_100_000)
    expect swapped.collides() == (turns > 1_100_000)
  }
}

test "a steep taper on the tail may end on the widest coil" {
  coil = Coil { ..open_coil, eye: 30, widening: 150, twentieths: 70 }
  steep = End { length: each(20..26), tip_width: 0, tip_thickness: 0 }
  expect compare(Sample { ..finial, coil, straight: 0, thickness: 12, neutral: 70, second: steep })
    is none
}
