// Compares the program with a slow model of a piece, written from the spec. The model plots the
// neutral axis point by point, measures it by adding up chords, and weighs the piece slice by
// slice. It works in millimetres, and calls none of the program's geometry.
import math { tau }
import ./job
import ./outline { Point, Rib, distance, dot, toward }
import ./piece { Piece }
import ./refusal { Refusal }

type Eye = Int where 2 <= it <= 30
type Widening = Int where 1 <= it <= 150
type TwentiethsOfATurn = Int where 5 <= it <= 70
type MillionthsOfATurn = Int where 0 <= it < twentieth
type Straight = Int where 0 <= it <= 200
type Thickness = Int where 2 <= it <= 12
type NeutralPercent = Int where 20 <= it <= 70
type TaperLength = Int where 20 <= it <= 250
type TipPercent = Int where 0 <= it <= 90

// A coil's turns are its twentieths and its millionths together.
data Coil {
  is_logarithmic: Bool,
  eye: Eye,
  widening: Widening,
  twentieths: TwentiethsOfATurn,
  millionths: MillionthsOfATurn = 0,
}

data End { length: TaperLength, tip_width: TipPercent, tip_thickness: TipPercent }

type Far = tail | c(Coil) | s(Coil)

data Sample {
  coil: Coil,
  straight: Straight,
  far: Far,
  thickness: Thickness,
  neutral: NeutralPercent,
  first: End?,
  second: End?,
}

const steps = 6000
const twentieth = 50_000

fn Sample.job_text(self) -> Text {
  (kind, far_line) = match @far {
    :tail => ("scroll", "")
    :c(far) => ("c-scroll", far.line())
    :s(far) => ("s-scroll", far.line())
  }

  """
    bar flat 20x{@thickness}
    neutral {@neutral}/100
    {kind}
      {@coil.line()}
      {far_line}
      straight {@straight}
      {@taper_line(@first)}
      {@taper_line(@second)}
    """
}

fn Coil.turns(self) -> Int { @twentieths * twentieth + @millionths }

fn Coil.line(self) -> Text {
  growth = if @is_logarithmic { "log" } else { "archimedean" }
  "spiral {growth} from {@eye} to {@eye + @widening} turns {@turns()}/1000000"
}

fn Sample.taper_line(self, end: End?) -> Text {
  taper = end else return "taper none"
  "taper {taper.length} to {20 * taper.tip_width}/100x{@thickness * taper.tip_thickness}/100"
}

// A point of the inside face, the direction from there through the bar, and the part of the piece
// that leads up to it.
data Station { at: Point, outward: Point, part: Int }

const first_coil = 0
const straight_part = 1
const second_coil = 2

// The face runs anticlockwise.
fn Station.ahead(self) -> Point { (-@outward.1, @outward.0) }

fn Coil.sweep(self) -> F64 { tau * F64(@turns()) / 1e6 }

fn Coil.point(self, angle: F64) -> Point {
  progress = angle / @sweep()
  radius = if @is_logarithmic {
    F64(@eye) * (F64(@eye + @widening) / F64(@eye)).pow(progress)
  } else {
    F64(@eye) + F64(@widening) * progress
  }

  (radius * angle.cos(), radius * angle.sin())
}

fn Coil.stations(self) -> List<Station> {
  List.filled_by(steps + 1, step => {
    angle = @sweep() * F64(step) / F64(steps)
    (before, after) = (@point(angle - 1e-5), @point(angle + 1e-5))
    span = distance(before, after)
    Station {
      at: @point(angle),
      outward: ((after.1 - before.1) / span, (before.0 - after.0) / span),
      part: first_coil,
    }
  })
}

// An S is as long as the C with the same ends, so it's plotted as that, and turned over later.
fn Sample.stations(self) -> List<Station> {
  var stations = @coil.stations()
  end = stations[steps]
  for tenths in 1..=10 * @straight {
    at = toward(end.at, end.ahead(), F64(tenths) / 10.0)
    stations.push(Station { at, outward: end.outward, part: straight_part })
  }

  match @far {
    :tail => stations
    :c(far) | :s(far) => stations + far.stations_after(stations[stations.size - 1])
  }
}

// Returns the coil's mirror image, from its outer end to its tip, carrying on from `joint`.
fn Coil.stations_after(self, joint: Station) -> List<Station> {
  stations = @stations()
  end = stations[steps]
  stations[..steps].reversed().map(station => Station {
    at: mirrored(toward(station.at, end.at, -1.0), end, joint, origin: joint.at),
    outward: mirrored(station.outward, end, joint, origin: (0.0, 0.0)),
    part: second_coil,
  })
}

// What lies behind `from` is put as far ahead of `to`, and what lies outward of it stays so.
fn mirrored(way: Point, from: Station, to: Station, origin: Point) -> Point {
  toward(toward(origin, to.ahead(), -dot(way, from.ahead())), to.outward, dot(way, from.outward))
}

// Returns the width and the thickness as shares of the bar's, this far along the axis from a tip.
fn shares_at(end: End?, along: F64) -> (F64, F64) {
  taper = end else return (1.0, 1.0)
  left = max(1.0 - along / F64(taper.length), 0.0)
  (
    1.0 - left * F64(100 - taper.tip_width) / 100.0,
    1.0 - left * F64(100 - taper.tip_thickness) / 100.0,
  )
}

fn taper_length(end: End?) -> F64 { F64(end?.length else 0) }

// How far a station is along the axis from one tip, the length of bar that holds the metal in
// between, and the thickness there.
data Walked { length: F64, stock: F64, thickness: F64 }

// Walks the axis from the first station to the last, as if the other end had no taper.
fn Sample.walk(self, stations: [Station], end: End?) -> List<Walked> {
  full_offset = F64(@thickness * @neutral) / 100.0
  var axis = toward(stations[0].at, stations[0].outward, full_offset * shares_at(end, 0.0).1)
  var length = 0.0, stock = 0.0, walked = List<Walked>()
  for station in stations {
    // The next point's place depends on how far along it is, so close in on both.
    var next = axis
    loop {
      offset = full_offset * shares_at(end, length + distance(axis, next)).1
      guess = replace(edit next, toward(station.at, station.outward, offset))
      if distance(guess, next) < 1e-9 { break }
    }

    chord = distance(axis, next)
    (width_share, thickness_share) = shares_at(end, length + chord / 2.0)
    stock += chord * width_share * thickness_share
    length += chord
    axis = next
    walked.push(Walked { length, stock, thickness: F64(@thickness) * shares_at(end, length).1 })
  }

  walked
}

// A station, the bar's thickness there, and how much of the axis comes before it, from 0 to 1.
data Section { station: Station, thickness: F64, progress: F64 }

// Beyond the section at `pivot`, the bar bends the other way.
data Measured { length: F64, stock: F64, sections: List<Section>, pivot: Int? }

// Walks from each tip to where the first taper ends.
fn Sample.measured(self) -> Measured {
  stations = @stations()
  forward = @walk(stations, @first)
  back = @walk(stations.reversed(), @second).reversed()
  middle = forward.find_where(at => at.length >= taper_length(@first)) else stations.size - 1
  length = forward[middle].length + back[middle].length
  sections = List.filled_by(stations.size, index => Section {
    station: stations[index],
    thickness: min(forward[index].thickness, back[index].thickness),
    progress: forward[index].length / (forward[index].length + back[index].length),
  })

  // A taper leaves its own end's inside face flat, so an S turns over where its straight is
  // thickest.
  pivot = if @far is :s(_) { middle.clamp(steps, steps + 10 * @straight) } else { none }
  Measured { length, stock: forward[middle].stock + back[middle].stock, sections, pivot }
}

// Returns the parts that would meet if the bar were larger all over by `margin`, or smaller.
fn Measured.meetings(self, margin: F64) -> Set<(Int, Int)> {
  var ribs = @sections.map(section => {
    station = section.station
    at = toward(station.at, station.ahead(), margin * (2.0 * section.progress - 1.0))

    // A thin tip keeps a third of its thickness.
    growth = max(margin, -section.thickness / 3.0)
    Rib {
      left: toward(at, station.outward, -growth),
      right: toward(at, station.outward, section.thickness + growth),
      part: station.part,
    }
  })

  if @pivot is some(pivot) { outline.turn_over(edit ribs, pivot) }
  outline.crossings(ribs)
}

// Lengths have to agree to 0.01 mm, and collisions to 0.05 mm, which is this much on each part.
const doubt = 0.025

fn in_mm(nanometres: Int) -> F64 { F64(nanometres) / 1e6 }

fn Sample.piece(self) -> Piece { job.parse(@job_text()).items[0].piece }

// Returns the refusal that the program and the model agree on, or none if the piece can be made.
fn compare(sample: Sample) -> Refusal? {
  model = sample.measured()
  tapered = taper_length(sample.first) + taper_length(sample.second)
  piece = sample.piece()
  plan = piece.plan(:millimetre) catch refused {
    match refused {
      :tapers_too_long => expect model.length < tapered + 0.01
      :coils_meet => expect model.meetings(doubt).any(((one, other)) => one == other)
      :coil_meets_straight => {
        expect model.meetings(doubt).any(((one, other)) => other - one == 1)
      }
      :spirals_meet => expect model.meetings(doubt).has((first_coil, second_coil))
      else => panic("the sample was refused for a reason that it can't have")
    }

    // A longer straight is no cure for coils that are too tight, so that reason comes first.
    if refused is :coil_meets_straight | :spirals_meet {
      expect model.meetings(-doubt).all(((one, other)) => one != other)
    }

    return refused
  }

  expect model.meetings(-doubt).is_empty()
  expect model.length > tapered - 0.01
  expect in_mm(plan.forging.length()).is_near(model.length, 0.01)
  stock = plan.blank.first_stock + plan.forging.plain + plan.blank.second_stock
  expect in_mm(stock).is_near(model.stock, 0.01)
  expect model.stock - 0.01 < in_mm(plan.blank.cut) < model.stock + 0.51
  none
}

test "a scroll with a tapered tip agrees with the model" (sample: Sample, tip: End) {
  set_time_limit(120s)
  _ = compare(Sample { ..sample, far: :tail, first: tip, second: none })
}

test "a scroll that's tapered at either end agrees with the model" (sample: Sample) {
  set_time_limit(120s)
  _ = compare(Sample { ..sample, far: :tail })
}

test "a C scroll agrees with the model" (sample: Sample, far: Coil) {
  set_time_limit(120s)
  _ = compare(Sample { ..sample, far: :c(far) })
}

test "an S scroll agrees with the model" (sample: Sample, far: Coil) {
  set_time_limit(120s)
  _ = compare(Sample { ..sample, far: :s(far) })
}

// Few generated scrolls come near to touching, so this winds one up until it only just does.
fn compare_at_the_brink(sample: Sample) -> Refusal? {
  var clear = 5 * twentieth, colliding = 70 * twentieth
  if sample.wound_to(clear).collides() or not sample.wound_to(colliding).collides() { return none }
  while colliding - clear > 1 {
    turns = (clear + colliding) / 2
    if sample.wound_to(turns).collides() { colliding = turns } else { clear = turns }
  }

  _ = compare(sample.wound_to(clear))
  compare(sample.wound_to(colliding))
}

// Changes the turns of the last coil.
fn Sample.wound_to(self, turns: Int) -> Sample {
  match @far {
    :tail => Sample { ..self, coil: @coil.wound_to(turns) }
    :c(far) => Sample { ..self, far: :c(far.wound_to(turns)) }
    :s(far) => Sample { ..self, far: :s(far.wound_to(turns)) }
  }
}

fn Coil.wound_to(self, turns: Int) -> Coil {
  Coil { ..self, twentieths: turns / twentieth, millionths: turns % twentieth }
}

fn Sample.collides(self) -> Bool {
  piece = @piece()
  _ = piece.plan(:millimetre) catch refused {
    return refused is :coils_meet | :coil_meets_straight | :spirals_meet
  }

  false
}

type SlightWidening = Int where 1 <= it <= 20

test "a scroll that only just collides agrees with the model" (
  sample: Sample,
  widening: SlightWidening,
) {
  set_time_limit(120s)
  _ = compare_at_the_brink(match sample.far {
    :tail => Sample { ..sample, coil: Coil { ..sample.coil, widening } }
    :c(far) => Sample { ..sample, far: :c(Coil { ..far, widening }) }
    :s(far) => Sample { ..sample, far: :s(Coil { ..far, widening }) }
  })
}

const open_coil = Coil { is_logarithmic: true, eye: 8, widening: 40, twentieths: 30 }
const long_taper = End { length: 120, tip_width: 50, tip_thickness: 10 }

const finial = Sample {
  coil: open_coil,
  straight: 50,
  far: :tail,
  thickness: 8,
  neutral: 40,
  first: long_taper,
  second: none,
}

test "each outcome is reached" {
  coil = Coil { ..open_coil, is_logarithmic: each(true, false) }
  sample = Sample { ..finial, coil }
  expect compare(sample) is none
  expect compare(Sample { ..sample, coil: Coil { ..coil, widening: 5, twentieths: 50 } })
    == :coils_meet
  expect compare(Sample { ..sample, coil: Coil { ..coil, twentieths: 5 }, straight: 0 })
    == :tapers_too_long

  ring = Coil { ..coil, eye: 30, widening: 2, twentieths: 19 }
  expect compare(Sample { ..sample, coil: ring, first: none }) == :coil_meets_straight
}

test "a taper on the tail may run on into the spiral, as far as the tip's" {
  tail = End { length: 100, tip_width: 0, tip_thickness: 0 }
  expect compare(Sample { ..finial, second: tail }) is none
  expect compare(Sample { ..finial, second: End { ..tail, length: 200 } }) == :tapers_too_long
}

test "each outcome is reached by a C and by an S" {
  is_c = each(true, false)
  ring = Coil { ..open_coil, eye: 30, widening: 2, twentieths: 19 }
  tight = Coil { ..open_coil, widening: 5, twentieths: 50 }
  short = Coil { ..open_coil, twentieths: 5 }
  expect compare(double(is_c, open_coil, 150, open_coil)) is none
  expect compare(double(is_c, open_coil, 150, tight)) == :coils_meet
  expect compare(double(is_c, open_coil, 150, ring)) == :coil_meets_straight
  expect compare(double(is_c, ring, 0, short)) == :spirals_meet
  expect compare(Sample { ..double(is_c, short, 0, short), first: long_taper, second: long_taper })
    == :tapers_too_long
}

fn double(is_c: Bool, coil: Coil, straight: Straight, far: Coil) -> Sample {
  Sample { ..finial, coil, straight, far: if is_c { :c(far) } else { :s(far) }, first: none }
}

test "the brink of each kind of collision is reached" {
  ring = Coil { ..open_coil, eye: 30, widening: 2 }
  short = Coil { ..open_coil, twentieths: 5 }
  expect compare_at_the_brink(Sample { ..finial, first: none }) == :coils_meet
  expect compare_at_the_brink(double(each(true, false), short, 150, ring)) == :coil_meets_straight
  expect compare_at_the_brink(double(each(true, false), short, 0, ring)) == :spirals_meet
}

test "an S whose taper runs on into its straight collides alike, whichever end comes first" {
  ring = Coil { ..open_coil, eye: 12, widening: 1 }
  short = Coil { ..open_coil, twentieths: 10 }
  point = End { length: 110, tip_width: 0, tip_thickness: 0 }
  sample = Sample { ..double(false, short, 60, ring), thickness: 12, second: point }
  expect compare_at_the_brink(sample) == :coil_meets_straight

  for turns in 900_000..1_000_000 by 2000 {
    swapped = Sample {
      ..sample,
      coil: ring.wound_to(turns),
      far: :s(short),
      first: point,
      second: none,
    }

    expect sample.wound_to(turns).collides() == swapped.collides()
  }
}
