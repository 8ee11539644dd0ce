// A slow model of a piece, written from the spec, to compare the program with. It plots the
// neutral axis point by point, measures it by adding up chords, and weighs the piece slice by
// slice. It works in millimetres, and calls none of the program's geometry.
import ./job
import ./outline { Point, Rib, distance, dot, toward }
import ./piece { Piece }
import ./refusal { Refusal }

pub type Thickness = Int where 2 <= it <= 12
pub type NeutralPercent = Int where 20 <= it <= 70
type TaperLength = Int where 20 <= it <= 250
type TipPercent = Int where 0 <= it <= 90

pub data End { length: TaperLength, tip_width: TipPercent, tip_thickness: TipPercent }

// A bar that's 20 wide, and its tapers.
pub data Strip { thickness: Thickness, neutral: NeutralPercent, first: End?, second: End? }

// Has the program read a job in which this strip is bent as `lines` say.
pub fn Strip.piece(self, lines: [Str]) -> Piece {
  text = """
    bar flat 20x{@thickness}
    neutral {@neutral}/100
    {lines.join("\n  ")}
      {@taper_line(@first)}
      {@taper_line(@second)}
    """
  job.parse(text).items[0].piece
}

fn Strip.taper_line(self, end: End?) -> Text {
  taper = end else return "taper none"
  "taper {taper.length} to {20 * taper.tip_width}/100x{@thickness * taper.tip_thickness}/100"
}

// A point of the inside face, the direction from there through the bar, and the part of the piece
// that leads up to it.
pub data Station { at: Point, outward: Point, part: Int }

// The face runs anticlockwise.
pub fn Station.ahead(self) -> Point { (-@outward.1, @outward.0) }

// Returns the width and the thickness as shares of the bar's, this far along the bar from a tip.
fn shares_at(end: End?, along: F64) -> (F64, F64) {
  taper = end else return (1.0, 1.0)
  left = max(1.0 - along / F64(taper.length), 0.0)
  (
    1.0 - left * F64(100 - taper.tip_width) / 100.0,
    1.0 - left * F64(100 - taper.tip_thickness) / 100.0,
  )
}

fn taper_length(end: End?) -> F64 { F64(end?.length else 0) }

// How far a station is from one tip, along the axis and by the depth of the slices. Then the length
// of bar that holds the metal in between, and the thickness there.
data Walked { length: F64, depth: F64, stock: F64, thickness: F64 }

// How far apart two cross sections are where the axis passes through them. A slice's metal depends
// on that alone, however much the axis slants across the bar in between.
fn depth_between(from: Point, to: Point, behind: Station, station: Station) -> F64 {
  ahead = toward(behind.ahead(), station.ahead(), 1.0)
  dot(toward(to, from, -1.0), ahead).abs() / distance(ahead, (0.0, 0.0))
}

// Walks the axis from the first station to the last, as if the other end had no taper.
fn Strip.walk(self, stations: [Station], end: End?) -> List<Walked> {
  full_offset = F64(@thickness * @neutral) / 100.0
  var axis = toward(stations[0].at, stations[0].outward, full_offset * shares_at(end, 0.0).1)
  var length = 0.0, depth = 0.0, stock = 0.0, walked = List<Walked>(), behind = stations[0]
  for station in stations {
    // The next point's place depends on how far along it is, so close in on both.
    var next = axis
    loop {
      offset = full_offset * shares_at(end, depth + depth_between(axis, next, behind, station)).1
      guess = replace(edit next, toward(station.at, station.outward, offset))
      if distance(guess, next) < 1e-9 { break }
    }

    slice = depth_between(axis, next, behind, station)
    (width_share, thickness_share) = shares_at(end, depth + slice / 2.0)
    stock += slice * width_share * thickness_share
    length += distance(axis, next)
    depth += slice
    axis = next
    behind = station
    walked.push(Walked {
      length,
      depth,
      stock,
      thickness: F64(@thickness) * shares_at(end, depth).1,
    })
  }

  walked
}

// A station, the bar's thickness there, and how much of the axis comes before it, from 0 to 1.
data Section { station: Station, thickness: F64, progress: F64 }

// `plain` is what the tapers leave of the piece. Beyond the section at `pivot`, the bar bends the
// other way.
pub type Measured { length: F64, plain: F64, stock: F64, sections: List<Section>, pivot: Int? }

// Walks from each tip to where the first taper ends. For an S, `reversal` is the first and the last
// station of the straight.
pub fn Strip.measured(self, stations: [Station], reversal: (Int, Int)? = none) -> Measured {
  forward = @walk(stations, @first)
  back = @walk(stations.reversed(), @second).reversed()
  middle = forward.find_where(at => at.depth >= taper_length(@first)) else stations.size - 1
  length = forward[middle].length + back[middle].length
  sections = List.filled_by(stations.size, index => Section {
    station: stations[index],
    thickness: min(forward[index].thickness, back[index].thickness),
    progress: forward[index].length / (forward[index].length + back[index].length),
  })

  // A taper leaves its own end's inside face flat, so an S turns over where its straight is
  // thickest.
  pivot = reversal.map(((start, end)) => middle.clamp(start, end))
  plain = forward[middle].depth + back[middle].depth - taper_length(@first) - taper_length(@second)
  Measured { length, plain, stock: forward[middle].stock + back[middle].stock, sections, pivot }
}

// Returns the parts that would meet if the bar were larger all over by `margin`, or smaller.
pub fn Measured.meetings(self, margin: F64) -> Set<(Int, Int)> { outline.crossings(@ribs(margin)) }

// Returns a rib for each station.
pub fn Measured.ribs(self, margin: F64) -> List<Rib> {
  var ribs = @sections.map(section => {
    station = section.station
    at = toward(station.at, station.ahead(), margin * (2.0 * section.progress - 1.0))

    // A thin tip keeps a third of its thickness.
    growth = max(margin, -section.thickness / 3.0)
    Rib {
      left: toward(at, station.outward, -growth),
      right: toward(at, station.outward, section.thickness + growth),
      part: station.part,
    }
  })

  if @pivot is some(pivot) { outline.turn_over(edit ribs, pivot) }
  ribs
}

// Lengths have to agree to 0.01 mm, and collisions to 0.05 mm, which is this much on each part.
pub const doubt = 0.025

fn in_mm(nanometres: Int) -> F64 { F64(nanometres) / 1e6 }

// Compares the lengths and the clearance of a piece that the program accepts. Otherwise it returns
// the refusal, which it has checked only if that's for the length of the tapers.
pub fn Measured.compare(self, piece: Piece) -> Refusal? {
  plan = piece.plan(:millimetre) catch refused {
    if refused is :tapers_too_long { expect @plain < 0.01 }
    return refused
  }

  expect @meetings(-doubt).is_empty()
  expect @plain > -0.01
  expect in_mm(plan.finished).is_near(@length, 0.01)
  stock = plan.blank.first_stock + plan.forging.plain + plan.blank.second_stock
  expect in_mm(stock).is_near(@stock, 0.01)
  expect @stock - 0.01 < in_mm(plan.blank.cut) < @stock + 0.51
  none
}
