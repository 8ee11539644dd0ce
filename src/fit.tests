import ./helpers { job_lines, mm }
import ./item { Item }
import ./job

const metric = Units { job: :millimetre, shown: :millimetre }

fn item_of(lines: Str) -> Item { job.parse(job_lines("bar flat 20x6;{lines}")).items[0] }

fn fitted(lines: Str) -> Scroll {
  :scroll(coil) = item_of(lines).plan(metric).shape else panic("it's a scroll")
  coil
}

// Its outer face is half a circle, of radius 26 and a little.
const hook = "spiral log from 20 to 20.001 turns 0.5"

test "the straight is the last whole mark that fits" {
  expect fitted("scroll; {hook}; fit length 100").straight == 73_900_000
  expect fitted("c-scroll; {hook}; fit length 100").straight == 47_900_000

  // The opening needn't be a whole number of marks.
  expect fitted("scroll; {hook}; fit length 100.01").straight == 74 * mm
}

test "the straight is 0 if there's no room for one, and the scroll may still be too long" {
  expect fitted("scroll; {hook}; fit length 26.05").straight == 0
  expect fitted("scroll; {hook}; fit length 26") fails :too_long_for_opening(none)
}

test "a straight that lies under its spiral adds no length" {
  coil = "spiral log from 8 to 40 turns 1.5"
  size = item_of("scroll; {coil}").plan(metric).overall else panic("it's a scroll")
  expect fitted("scroll; {coil}; fit length {size.length}/{mm}").straight > 10 * mm
}

test "tapers are judged with the fitted straight" {
  expect fitted("scroll; {hook}; taper 130 to 20x1; fit length 100") succeeds
  expect fitted("scroll; {hook}; taper 150 to 20x1; fit length 100") fails :tapers_too_long
}

test "a fitted scroll that can't be made has its usual reason" {
  expect fitted("c-scroll; spiral log from 8 to 40 turns 1.5; fit length 110") fails :spirals_meet
  expect fitted("scroll; spiral log from 40 to 8 turns 1; fit length 1") fails :spiral_does_not_open
  expect fitted("scroll; {hook}; taper 3 to 20x0; fit length 100") fails :taper_too_steep(_)
  expect fitted("scroll; {hook}; taper 9 to 20x7; fit length 100") fails :taper_does_not_thin(_)
}

// Returns each radius, in marks.
fn radii(coil: Scroll) -> List<Int> {
  far = coil.far_spiral() else panic("it's a double scroll")
  [coil.spiral.eye, coil.spiral.outer, far.eye, far.outer].map(radius => radius / 100_000)
}

test "radii keep their proportions to the nearest mark, where halves go up, and none is 0" {
  :scroll(pattern) = item_of(
    "s-scroll; spiral log from 5 to 20 turns 1; spiral log from 0.01 to 33 turns 1"
  ).piece.shape else panic("it's a scroll")
  expect radii(scaled(pattern, 9, 100_000)) == [2, 9, 1, 15]
  expect radii(scaled(pattern, 10, 100_000)) == [3, 10, 1, 17]
  expect radii(scaled(pattern, 5000, 100_000)) == [1250, 5000, 3, 8250]
}

test "the radius is the last whole mark that fits, whatever size the pattern is drawn at" {
  // A half circle is twice as high as its outer face's radius, and this one is a little less.
  pattern = each("from 99 to 100", "from 0.099 to 0.1", "from 990000 to 1000000")
  coil = fitted("scroll; spiral archimedean {pattern} turns 0.5; straight 7.77; fit height 111.6")
  spiral = Spiral {
    growth: :archimedean,
    eye: 49_500_000,
    outer: 50 * mm,
    turns: 500_000,
    written_turns: "0.5",
  }

  expect coil == Scroll { spiral, straight: 7_770_000 }
}

test "a pattern has to open, and so does the fitted spiral" {
  closed = "spiral log from 8 to 40 turns 1; spiral log from 9 to {each(9, 8)} turns 1"
  expect fitted("s-scroll; {closed}; fit height {each(1, 100)}") fails :spiral_does_not_open
  expect fitted("scroll; {hook}; fit height 52") fails :spiral_does_not_open
}

test "spirals that fill the height aren't shrunk to fit the length" {
  coil = "scroll; spiral log from 8 to 40 turns 1.5; fit length 80"
  expect fitted("{coil}; fit height 80") succeeds
  expect fitted("{coil}; fit height 120") fails :too_long_for_opening(none)
}

test "larger spirals that leave no straight for the taper don't hide the ones that fit" {
  // With a little more height, the spiral alone is too long, and is shorter than the taper.
  coil = "scroll; spiral log from 20 to 40 turns 1; taper 236 to 20x1; fit length 72"
  expect fitted("{coil}; fit height 86").straight > 20 * mm
  expect fitted("{coil}; fit height 92") fails :too_long_for_opening(some(:tapers_too_long))
}

test "no radius is made larger than a kilometre" {
  expect fitted(
    "scroll; spiral log from 8 to 9 turns 0.001; fit height 9000"
  ) fails :opening_too_large
  lopsided = "spiral log from 0.00001 to 0.0001 turns 1; spiral log from 1 to 1000000 turns 1"
  expect fitted("c-scroll; {lopsided}; fit height 100") fails :opening_too_large
}
