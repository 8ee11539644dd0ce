import ./job

const mm = 1_000_000

// The lines of the piece are parted by semicolons.
fn item_of(lines: Str) -> job.Item {
  job.parse("bar flat 20x6\n" + lines.replace(";", "\n")).items[0]
}

fn fitted(lines: Str) -> Scroll {
  :scroll(coil) = item_of(lines).plan(:millimetre).shape else panic("it's a scroll")
  coil
}

// Its outer face is half a circle, of radius 26 and a little.
const hook = "spiral log from 20 to 20.001 turns 0.5"

test "the straight is the last whole mark that fits" {
  expect fitted("scroll; {hook}; fit length 100").straight == 73_900_000
  expect fitted("c-scroll; {hook}; fit length 100").straight == 47_900_000

  // The opening needn't be a whole number of marks.
  expect fitted("scroll; {hook}; fit length 100.01").straight == 74 * mm
}

test "the straight is 0 if there's no room for one, and the scroll may still be too long" {
  expect fitted("scroll; {hook}; fit length 26.05").straight == 0
  expect fitted("scroll; {hook}; fit length 26") fails :too_long_for_opening(none)
}

test "a straight that lies under its spiral adds no length" {
  coil = "spiral log from 8 to 40 turns 1.5"
  size = item_of("scroll; {coil}").plan(:millimetre).overall else panic("it's a scroll")
  expect fitted("scroll; {coil}; fit length {size.length}/{mm}").straight > 10 * mm
}

test "tapers are judged with the fitted straight" {
  expect fitted("scroll; {hook}; taper 130 to 20x1; fit length 100") succeeds
  expect fitted("scroll; {hook}; taper 150 to 20x1; fit length 100") fails :tapers_too_long
}

test "a fitted scroll that can't be made has its usual reason" {
  expect fitted("c-scroll; spiral log from 8 to 40 turns 1.5; fit length 110") fails :spirals_meet
  expect fitted("scroll; spiral log from 40 to 8 turns 1; fit length 1") fails :spiral_does_not_open
  expect fitted("scroll; {hook}; taper 3 to 20x0; fit length 100") fails :taper_too_steep(_)
  expect fitted("scroll; {hook}; taper 9 to 20x7; fit length 100") fails :taper_does_not_thin(_)
}
