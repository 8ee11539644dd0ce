import ./helpers { mm }
import ./split

const square = Bar { outline: :rectangular, width: 10 * mm, thickness: 10 * mm }
const flat = Bar { outline: :rectangular, width: 20 * mm, thickness: 6 * mm }

// Reads the text as line 7 of a job.
fn given(text: Str) -> Line { split.into_lines("\n".repeat(6) + text)[0] }

test "bars are square, round or flat" {
  expect given("bar square 10").bar(:millimetre) == square
  expect given("bar round 10").bar(:millimetre) == Bar { ..square, outline: :round }
  expect given("bar flat 20x6").bar(:millimetre) == flat
  expect given(each("bar", "bar flat 20", "bar flat 20x0", "bar flat 2x3x4", "bar round 8 9"))
    .bar(:millimetre) fails Mistake { line_number: 7, .. }
}

test "waste is a length, a share or both" {
  expect given("waste 1/8").waste(:inch) == Waste { length: 3_175_000 }
  expect given("waste 2.5%").waste(:inch) == Waste { share: 25_000 }
  expect given("waste 5% + 3").waste(:millimetre) == Waste { share: 50_000, length: 3 * mm }
  expect given(each("waste", "waste -3", "waste 101%", "waste 5 + 3")).waste(:inch) fails Mistake {
    ..,
  }
}

test "a taper's tip has one size only if the bar does" {
  expect given("taper 60 to 2").taper(:millimetre, square)
    == Taper { length: 60 * mm, tip_width: 2 * mm, tip_thickness: 2 * mm }
  expect given("taper 60 to 20x0").taper(:millimetre, flat)
    == Taper { length: 60 * mm, tip_width: 20 * mm, tip_thickness: 0 }
  expect given("taper none").taper(:millimetre, flat) is none
  expect given(each("taper 60 to 2", "taper 0 to 2x2", "taper 60"))
    .taper(:millimetre, flat) fails Mistake { .. }
}

test "bundles are rectangular or round" {
  expect given("around 24x12").bundle(:millimetre) == :rectangle(24 * mm, 12 * mm, 0)
  expect given("around 24x12 corner 2").bundle(:millimetre) == :rectangle(24 * mm, 12 * mm, 2 * mm)
  expect given("around round 20").bundle(:millimetre) == :circle(20 * mm)
  expect given(each("around 24", "around round", "around round 20 corner 2"))
    .bundle(:millimetre) fails Mistake { .. }
}

test "units, counts and the neutral axis are checked as they're read" {
  expect given("units in").unit() == :inch
  expect given(each("units", "units cm", "units mm in")).unit() fails Mistake { .. }
  expect given("count 12").count() == 12
  expect given(each("count 0", "count 1.5", "count 1000001")).count() fails Mistake { .. }
  expect given("neutral 1/3").neutral() == 333_333
  expect given(each("neutral 0", "neutral 1", "neutral 40")).neutral() fails Mistake { .. }
}

test "a spiral has a kind, two radii and its turns" {
  expect given("spiral log from 8 to 45 turns 1-1/2").spiral(:millimetre) == Spiral {
    growth: :logarithmic,
    eye: 8 * mm,
    outer: 45 * mm,
    turns: 1_500_000,
    written_turns: "1-1/2",
  }

  wrong = each(
    "spiral log 8 45 1.5",
    "spiral golden from 8 to 45 turns 1",
    "spiral log from 0 to 45 turns 1",
    "spiral log from 8 to 45 turns 0",
    "spiral log from 8 to 45 turns 1000.5",
  )
  expect given(wrong).spiral(:millimetre) fails Mistake { .. }
}

test "a `fit` line gives one side" {
  expect given("fit length 300").fit(:millimetre) == Fit { side: :length, size: 300 * mm }
  expect given("fit height 90").fit(:millimetre) == Fit { side: :height, size: 90 * mm }
}
