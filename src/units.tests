test "decimals, fractions and mixed numbers are read exactly" {
  expect Unit.millimetre.parse("12") == 12_000_000
  expect Unit.millimetre.parse("0.05") == 50_000
  expect Unit.millimetre.parse(".5") == 500_000
  expect Unit.inch.parse("3/8") == 9_525_000
  expect Unit.inch.parse("0.375") == 9_525_000
  expect Unit.inch.parse("1-1/2") == 38_100_000
  expect Unit.millimetre.parse("1000000") == max_length
}

test "anything else isn't a length" {
  word = each(
    "",
    ".",
    "5.",
    "-3",
    "+3",
    "-1/2",
    "1/0",
    "1/",
    "1/2/3",
    "1.5/2",
    "1-2",
    "1,5",
    "1e3",
    "nan",
    "5mm",
    "1.-5",
    "1000000.001",
    "99999999999999999999",
    "9223372036854775807",
  )
  expect Unit.millimetre.parse(word) is none
}

test "lengths are written as a smith would write them" {
  expect Unit.millimetre.show(0) == "0"
  expect Unit.millimetre.show(412_500_000) == "412.5"
  expect Unit.inch.show(9_525_000) == "3/8"
  expect Unit.inch.show(51_593_750) == "2-1/32"
  expect Unit.inch.show(2_540_000) == "0.1"
  expect Unit.millimetre.show_rounded(1_249_999) == "1.2"
  expect Unit.millimetre.show_rounded(1_950_000) == "2"
  expect Unit.inch.show_rounded(25_000_000) == "31/32"
}

test "a size is rounded up to a mark, unless it's on one" {
  expect Unit.millimetre.show_rounded_up(89_800_001) == "89.9"
  expect Unit.millimetre.show_rounded_up(90_000_000) == "90"
  expect Unit.inch.show_rounded_up(25_400_001) == "1-1/32"
}

test "a length that was given in the other unit goes to the nearest mark, and halves go up" {
  expect Units { job: :inch, shown: :millimetre }.show_given(19_050_000) == "19.1"
  expect Units { job: :inch, shown: :millimetre }.show_given(6_350_000) == "6.4"
  expect Units { job: :inch, shown: :millimetre }.show_given(19_049_999) == "19"
  expect Units { job: :millimetre, shown: :inch }.show_given(396_875) == "1/32"
  expect Units { job: :millimetre, shown: :inch }.show_given(396_874) == "0"
}

test "a length that was given in the same unit isn't rounded" {
  expect Units { job: :millimetre, shown: :millimetre }.show_given(19_050_000) == "19.05"
  expect Units { job: :inch, shown: :inch }.show_given(396_875) == "1/64"
}

test "a fine length is a decimal with no trailing zeros, and halves go up" {
  expect Unit.inch.show_finely(12_700_000) == "0.5"
  expect Unit.inch.show_finely(28_575_000) == "1.125"
  expect Unit.inch.show_finely(253_990_000) == "10"
  expect Unit.inch.show_finely(12_700) == "0.001"
  expect Unit.inch.show_finely(12_699) == "0"
  expect Unit.inch.show_finely(max_length) == "39370.079"
  expect Unit.millimetre.show_finely(3_175_000) == "3.18"
  expect Unit.millimetre.show_finely(9_525_000) == "9.53"
  expect Unit.millimetre.show_finely(19_050_000) == "19.05"
  expect Unit.millimetre.show_finely(1_270_000_000) == "1270"
}

test "a length reads back as it was written" (unit: Unit, length: Length) {
  expect unit.parse(unit.show(length)) == length
}
