const square = Bar { outline: :rectangular, width: 12, thickness: 12 }

fn stock_for_tip(tip_width: Length, tip_thickness: Length) -> Length? {
  square.stock_for(Taper { length: 600, tip_width, tip_thickness })
}

test stock_for_tip {
  0, 0   => 200   // A point is a third of a prism.
  12, 0  => 300   // A wedge is half of one.
  6, 6   => 350   // This frustum is (1 + 1/2 + 1/4) / 3 of one.
  24, 3  => 525   // A fishtail spreads as it thins.
  12, 12 => none  // This is just the bar.
  48, 6  => none  // This holds more metal than the bar.
  1, 13  => none  // This is thicker than the bar.
}

test "the largest taper doesn't overflow" {
  most = units.max_length
  bar = Bar { outline: :round, width: most, thickness: most }
  expect bar.stock_for(Taper { length: most, tip_width: most, tip_thickness: 0 }) == most / 2
}
