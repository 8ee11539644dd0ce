const square = Bar { outline: :rectangular, width: 10, thickness: 10 }
const point = Taper { length: 90, tip_width: 0, tip_thickness: 0 }
const wedge = Taper { length: 40, tip_width: 10, tip_thickness: 0 }
const tapered = Forging { bar: square, plain: 150, first_taper: point, second_taper: wedge }

test "a plain bar needs its own length" {
  plain = Forging { bar: square, plain: 300, first_taper: none, second_taper: none }
  expect blank_for(plain, Waste {}, 5).cut == 300
}

test "tapered ends take less stock than their finished length" {
  expect blank_for(tapered, Waste {}, 1) == Blank { cut: 200, first_stock: 30, second_stock: 20 }
}

test "a share of waste is of the finished metal alone, and the sum is rounded up" {
  waste = Waste { share: 50_000, length: 101 }
  expect blank_for(tapered, waste, 1).cut == 311
  expect blank_for(tapered, waste, 5).cut == 315
}
