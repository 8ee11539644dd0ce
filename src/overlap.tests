import ./axis { Arc }

// The bar in these tests is 10 thick.
fn stretch(length: F64, turn: F64) -> Stretch {
  Stretch { arc: Arc { length, turn }, start_thickness: 10.0, end_thickness: 10.0 }
}

fn straight(length: F64) -> List<Stretch> { [stretch(length, 0.0)] }

// Bends a degree at a time, to the right if `degrees` is negative.
fn bend(radius: F64, degrees: Int) -> List<Stretch> {
  List.filled(degrees.abs(), stretch(radius * pi / 180.0, F64(degrees.sign()) * pi / 180.0))
}

test "a ring overlaps once it's more than closed" {
  hand = each(1, -1)
  expect find(bend(30.0, hand * 359)) is none
  expect find(bend(30.0, hand * 361)) is not none
}

test "a hook overlaps once its end reaches its shank" {
  // After three quarters of a turn, the end points at the shank from one radius away.
  hook = straight(100.0) + bend(20.0, 270)
  expect find(hook + straight(19.9)) is none
  expect find(hook + straight(20.1)) == Overlap { first: 0, second: 271 }
  expect find(hook + straight(500.0)) == Overlap { first: 0, second: 271 }
}

test "a coil needs room for its thickness" {
  // Half turns of radius 20 and then r bring the inside face round 2 * (r - 20) outside its start.
  expect find(bend(20.0, 180) + bend(25.1, 180) + bend(30.2, 90)) is none
  expect find(bend(20.0, 180) + bend(24.9, 180) + bend(29.8, 90)) is not none
}

test "when the bend reverses, the inside face changes sides" {
  expect find(straight(50.0) + bend(0.1, 180) + straight(50.0) + bend(0.1, -180) + straight(50.0))
    is none

  slices = draw(bend(20.0, 180) + bend(20.0, -180))
  end = slices[slices.size - 1].corners[1]
  expect end.x.is_near(0.0, 1e-9) and end.y.is_near(90.0, 1e-9)
}
