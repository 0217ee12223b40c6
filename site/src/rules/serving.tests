import math

fn mug() -> Pot { Pot.usual(:mug) }

test "the usual mug serves less with room at the top" {
  expect (line_drop(mug(), 0), serves(mug(), 0)) == (0, 257)
  expect (line_drop(mug(), 10), serves(mug(), 10)) == (12, 223)
}

test "a line that shrinks to exactly the room isn't moved down a millimetre" {
  porcelain = Pot { ..mug(), shrinkage: 20 }
  expect (line_drop(porcelain, 8), serves(porcelain, 8), porcelain.capacity()) == (10, 172, 193)
}

test "a pot whose line is under its floor serves nothing" {
  dish = Pot { form: :bowl, height: 45, belly: 150, wall: 12, shrinkage: 20 }
  expect (line_depth(dish, 30), serves(dish, 30), dish.capacity()) == (0, 0, 151)
}

// A slow model in floats, which fires the pot, and then goes down from its rim a slice at a time.
fn modelled_serving(planned: Pot, room: Room) -> F64 {
  scale = 1.0 - F64(planned.shrinkage) / 100.0
  var passed = 0.0, cubic_mm = 0.0
  for tenths in reverse planned.inside() {
    radius = F64(tenths) / 10.0 * scale
    if passed > F64(room) - 0.001 { cubic_mm += math.pi * radius * radius * scale }
    passed += scale
  }

  cubic_mm / 1000.0
}

test "what a pot serves agrees with a slow model" (planned: Pot, room: Room) {
  expect F64(serves(planned, room)).is_near(modelled_serving(planned, room), 0.502)
}
