// A cone that stands on its point, 100 mm tall and 100 mm in radius at the top.
fn cone() -> List<Radius> { List.filled_by(100, disc => disc * 10 + 5) }

fn cylinder(height: Size, radius: Radius) -> List<Radius> { List.filled(height, radius) }

test "a cylinder and a cone hold what the school formulas say" {
  expect millilitres(cylinder(100, 400), 100) == 503
  expect millilitres(cone(), 100) == 1047
  expect millilitres([], 100) == 0
}

test "12% shrinkage takes nearly a third of the room" {
  // 502.65 × 0.88³ is 342.5. Shrinking only two of the dimensions would leave 389.
  expect millilitres(cylinder(100, 400), 88) == 343
  expect millilitres(cylinder(100, 400), 50) == 63
}

test "an upright wall takes its thickness from the radius and from the floor" {
  expect hollow_of(cylinder(100, 450), 5) == cylinder(95, 400)
}

test "a wall that leans at 45 degrees takes √2 times its thickness from the radius" {
  inside = hollow_of(cone(), 10)
  expect inside[40] == 505 - 141
  expect inside[0] == 0
}

test "a cylinder is half full half way up, and a cone four fifths of the way" {
  expect half_full(cylinder(100, 400)) == 50
  expect half_full(cone()) == 79
  expect half_full([]) == 0
}

test "water stands at the depth that holds it" {
  expect depth_at(cylinder(100, 400), 0.255).is_near(25.5, 0.001)
  expect depth_at(cone(), 0.125).is_near(50.0, 0.01)
  expect depth_at(cone(), 0.0) == 0.0
  expect depth_at(cone(), 1.5) == 100.0
}
