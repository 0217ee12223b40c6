// What a potter measures at the wheel, to throw a planned pot. It's all of the wet pot.
import ./pot { Pot }
import ./profile

// From the floor to the rim, in millimetres.
pub fn inside_depth(planned: Pot) -> Int {
  claim if planned.inside() returns inside { result == inside.size }

  planned.height - planned.wall
}

// Across the inside of the rim, to the nearest millimetre.
pub fn inside_rim(planned: Pot) -> Int {
  spec tenths = 2 * planned.inside()[planned.height - planned.wall - 1]
  claim -5 <= 10 * result - tenths <= 5

  inside = planned.inside()
  (2 * inside[inside.size - 1] + profile.tenths_per_mm / 2) / profile.tenths_per_mm
}

// The clay to weigh out, at 1.9 g for each millilitre of the walls and floor, rounded up to 10 g.
pub fn clay_grams(planned: Pot) -> Int {
  claim result % 10 == 0 and 10 * (result - 10) < 19 * planned.walls_and_floor() <= 10 * result

  (19 * planned.walls_and_floor()).ceil_div(100) * 10
}

test "a mug's measures are of its inside, and its clay is rounded up" {
  mug = Pot { ..Pot.usual(:mug), height: 109, belly: 101 }
  expect (inside_depth(mug), inside_rim(mug)) == (103, 87)

  // 218 ml of clay weigh 414.2 g.
  expect (mug.walls_and_floor(), clay_grams(mug)) == (218, 420)
}
