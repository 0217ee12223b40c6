// The forms that the drill throws, and the curve of each one's outside.

// A form's usual height and belly width are those of the wet pot, in millimetres.
pub table Form | label: Str    | usual_height: Int | usual_belly: Int {
  mug          | "mug"         | 95                | 88
  tumbler      | "tumbler"     | 125               | 86
  bowl         | "round bowl"  | 76                | 150
  flared_bowl  | "flared bowl" | 86                | 160
  jug          | "jug"         | 165               | 120
  jar          | "moon jar"    | 130               | 135
  bottle       | "bottle"      | 195               | 110
  vase         | "vase"        | 185               | 120
}

// A point on an outline: how far up it is as a percentage of the height, and how wide the pot is
// there as a percentage of its belly.
type Knot = (F64, F64)

fn Form.knots(self) -> List<Knot> {
  match self {
    :mug => [(0, 88), (8, 96), (35, 100), (80, 94), (100, 98)]
    :tumbler => [(0, 62), (50, 80), (100, 100)]
    :bowl => [(0, 42), (10, 58), (30, 77), (60, 92), (100, 100)]
    :flared_bowl => [(0, 28), (50, 61), (100, 100)]
    :jug => [(0, 66), (14, 88), (35, 100), (58, 86), (78, 65), (88, 63), (100, 74)]
    :jar => [(0, 48), (10, 70), (28, 92), (50, 100), (71, 92), (86, 70), (94, 56), (100, 58)]
    :bottle => [(0, 64), (10, 86), (28, 100), (45, 88), (58, 58), (71, 36), (88, 31), (100, 39)]
    :vase => [(0, 46), (28, 69), (52, 94), (66, 100), (79, 92), (90, 61), (95, 50), (100, 54)]
  }
}

// The outside width of each of `height` slices, from the foot up. A wider belly swells the pot most
// where it's already widest, and changes a neck or a foot much less, as it does on the wheel.
pub fn Form.widths(self, height: Size, belly: Int) -> List<F64> {
  claim result.size == height

  knots = @knots()
  swell = F64(belly) / F64(@usual_belly)
  List.filled_by(height, slice => {
    share = curve_at(knots, 100.0 * (F64(slice) + 0.5) / F64(height)) / 100.0
    F64(@usual_belly) * share * swell.pow(share)
  })
}

// A smooth curve through the knots, which never bulges past them.
fn curve_at(knots: [Knot], up: F64) -> F64 {
  above = knots.find_where(knot => knot.0 > up) else knots.size - 1
  (from, to) = (knots[above - 1], knots[above])
  span = to.0 - from.0
  along = (up - from.0) / span
  left = 1.0 - along
  leaving = from.1 * (1.0 + 2.0 * along) + slope_at(knots, above - 1) * span * along
  arriving = to.1 * (1.0 + 2.0 * left) - slope_at(knots, above) * span * left
  leaving * left * left + arriving * along * along
}

// The curve is upright at a belly or a waist, and elsewhere follows its two neighbours.
fn slope_at(knots: [Knot], index: Int) -> F64 {
  if index == 0 { return slope(knots[0], knots[1]) }
  below = slope(knots[index - 1], knots[index])
  if index == knots.size - 1 { return below }
  above = slope(knots[index], knots[index + 1])
  if below * above <= 0.0 { 0.0 } else { 2.0 * below * above / (below + above) }
}

fn slope(from: Knot, to: Knot) -> F64 { (to.1 - from.1) / (to.0 - from.0) }

test "a pot's widest part is its belly" (form: Form) {
  for belly in [60, form.usual_belly, 240] {
    widest = form.widths(200, belly).max() else 0.0
    expect F64(belly) * 0.99 <= widest <= F64(belly) + 0.001
  }
}

test "a wider belly leaves a bottle's neck nearly as it was" {
  neck = Form.bottle.widths(100, 110)[88]
  expect neck.is_near(34.1, 0.1)
  expect Form.bottle.widths(100, 165)[88] < neck * 1.15
}

test "a usual pot's curve goes through its knots, and stays between each and the next" {
  for form in Form.all {
    knots = form.knots()
    percents = form.widths(1000, form.usual_belly).map(it => it * 100.0 / F64(form.usual_belly))
    for at in 1..knots.size {
      (from, to) = (knots[at - 1], knots[at])
      part = percents[from.0.to_int_clamped() * 10..to.0.to_int_clamped() * 10].list()
      expect part[0].is_near(from.1, 0.2) and part[part.size - 1].is_near(to.1, 0.2)
      expect part == if from.1 < to.1 { part.sorted() } else { part.sorted().reversed() }
    }
  }
}
