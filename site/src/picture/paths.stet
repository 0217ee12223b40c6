// The SVG paths of a pot that's been cut in half with a wire, and is seen from a little above.
// Units are millimetres, from the middle of the pot's foot, and up is negative.
import ../rules/pot { Pot }
import ../rules/profile { Radius }

// How deep a level circle looks, as a share of its width.
pub const tilt = 0.17

pub fn mm(radius: Radius) -> F64 { F64(radius) / profile.tenths_per_mm }

data Point { x: F64, y: F64 }

// The right-hand edge of some discs, from the bottom up, when the lowest is `base` above the foot.
fn edge(discs: [Radius], base: Int) -> List<Point> {
  var points = [Point { x: mm(discs[0]), y: F64(-base) }].list()
  for level, radius in discs {
    points.push(Point { x: mm(radius), y: F64(-base - level) - 0.5 })
  }

  points.push(Point { x: mm(discs[discs.size - 1]), y: F64(-base - discs.size) })
  points
}

// Goes down the left side of an edge, and up the right.
fn both_sides(right: [Point]) -> List<Point> {
  right.reversed().map(point => Point { ..point, x: -point.x }) + right
}

fn through(points: [Point]) -> Text {
  "M" + points.map(point => "{point.x.to_fixed(1)} {point.y.to_fixed(1)}").join("L")
}

// The far half of a level circle, from right to left.
pub fn far_arc(radius: F64, height: F64) -> Text {
  (across, y) = (radius.to_fixed(1), (-height).to_fixed(1))
  "M{across} {y}A{across} {(radius * tilt).to_fixed(1)} 0 0 0 {(-radius).to_fixed(1)} {y}"
}

pub fn outline(shown: Pot) -> Text { through(both_sides(edge(shown.outside(), 0))) + "Z" }

// The clay that the wire went through.
pub fn cut_face(shown: Pot) -> Text {
  outside = both_sides(edge(shown.outside(), 0))
  inside = both_sides(edge(shown.inside(), shown.wall))
  through(outside + inside.reversed()) + "Z"
}

// All that can be seen of the inside: the cut opening, and the far wall up to the rim.
pub fn hollow(shown: Pot) -> Text {
  inside = shown.inside()
  mouth = mm(inside[inside.size - 1])
  through(both_sides(edge(inside, shown.wall)))
    + "A{mouth} {(mouth * tilt).to_fixed(1)} 0 0 0 {-mouth} {-shown.height}Z"
}

// The far half of the outside, which shows above a shoulder.
pub fn back(shown: Pot) -> Text {
  var path = ""
  for level, radius in shown.outside() {
    path.add(far_arc(mm(radius), F64(level)) + "v1H{mm(radius)}Z")
  }

  path
}

pub fn rim(shown: Pot) -> Text {
  far_arc(mm(shown.outside()[shown.height - 1]), F64(shown.height)) + "Z"
}

pub fn floor(shown: Pot) -> Text { far_arc(mm(shown.inside()[0]), F64(shown.wall)) + "Z" }

// The ridges that fingers leave. They're spaced by the pot's height, so they can't serve as a
// ruler.
pub fn throwing_rings(shown: Pot) -> Text {
  inside = shown.inside()
  var path = ""
  for ring in 1..13 {
    level = inside.size * ring / 13
    path.add(far_arc(mm(inside[level]), F64(shown.wall + level)))
  }

  path
}

// How high the pot stands in the picture, where the far side of its rim rises above the cut.
pub fn silhouette_height(shown: Pot) -> F64 { F64(shown.height) + F64(shown.belly) / 2.0 * tilt }

// How far a handle stands out from the pot's belly.
pub fn handle_reach(shown: Pot) -> F64 {
  if shown.form is :mug | :jug { 38.0 } else { 0.0 }
}

// The line down the middle of the handle, on a form that has one.
pub fn handle(shown: Pot) -> Text? {
  (high, low) = match shown.form {
    :mug => (shown.height * 82 / 100, shown.height * 24 / 100)
    :jug => (shown.height * 86 / 100, shown.height * 40 / 100)
    else => return none
  }

  outside = shown.outside()
  far = F64(shown.belly) / 2.0 + handle_reach(shown) + if shown.form == :mug { 2.0 } else { -8.0 }
  "M{mm(outside[high]) - 2.0} {-high}C{far} {-high - 16} {far + 2.0} {-low - 14} {mm(outside[low]) - 2.0} {-low}"
}

// The inside's radius at a depth of water.
pub fn radius_at(inside: [Radius], depth: F64) -> F64 {
  mm(inside[depth.to_int_clamped(0, inside.size - 1)])
}

test "any pot can be drawn" (shown: Pot) {
  parts = [
    cut_face(shown),
    hollow(shown),
    back(shown),
    rim(shown),
    floor(shown),
    throwing_rings(shown),
  ]
  for part in parts { expect part.starts_with("M") and not part.contains("NaN") }
}
