import math

// A slow model in floats, which shares only the outside with the code. It fires the pot
// first, and then counts the rings of space that are a wall's thickness away from the outside.
fn modelled_capacity(pot: Pot) -> F64 {
  scale = 1.0 - F64(pot.shrinkage) / 100.0
  radii = pot.outside().map(tenths => F64(tenths) / 10.0 * scale)
  wall = F64(pot.wall) * scale
  step = 0.01
  var cubic_mm = 0.0
  for level in pot.wall..pot.height {
    var radius = max(0.0, radii[level] - wall)
    for near, edge in radii {
      rise = F64(near - level) * scale
      while radius > 0.0
          and rise.abs() <= wall
          and (radius > edge or (edge - radius).hypot(rise) < wall) {
        radius -= step
      }
    }

    cubic_mm += math.pi * radius * radius * scale
  }

  cubic_mm / 1000.0
}

fn agrees_with_model(pot: Pot) -> Bool {
  expected = modelled_capacity(pot)
  F64(pot.capacity()).is_near(expected, 0.6 + expected * 0.005)
}

test "capacity agrees with a slow model" (pot: Pot) { expect agrees_with_model(pot) }

test "it agrees on a narrow pot whose slices mostly round the same way" {
  expect agrees_with_model(Pot { form: :tumbler, height: 120, belly: 71, wall: 10, shrinkage: 15 })
}

test "the outside is the form's curve, to the nearest tenth of a millimetre" (pot: Pot) {
  outside = pot.outside()
  for level, width in pot.form.widths(pot.height, pot.belly) {
    expect (F64(outside[level]) / 10.0).is_near(width / 2.0, 0.050001)
  }
}

test "a tumbler holds about what a cut-off cone of its size does" {
  // Inside, it's 119 mm deep, and its radius runs from 21.4 mm to 36.9 mm. That cone holds 325 ml,
  // and the tumbler's slightly hollow sides take a little from it.
  tumbler = Pot.usual(:tumbler)
  expect 315 <= tumbler.wet_capacity() <= 325
  expect F64(tumbler.capacity()).is_near(F64(tumbler.wet_capacity()) * 0.6815, 1.0)
}

test "more height or belly holds more, and more wall or shrinkage holds less" (
  form: Form,
  feature: Feature,
) {
  (least, most) = limits(form, feature)
  sizes = List.filled_by(most - least + 1, step => least + step)
  var capacities = sizes.map(size => Pot.usual(form).resized(feature, size).capacity())
  if feature is :wall | :shrinkage { capacities.reverse() }
  expect capacities == capacities.sorted()
  expect capacities[0] < capacities[capacities.size - 1]
}

test "a pot is resized only as far as its form's limits" {
  mug = Pot.usual(:mug)
  expect mug.resized(:height, 120) == Pot { ..mug, height: 120 }
  expect mug.resized(:height, 9000).height == 161
  expect mug.resized(:wall, -1).wall == 3
}

// The inside is proved from the outside, whose curve is in floats and can only be tested. A wider
// belly is wider all the way up, so the two ends of its range stand for the rest.
test "no pot that can be thrown has walls that meet, or an outside that's wider than its belly" {
  for shape in Form.all {
    (shortest, tallest) = limits(shape, :height)
    (narrowest, widest) = limits(shape, :belly)
    for height in shortest..=tallest {
      slim = Pot { form: shape, height, belly: narrowest, wall: 12, shrinkage: 20 }
      expect slim.inside().all(radius => radius >= 30) and slim.capacity() >= 20
      expect Pot { ..slim, belly: widest }.outside().all(radius => radius <= widest * 5)
    }
  }
}

test "a wider belly is no narrower anywhere" (pot: Pot, belly: Belly) {
  slim = Pot { ..pot, belly: min(belly, pot.belly) }.outside()
  wide = Pot { ..pot, belly: max(belly, pot.belly) }.outside()
  for level, radius in slim { expect radius <= wide[level] }
}

// A saved answer is marked afresh each time that it's shown, so a change to a form's curve would
// change the marks in every notebook. These figures were recorded from the program.
test "each form's usual pot holds what was recorded" {
  expect Form.all.map(shape => Pot.usual(shape).capacity())
    == [257, 218, 509, 380, 658, 698, 451, 644]
}
