import ./form { Form }

fn mug(height: pot.Height, belly: pot.Belly) -> Pot { Pot { ..Pot.usual(:mug), height, belly } }

test "the usual mug is sized to 350 ml in each way" {
  expect size(mug(95, 88), :height, 10, 350) == :fitted(mug(140, 88))
  expect (serves(mug(140, 88), 10), serves(mug(139, 88), 10)) == (352, 349)
  expect size(mug(95, 88), :belly, 10, 350) == :fitted(mug(95, 108))
  expect size(mug(95, 88), :both, 10, 350) == :fitted(mug(109, 101))
}

test "a pot that serves just enough is large enough" {
  expect size(mug(95, 88), :height, 0, 257) == :fitted(mug(95, 88))
  expect size(mug(95, 88), :height, 0, 258) == :fitted(mug(96, 88))
  expect size(mug(95, 88), :height, 10, 413) == :fitted(mug(161, 88))
}

test "heights whose belly would break its limits are skipped, at either end" {
  expect size(mug(95, 88), :height, 10, 500) == :out_of_reach(413)
  expect size(mug(95, 88), :both, 10, 2000) == :out_of_reach(879)
  expect size(mug(95, 88), :both, 10, 879) == :fitted(mug(143, 132))
  expect size(mug(95, 88), :both, 10, 30) == :smallest(mug(66, 61))
  expect size(mug(95, 88), :both, 10, 59) == :fitted(mug(66, 61))
}

test "half a millimetre of belly goes up" {
  expect at_size(mug(100, 90), :both, 105) == mug(105, 95)
}

// A slow model, which lists every size in floats, and then picks from the list.
fn modelled_sizes(start: Pot, way: Way) -> List<Pot> {
  var sizes = List<Pot>()
  for height in 40..=340 {
    for belly in 60..=240 {
      in_proportion = (F64(height * start.belly) / F64(start.height)).round()
      is_wanted = match way {
        :height => belly == start.belly
        :belly => height == start.height
        :both => F64(belly) == in_proportion
      }

      other = Pot { ..start, height, belly }
      if is_wanted and other.is_within_limits() { sizes.push(other) }
    }
  }

  sizes
}

fn modelled_sizing(start: Pot, way: Way, room: Room, wanted: Int) -> Sizing {
  sizes = modelled_sizes(start, way)
  amounts = sizes.map(it => serves(it, room))
  if amounts[0] > wanted { return :smallest(sizes[0]) }
  enough = amounts.find_where(it => it >= wanted) else return :out_of_reach(amounts.max() else 0)
  :fitted(sizes[enough])
}

test "sizing agrees with a slow model" (drawn: Pot, way: Way, room: Room, percent: u8) {
  set_time_limit(2m)
  start = drawn.resized(:height, drawn.height).resized(:belly, drawn.belly)
  wanted = 1 + serves(start, room) * Int(percent) / 100
  expect size(start, way, room, wanted) == modelled_sizing(start, way, room, wanted)
}

test "each form's most extreme pots can be sized in every way, to the least and the most" {
  set_time_limit(2m)
  for form in Form.all {
    (heights, bellies) = (pot.limits(form, :height), pot.limits(form, :belly))
    for (height, belly) in [(heights.0, bellies.1), (heights.1, bellies.0)] {
      start = Pot { form, height, belly, wall: 12, shrinkage: 20 }
      for way in Way.all {
        for wanted in [1, 20_000] {
          expect size(start, way, 30, wanted) == modelled_sizing(start, way, 30, wanted)
        }
      }
    }
  }
}
