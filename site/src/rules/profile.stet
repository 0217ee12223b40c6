// A profile is a stack of discs, each a millimetre thick, listed from the bottom up. Its sums are
// in whole numbers, so they're exact, and can be proved.

pub const tenths_per_mm = 10

// A disc's radius, in tenths of a millimetre.
pub type Radius = Int where 0 <= it <= 1200

// The length that's left after firing, as a percentage. It's 100 for a pot that's still wet.
pub type Scale = Int where 1 <= it <= 100

// The profile of the hollow inside `outside`, whose floor and walls are `wall` millimetres thick.
pub fn hollow_of(outside: [Radius], wall: Size) -> List<Radius> {
  require wall <= outside.size
  claim result.size == outside.size - wall

  // No part of the wall is ever counted as room for water.
  claim every disc in 0..result.size {
    result[disc] <= max(0, outside[wall + disc] - wall * tenths_per_mm)
  }

  // Nor is any room for water counted as wall.
  claim every disc in 0..result.size { spec_meets_wall(outside, wall + disc, wall, result[disc]) }

  ball = List.filled_by(wall + 1, rise => reach(wall, rise))
  List.filled_by(outside.size - wall, disc => inside_radius(outside, wall + disc, wall, ball))
}

// Whether a disc at `level` reaches right up to the wall: it fits, and one that's a tenth of a
// millimetre wider wouldn't. Where the walls meet, nothing fits, and the radius is 0.
pub spec fn spec_meets_wall(outside: [Radius], level: Int, wall: Int, radius: Int) -> Bool {
  (radius == 0 or spec_fits(outside, level, wall, radius))
    and not spec_fits(outside, level, wall, radius + 1)
}

// Whether a disc's edge is inside the pot, and at least a wall's thickness from every point of the
// outside.
spec fn spec_fits(outside: [Radius], level: Int, wall: Int, radius: Int) -> Bool {
  every near in 0..outside.size {
    if -wall <= near - level <= wall { spec_clears(wall, near - level, outside[near] - radius) }
  }
}

// Whether a point that's `rise` millimetres up and `gap` tenths out is at least `wall` away, by
// Pythagoras. The sum is in twentieths, to allow half of a tenth for rounding.
spec fn spec_clears(wall: Int, rise: Int, gap: Int) -> Bool {
  (across, up) = (2 * gap + 1, 20 * rise)
  gap >= 0 and across * across + up * up > 400 * wall * wall
}

// A wall's thickness is measured square to its surface, so a sloping wall takes more of the radius
// than an upright one. This finds how far out a `ball` as big as the wall can roll at `level`.
fn inside_radius(outside: [Radius], level: Size, wall: Size, ball: [Int]) -> Radius {
  proved require ball.size == wall + 1
  proved require every rise in -wall..=wall { spec_is_reach(wall, rise, ball[rise.abs()]) }
  claim result <= max(0, outside[level] - wall * tenths_per_mm)
  claim spec_meets_wall(outside, level, wall, result)

  var radius = outside[level] - wall * tenths_per_mm
  for near in max(0, level - wall)..min(outside.size, level + wall + 1) {
    invariant every done in max(0, level - wall)..near {
      spec_clears(wall, done - level, outside[done] - radius)
    }

    invariant not spec_fits(outside, level, wall, radius + 1)

    radius = min(radius, outside[near] - ball[(near - level).abs()])
  }

  max(0, radius)
}

// How far out a ball whose radius is `wall` reaches at `rise` above its middle, to the nearest
// tenth of a millimetre.
fn reach(wall: Size, rise: Size) -> Int {
  claim spec_is_reach(wall, rise, result)

  twentieths = (400 * (wall * wall - rise * rise)).isqrt()
  (twentieths + 1) / 2
}

spec fn spec_is_reach(wall: Int, rise: Int, tenths: Int) -> Bool {
  spec_clears(wall, rise, tenths) and not spec_clears(wall, rise, tenths - 1)
}

// What the discs hold once they've shrunk to `scale`, to the nearest millilitre.
pub fn millilitres(discs: [Radius], scale: Scale) -> Int {
  claim result == spec_millilitres(discs, scale)

  var volume = 0
  for at, radius in discs {
    invariant volume == discs[..at].sum(done => done * done) * scale * scale * scale

    (across, back, up) = (radius * scale, radius * scale, scale)
    volume += across * back * up
  }

  (volume * pi_numerator + divisor / 2) / divisor
}

// 355/113 is pi to seven figures. The rest of the divisor undoes the tenths in two radii and the
// percent in three lengths, and turns cubic millimetres into millilitres.
const pi_numerator = 355
const divisor = 113 * 100 * 1_000_000 * 1000

// The rule as a potter is taught it: the wet volume, times the cube of what's left of each length.
pub spec fn spec_millilitres(discs: [Radius], scale: Int) -> Int {
  fired = discs.sum(radius => radius * radius) * scale * scale * scale
  (355 * fired + 5_650_000_000_000) / 11_300_000_000_000
}

// How many discs, from the bottom, come nearest to holding half of the whole.
pub fn half_full(discs: [Radius]) -> Size {
  claim result <= discs.size
  claim every other in 0..=discs.size {
    spec_imbalance(discs, result) <= spec_imbalance(discs, other)
  }

  var best: Size = 0
  for count in 0..=discs.size {
    if imbalance(discs, count) < imbalance(discs, best) { best = count }
  }

  best
}

spec fn spec_imbalance(discs: [Radius], count: Int) -> Int {
  below = discs[..count].sum(radius => radius * radius)
  above = discs[count..].sum(radius => radius * radius)
  max(below - above, above - below)
}

// How unequal the room below a line is to the room above it.
fn imbalance(discs: [Radius], count: Size) -> Int {
  (room(discs[..count]) - room(discs[count..])).abs()
}

fn room(discs: [Radius]) -> Int { discs.sum(radius => radius * radius) }

// How many millimetres deep the water stands when it takes up `share` of the room.
pub fn depth_at(discs: [Radius], share: F64) -> F64 {
  var left = F64(room(discs)) * share
  for depth, radius in discs {
    area = F64(radius * radius)
    if left < area { return F64(depth) + left / area }
    left -= area
  }

  F64(discs.size)
}

// The lower part of a profile holds no more than the whole.
pub proof fn part_holds_less(discs: [Radius], count: Size, scale: Scale) {
  require count <= discs.size
  claim 0 <= spec_millilitres(discs[..count], scale) <= spec_millilitres(discs, scale)
}
