// A wet pot, the four features that it varies in, and what it holds once it's fired.
import ./form { Form }
import ./profile { Radius, Scale }

// Lengths are of the wet pot, in millimetres. Shrinkage is the percentage that each length loses
// between the wheel and the end of the last firing.
pub type Height = Int where 40 <= it <= 340
pub type Belly = Int where 60 <= it <= 240
pub type Wall = Int where 3 <= it <= 12
pub type Shrinkage = Int where 5 <= it <= 20

// Two clays show whether a potter allows for shrinkage only if they're this many points apart.
// Dealing a pair in a chosen clay and clearing shrinkage have to agree on it, since such a pair may
// be the only second clay that the potter sees.
pub const least_clay_gap = 5

// The shrinkage of a clay that a potter can choose to drill with.
pub type OwnClay = Int where least_own_clay <= it <= most_own_clay

pub const least_own_clay = 5
pub const most_own_clay = 16

// The choice of "Any", which leaves each pot's clay to the drill.
pub const any_clay: OwnClay? = none

const usual_clay = 12

// The shrinkage of an ordinary pot, for a potter who has made this choice.
pub fn ordinary_clay(chosen_clay: OwnClay?) -> OwnClay {
  claim result == (chosen_clay else 12)

  chosen_clay else usual_clay
}

pub data Pot { form: Form, height: Height, belly: Belly, wall: Wall, shrinkage: Shrinkage }

pub table Feature | label: Str {
  height          | "Height"
  belly           | "Belly width"
  wall            | "Wall thickness"
  shrinkage       | "Shrinkage"
}

pub fn Pot.usual(form: Form) -> Pot {
  Pot { form, height: form.usual_height, belly: form.usual_belly, wall: 6, shrinkage: usual_clay }
}

pub fn Pot.size_of(self, feature: Feature) -> Int {
  match feature {
    :height => @height
    :belly => @belly
    :wall => @wall
    :shrinkage => @shrinkage
  }
}

// The least and the most of a feature that anyone would throw in this form.
pub fn limits(form: Form, feature: Feature) -> (Int, Int) {
  match feature {
    :height => (form.usual_height * 60 / 100, form.usual_height * 170 / 100)
    :belly => (form.usual_belly * 70 / 100, form.usual_belly * 150 / 100)
    :wall => (3, 12)
    :shrinkage => (5, 20)
  }
}

pub fn Pot.is_within_limits(self) -> Bool {
  (heights, bellies) = (limits(@form, :height), limits(@form, :belly))
  heights.0 <= @height <= heights.1 and bellies.0 <= @belly <= bellies.1
}

// The same pot with one feature changed, as far as the form's limits allow.
pub fn Pot.resized(self, feature: Feature, size: Int) -> Pot {
  claim result.form == @form
  claim every other in Feature.all { other == feature or result.size_of(other) == @size_of(other) }
  claim result.size_of(feature) == size.clamp(limits(@form, feature).0, limits(@form, feature).1)

  (least, most) = limits(@form, feature)
  allowed = size.clamp(least, most)
  match feature {
    :height => Pot { ..self, height: allowed }
    :belly => Pot { ..self, belly: allowed }
    :wall => Pot { ..self, wall: allowed }
    :shrinkage => Pot { ..self, shrinkage: allowed }
  }
}

pub fn Pot.outside(self) -> List<Radius> {
  claim result.size == @height

  @form.widths(@height, @belly).map(radius_of)
}

fn radius_of(width: F64) -> Radius {
  (width / 2.0 * profile.tenths_per_mm).round().to_int(0, 1200) else panic("wider than its belly")
}

// The wet pot's hollow, from its floor to its rim.
pub fn Pot.inside(self) -> List<Radius> {
  claim result.size == @height - @wall
  claim every disc in 0..result.size {
    result[disc] <= max(0, @outside()[@wall + disc] - @wall * profile.tenths_per_mm)
  }

  claim every disc in 0..result.size {
    profile.spec_meets_wall(@outside(), @wall + disc, @wall, result[disc])
  }

  profile.hollow_of(@outside(), @wall)
}

pub fn Pot.fired_scale(self) -> Scale { 100 - @shrinkage }

// What the fired pot holds when it's full to the brim, in millilitres.
pub fn Pot.capacity(self) -> Int {
  claim result == profile.spec_millilitres(@inside(), 100 - @shrinkage)

  // Nobody is told that a pot holds more after the kiln than it would have on the wheel.
  claim 0 <= result <= profile.spec_millilitres(@inside(), 100)

  profile.millilitres(@inside(), @fired_scale())
}

// What the pot would hold if it never shrank.
pub fn Pot.wet_capacity(self) -> Int {
  claim result == profile.spec_millilitres(@inside(), 100)

  profile.millilitres(@inside(), 100)
}

// The room that the wet pot takes up, clay and all, which is what an untrained eye sees.
pub fn Pot.bulk(self) -> Int { profile.millilitres(@outside(), 100) }

// The millilitres of wet clay in the pot, without any handle.
pub fn Pot.walls_and_floor(self) -> Int {
  claim result
    == profile.spec_millilitres(@outside(), 100) - profile.spec_millilitres(@inside(), 100)

  @bulk() - @wet_capacity()
}
