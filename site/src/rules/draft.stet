// The pot that's being planned, and the order that it's for.
import ./form { Form }
import ./plans { Name, Plan }
import ./pot { Belly, Feature, Height, Pot }
import ./serving { Room, serves }
import ./sizing { Sizing, Way }
import ./unit { Unit }
import ./volume { Millilitres }

pub type Draft {
  pub readonly pot: Pot,
  // The height and belly from before a row of sizings by both, so that their rounding can't add up.
  proportion: (Height, Belly),
  pub room: Room,
  pub readonly unit: Unit,
  // The amount wanted, as it stands in its field.
  pub typed: Text,
}
  claim @pot.is_within_limits()
  claim Pot { ..@pot, height: @proportion.0, belly: @proportion.1 }.is_within_limits()

pub fn Draft.new() -> Draft {
  mug = Pot.usual(:mug)
  Draft { pot: mug, proportion: (mug.height, mug.belly), room: 0, unit: :ml, typed: "" }
}

pub fn Draft.of(plan: Plan) -> Draft {
  claim result.pot == plan.pot and result.room == plan.room and result.unit == plan.unit

  Draft {
    pot: plan.pot,
    proportion: (plan.pot.height, plan.pot.belly),
    room: plan.room,
    unit: plan.unit,
    typed: plan.wanted.map(amount => plan.unit.write(amount)) else "",
  }
}

pub fn Draft.named(self, name: Name) -> Plan {
  Plan { name, pot: @pot, room: @room, unit: @unit, wanted: @wanted() }
}

pub fn Draft.wanted(self) -> Millilitres? { @unit.read(@typed) }

// Whether something has been typed that isn't an amount.
pub fn Draft.has_invalid_amount(self) -> Bool { @wanted() is none and not @typed.is_blank() }

// A new form starts at its usual size, but keeps the potter's clay, their wall and their order.
pub fn Draft.choose_form(edit self, shape: Form) {
  claim @room == old @room and @unit == old @unit and @typed == old @typed

  @pot = Pot { ..Pot.usual(shape), wall: @pot.wall, shrinkage: @pot.shrinkage }
  @proportion = (@pot.height, @pot.belly)
}

pub fn Draft.choose_unit(edit self, chosen: Unit) {
  if chosen != @unit { @typed = "" }
  @unit = chosen
}

pub fn Draft.slide(edit self, feature: Feature, size: Int) {
  @pot = @pot.resized(feature, size)
  if feature is :height | :belly { @proportion = (@pot.height, @pot.belly) }
}

// Sizes the pot to the amount wanted. It's none if no amount has been typed.
pub fn Draft.size(edit self, way: Way) -> Sizing? {
  claim (result is none) == (old @wanted() is none)
  claim if old @wanted() is some(wanted) {
    result == sizing.size(old @start_for(way), way, @room, wanted)
  }

  // The pot serves the order, or else nothing has changed.
  claim if result?.pot() is some(sized) { @pot == sized } else { identical(self, old self) }
  claim if result?.pot() is not none and @wanted() is some(wanted) { serves(@pot, @room) >= wanted }
  claim @room == old @room and @unit == old @unit and @typed == old @typed
  claim if way == :both { @proportion == old @proportion }

  found = sizing.size(@start_for(way), way, @room, try @wanted())
  if found.pot() is some(sized) {
    @pot = sized
    if way != :both { @proportion = (sized.height, sized.belly) }
  }

  found
}

fn Draft.start_for(self, way: Way) -> Pot {
  if way == :both { Pot { ..@pot, height: @proportion.0, belly: @proportion.1 } } else { @pot }
}
