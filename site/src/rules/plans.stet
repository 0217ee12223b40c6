// The plans that a potter has kept, each under its own name.
import json { Json }
import unicode
import ./pot { Pot }
import ./serving { Room }
import ./unit { Unit }
import ./volume { Millilitres }

pub const most_plans = 30
pub const longest_name = 40

pub type Name = Text where 1 <= it.char_count() <= longest_name

pub fn read_name(typed: Str) -> Name? {
  spec trimmed = unicode.trim(typed)
  claim (result is none) == not (1 <= trimmed.char_count() <= 40)
  claim if result is some(name) { name == trimmed }

  Name.of(unicode.trim(typed))
}

pub data Plan { name: Name, pot: Pot, room: Room, unit: Unit, wanted: Millilitres? }
  where pot.is_within_limits()

// Names are the same if they differ only in the case of A to Z.
pub fn Plan.is_called(self, name: Str) -> Bool { @name.lower_ascii() == name.lower_ascii() }

// The latest to be kept comes first. A save that breaks either claim isn't read.
pub type Plans { pub readonly all: List<Plan> }
  claim @all.size <= 30
  // allow(slow-guard): there are at most 30 plans.
  claim every later in 0..@all.size {
    every earlier in 0..later { not @all[earlier].is_called(@all[later].name) }
  }

pub Plans is Json

pub type Refusal = taken(Name) | full | gone

pub fn Plans.new() -> Plans {
  claim result.all.is_empty()

  Plans { all: [] }
}

// Keeps a plan under a new name, so no other plan is touched.
pub fn Plans.add(edit self, plan: Plan) {
  spec is_taken = (old @all).any(it => it.is_called(plan.name))
  claim fails == (is_taken or old @all.size == 30)
  claim if fails { identical(self, old self) } else { @all == [plan] + old @all }

  if @all.first_where(it => it.is_called(plan.name)) is some(other) {
    fail Refusal.taken(other.name)
  }

  if @all.size >= most_plans { fail Refusal.full }
  @all.insert(0, plan)
}

// Keeps a plan in place of any that has its name. Another tab may have deleted that one.
pub fn Plans.replace(edit self, plan: Plan) {
  spec others = (old @all).filter(it => not it.is_called(plan.name))
  claim fails == (others.size == 30)
  claim if fails { identical(self, old self) } else { @all == [plan] + others }

  if @all.any(it => it.is_called(plan.name)) { @delete(plan.name) }
  @add(plan)
}

pub fn Plans.delete(edit self, name: Str) {
  claim fails == not (old @all).any(it => it.is_called(name))
  claim @all == (old @all).filter(it => not it.is_called(name))

  at = @all.find_where(it => it.is_called(name)) else fail Refusal.gone
  _ = @all.remove(at)
}
