// Finds the least size of a pot that serves an order.
import ./pot { Feature, Pot }
import ./serving { Room, serves }
import ./volume { Millilitres }

// `lead` is the feature whose sizes are tried.
pub table Way | lead: Feature {
  height      | :height
  belly       | :belly
  both        | :height
}

// It's `smallest` if even the smallest size serves more than was wanted.
pub type Sizing = fitted(Pot) | smallest(Pot) | out_of_reach(most: Int)

pub fn Sizing.pot(self) -> Pot? {
  match self {
    :fitted(sized) | :smallest(sized) => sized
    :out_of_reach(_) => none
  }
}

// Whether `other` is one of the sizes that `start` can take in this way.
pub spec fn spec_is_size_of(start: Pot, way: Way, other: Pot) -> Bool {
  other.is_within_limits()
    and other.form == start.form
    and other.wall == start.wall
    and other.shrinkage == start.shrinkage
    and match way {
      :height => other.belly == start.belly
      :belly => other.height == start.height
      // The belly is in proportion, to the nearest millimetre, with halves going up.
      :both => -start.height
        < 2 * (other.belly * start.height - other.height * start.belly)
        <= start.height
    }
}

// Each size is tried in turn. A search by halves would rest on a larger pot never serving less,
// which can't be proved of a curve in floats.
pub fn size(start: Pot, way: Way, room: Room, wanted: Millilitres) -> Sizing {
  require start.is_within_limits()

  // The pot serves enough, and no smaller one would.
  claim if result.pot() is some(sized) {
    spec_is_size_of(start, way, sized) and serves(sized, room) >= wanted
  }

  claim if result.pot() is some(sized) {
    every other: Pot {
      if spec_is_size_of(start, way, other) and serves(other, room) >= wanted {
        sized.height <= other.height and sized.belly <= other.belly
      }
    }
  }

  // It's refused only if no size would do, and the most that's named is what the best one serves.
  claim if result is :out_of_reach(most) {
    every other: Pot {
      if spec_is_size_of(start, way, other) { serves(other, room) <= most < wanted }
    }
  }

  claim if result is :out_of_reach(most) {
    any other: Pot {
      spec_is_size_of(start, way, other) and serves(other, room) == most
    }
  }

  claim if result.pot() is some(sized) {
    (result is :smallest(_))
      == (serves(sized, room) > wanted and spec_is_smallest(start, way, sized))
  }

  (least, largest) = pot.limits(start.form, way.lead)
  var most: Int? = none
  for length in least..=largest {
    invariant every other: Pot {
      if spec_is_size_of(start, way, other) and other.size_of(way.lead) < length {
        most is some(best) and serves(other, room) <= best < wanted
      }
    }

    invariant if most is some(best) {
      best < wanted and any other: Pot {
        spec_is_size_of(start, way, other)
          and other.size_of(way.lead) < length
          and serves(other, room) == best
      }
    }

    tried = at_size(start, way, length) else continue
    served = serves(tried, room)
    if served > wanted and most is none { return :smallest(tried) }
    if served >= wanted { return :fitted(tried) }
    most = max(served, most else served)
  }

  :out_of_reach(most else panic("the pot's own size wasn't tried"))
}

// The most that a refusal names can be ordered, and so can anything less, but nothing more.
pub proof fn the_most_can_be_ordered(
  start: Pot,
  way: Way,
  room: Room,
  wanted: Millilitres,
  instead: Millilitres,
) {
  require start.is_within_limits()
  claim if size(start, way, room, wanted) returns :out_of_reach(most) {
    if size(start, way, room, instead) returns found {
      (found.pot() is not none) == (instead <= most)
    }
  }
}

spec fn spec_is_smallest(start: Pot, way: Way, sized: Pot) -> Bool {
  every other: Pot {
    if spec_is_size_of(start, way, other) { sized.size_of(way.lead) <= other.size_of(way.lead) }
  }
}

// The pot with its leading feature at `length`, unless its belly would then break its limits.
fn at_size(start: Pot, way: Way, length: Int) -> Pot? {
  proved require start.is_within_limits()
  proved require pot.limits(start.form, way.lead).0 <= length <= pot.limits(start.form, way.lead).1
  claim if result is some(found) {
    spec_is_size_of(start, way, found) and found.size_of(way.lead) == length
  }

  claim every other: Pot {
    if spec_is_size_of(start, way, other) and other.size_of(way.lead) == length { result == other }
  }

  claim every other: Pot {
    if result is some(found)
        and spec_is_size_of(start, way, other)
        and other.size_of(way.lead) >= length {
      found.height <= other.height and found.belly <= other.belly
    }
  }

  pulled = start.resized(way.lead, length)
  if way != :both { return pulled }
  belly = (2 * length * start.belly + start.height) / (2 * start.height)
  (narrowest, widest) = pot.limits(start.form, :belly)
  if narrowest <= belly <= widest { Pot { ..pulled, belly } } else { none }
}
