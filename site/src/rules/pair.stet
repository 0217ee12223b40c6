// Two pots to compare.
import json { Json }
import ./pot { Feature, Pot }

// The pots have the same form, and differ in `feature` and in nothing else. No other file can build
// a Pair, and one that's read from storage is tested against these claims.
pub type Pair { pub readonly known: Pot, pub readonly twin: Pot, pub readonly feature: Feature }
  claim @known.form == @twin.form
  claim (@known.height != @twin.height) == (@feature == :height)
  claim (@known.belly != @twin.belly) == (@feature == :belly)
  claim (@known.wall != @twin.wall) == (@feature == :wall)
  claim (@known.shrinkage != @twin.shrinkage) == (@feature == :shrinkage)

pub Pair is Json

// Pairs a pot with a twin that has another size of `feature`. It's none if they'd be the same.
pub fn Pair.of(known: Pot, feature: Feature, size: Int) -> Pair? {
  spec twin_pot = known.resized(feature, size)
  claim (result is none) == (twin_pot == known)
  claim if result is some(pair) { pair.known == known and pair.twin == twin_pot }

  twin = known.resized(feature, size)
  if twin == known { return none }
  Pair { known, twin, feature }
}

test "a twin differs in the feature that was asked for, and no pot is its own twin" {
  mug = Pot.usual(:mug)
  expect Pair.of(mug, :wall, 11)?.twin == Pot { ..mug, wall: 11 }
  expect Pair.of(mug, :wall, mug.wall) is none
  expect Pair.of(Pot { ..mug, wall: 12 }, :wall, 15) is none
}
