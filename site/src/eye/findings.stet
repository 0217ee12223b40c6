// The words in which a bias is reported.
import ../rules/bias { Bias }
import ../rules/pot { OwnClay }
import ../rules/reading { Cue, Lean }

pub fn headline(found: Bias) -> Str { headline_for(found.cue, found.lean) }

table headline_for(cue: Cue, lean: Lean) -> Str {
  :overall   | :over  => "You see more room than there is."
  :overall   | :under => "You see less room than there is."
  :height    | :over  => "You give height too much credit."
  :height    | :under => "You give height too little credit."
  :belly     | :over  => "You give a wide belly too much credit."
  :belly     | :under => "You give a wide belly too little credit."
  :wall      | :over  => "You allow too little for thick walls."
  :wall      | :under => "You allow too much for thick walls."
  :shrinkage | :over  => "You allow too little for a clay that shrinks a lot."
  :shrinkage | :under => "You allow too much for a clay that shrinks a lot."
  :taper     | :over  => "You put the half-full line too near the narrow end."
  :taper     | :under => "You put the half-full line too near the wide end."
}

pub fn extent(found: Bias) -> Text {
  "{one_step(found.cue)} about {found.percent()}% {if found.lean == :over { "higher" } else { "lower" }} than it should be."
}

// These put into words the steps that rules/reading.stet measures in.
table one_step(cue: Cue) -> Str {
  :overall   => "On an ordinary pot, your estimate is"
  :height    => "With 40% more height, your estimate ends up"
  :belly     => "With 30% more belly, your estimate ends up"
  :wall      => "With 4 mm more wall, your estimate ends up"
  :shrinkage => "With 5 points more shrinkage, your estimate ends up"
  :taper     => "On a pot that flares like a tumbler, your sense of what’s below the line is"
}

pub table advice(cue: Cue, ordinary_clay: OwnClay) -> Text {
  :overall   | _ => "With ordinary walls and {ordinary_clay}% shrinkage, a pot holds about {share_held(ordinary_clay)} of the space that it took up wet."
  :height    | _ => "Height counts only once: 10% taller holds about 10% more."
  :belly     | _ => "Width counts twice, across and back: 10% wider holds about 20% more."
  :wall      | _ => "A wall comes off both sides and the floor. In a mug, each millimetre costs about 7%."
  :shrinkage | _ => "Shrinkage counts three times: a clay that shrinks 12% loses a third of its room."
  :taper     | _ => "Water gathers where a pot is wide. A cone on its point is half full four fifths of the way up."
}

table share_held(ordinary_clay: OwnClay) -> Str {
  5..=8  => "three fifths"
  9..=14 => "half"
  else   => "two fifths"
}

// What the two ends of a cue's plot stand for.
pub table axis_ends(cue: Cue) -> (Str, Str) {
  :overall   => ("earlier", "later")
  :height    => ("shorter", "taller")
  :belly     => ("narrower", "wider")
  :wall      => ("thinner", "thicker")
  :shrinkage => ("shrinks less", "shrinks more")
  :taper     => ("wide below", "wide above")
}
