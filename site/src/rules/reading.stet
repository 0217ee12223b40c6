// Turns an answer into what the fit needs: how far off it was, and what might have misled it.
import ./form { Form }
import ./pot { Feature, OwnClay, Pot, Shrinkage }
import ./profile
import ./question { Mark, Question }

// What can mislead an eye. Beside the four features, `overall` is a miss that's the same on every
// pot, and `taper` is a pot's room being gathered at one end, which moves its half-full line.
pub table Cue | feature: Feature? | label: Str {
  overall     | none              | "Size in general"
  height      | :height           | "Height"
  belly       | :belly            | "Belly width"
  wall        | :wall             | "Wall thickness"
  shrinkage   | :shrinkage        | "Shrinkage"
  taper       | none              | "Taper"
}

pub table cue_of(feature: Feature) -> Cue {
  :height    => :height
  :belly     => :belly
  :wall      => :wall
  :shrinkage => :shrinkage
}

// Whether the potter saw more room than there was, or less.
pub type Lean = over | under

// `miss` is the logarithm of judged over actual, so that doubling and halving are equally wrong.
// `lean` is the way that it missed, or none if it was marked spot on. `steps` has, for each cue,
// how many steps from an ordinary pot the question was. `clays` has the clay of each of its pots,
// if it bears on shrinkage.
pub data Reading {
  form: Form,
  miss: F64,
  lean: Lean?,
  steps: [F64; 6],
  is_twin: Bool = false,
  clays: List<Shrinkage> = [],
}

// A line or a stretch is never set aside as a slip, so it counts as no worse than about two and a
// half times out.
const worst_dragged_miss = 0.9

// An answer is read by the clay that's chosen now, whichever was chosen when the answer was given.
pub fn Reading.of(asked: Question, answer: Int, chosen_clay: OwnClay?) -> Reading {
  spec marked = asked.mark(answer)
  claim result.form == asked.pot().form
  claim (result.lean is none) == (marked.grade() == :spot_on)
  claim (result.lean == :over) == (marked.percent() > 5)
  claim (result.lean == :under) == (marked.percent() < -5)
  claim result.is_twin == (asked is :twin(_))
  claim every it in result.clays { spec_speaks_of(asked, it) }
  claim every it: Shrinkage {
    if spec_speaks_of(asked, it) { result.clays.has(it) }
  }

  // An answer is never held against a cue that had no part in its question.
  claim every cue in Cue.all { spec_bears_on(asked, cue) or result.steps[Int(cue)] == 0.0 }

  // Shrinkage is measured from the chosen clay, so none of a miss in that clay is put down to it.
  claim if asked is :capacity(_) | :stretch(_) {
    result.steps[Int(Cue.shrinkage)]
      == (F64(asked.pot().shrinkage) - F64(chosen_clay else 12)) / 5.0
  }

  mark = asked.mark(answer)
  miss = mark.ratio().ln()
  Reading {
    form: asked.pot().form,
    miss: if asked.is_typed() { miss } else { miss.clamp(-worst_dragged_miss, worst_dragged_miss) },
    lean: lean_of(mark),
    steps: steps_in(asked, chosen_clay),
    is_twin: asked is :twin(_),
    clays: clays_in(asked),
  }
}

// A line speaks only of taper, a twin only of its one difference, and the rest of all but taper.
pub spec fn spec_bears_on(asked: Question, cue: Cue) -> Bool {
  match asked {
    :half_line(_) => cue == :taper
    :twin(pair) => cue.feature == pair.feature
    :capacity(_) | :stretch(_) => cue != :taper
  }
}

// Whether the question bears on shrinkage, and has a pot in this clay.
pub spec fn spec_speaks_of(asked: Question, clay: Shrinkage) -> Bool {
  spec_bears_on(asked, :shrinkage)
    and (asked.pot().shrinkage == clay or (asked is :twin(pair) and pair.known.shrinkage == clay))
}

fn clays_in(asked: Question) -> List<Shrinkage> {
  match asked {
    :capacity(_) | :stretch(_) => [asked.pot().shrinkage]
    :twin(pair) if pair.feature == :shrinkage => [pair.known.shrinkage, pair.twin.shrinkage]
    else => []
  }
}

fn lean_of(mark: Mark) -> Lean? {
  if mark.grade() == :spot_on { return none }
  if mark.percent() > 0 { :over } else { :under }
}

pub fn Reading.step(self, cue: Cue) -> F64 { @steps[Int(cue)] }

// Whether the cue stood out enough in this question to have misled anyone.
pub fn Reading.tests(self, cue: Cue) -> Bool { @step(cue).abs() >= 0.5 }

// Whether the cue stood out, and the answer missed in the way that this bias would have it miss.
// Someone who overrates tall pots shows it by underrating a short one too.
pub fn Reading.shows(self, cue: Cue, lean: Lean) -> Bool {
  spec step = @steps[Int(cue)]
  spec rises = (step >= 0.5 and @lean == :over) or (step <= -0.5 and @lean == :under)
  spec falls = (step >= 0.5 and @lean == :under) or (step <= -0.5 and @lean == :over)
  claim result == if lean == :over { rises } else { falls }

  missed = @lean else return false
  @tests(cue) and (missed == lean) == (@step(cue) > 0.0)
}

fn steps_in(question: Question, chosen_clay: OwnClay?) -> [F64; 6] {
  claim every cue in Cue.all { spec_bears_on(question, cue) or result[Int(cue)] == 0.0 }

  var steps = [0.0; 6]
  match question {
    // Shrinkage can't move a half-full line, and size hardly does, so a line speaks only of taper.
    :half_line(shown) => steps[Int(Cue.taper)] = taper_steps(shown)

    // The known pot's capacity is given, so only the one difference is left to misjudge.
    :twin(pair) => {
      change = feature_steps(pair.twin, pair.feature, chosen_clay)
        - feature_steps(pair.known, pair.feature, chosen_clay)
      steps[Int(cue_of(pair.feature))] = change
    }

    // A stretch is judged by the pot that it should have been, so that the miss can't move a step.
    :capacity(_) | :stretch(_) => {
      judged = question.pot_after(question.best_answer())
      steps[Int(Cue.overall)] = 1.0
      for feature in Feature.all {
        steps[Int(cue_of(feature))] = feature_steps(judged, feature, chosen_clay)
      }
    }
  }

  steps
}

// A step is 40% more height, 30% more belly, 4 mm more wall or 5 points more shrinkage than an
// ordinary pot has. That's the form's usual pot, in the chosen clay.
fn feature_steps(shown: Pot, feature: Feature, chosen_clay: OwnClay?) -> F64 {
  ordinary = Pot { ..Pot.usual(shown.form), shrinkage: pot.ordinary_clay(chosen_clay) }
  (size, usual) = (F64(shown.size_of(feature)), F64(ordinary.size_of(feature)))
  match feature {
    :height => (size / usual).ln() / 1.4.ln()
    :belly => (size / usual).ln() / 1.3.ln()
    :wall => (size - usual) / 4.0
    :shrinkage => (size - usual) / 5.0
  }
}

// A step is the half-full line being 15% of the depth above the middle.
fn taper_steps(shown: Pot) -> F64 {
  inside = shown.inside()
  (F64(profile.half_full(inside)) / F64(inside.size) - 0.5) / 0.15
}
