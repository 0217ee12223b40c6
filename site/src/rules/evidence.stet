// Proofs that what Your eye reports rests on the potter's own answers. Nothing here runs.
import ./bias
import ./drill { Attempt, Drill, spec_counted }
import ./fit { Fit }
import ./form { Form }
import ./pot { OwnClay, Shrinkage }
import ./question { Question }
import ./reading { Cue, Lean, Reading }

// Drills that differ only in their slips have the same readings, and a bias is found from nothing
// else. So all that a slip can do is to move the start of the last 40.
pub proof fn slips_count_for_nothing(one: Drill, other: Drill, chosen_clay: OwnClay?) {
  spec ones = spec_counted(one.attempts)
  spec others = spec_counted(other.attempts)

  require ones.size == others.size
  require every at, it in ones {
    it.question == others[at].question and it.answer == others[at].answer
  }

  claim if one.readings(chosen_clay) returns these {
    if other.readings(chosen_clay) returns those { identical(these, those) }
  }
}

// The three-forms rule, from the potter's own answers to the list that the page shows. A Bias
// always names at least three different forms.
pub proof fn biases_were_seen(course: Drill, chosen_clay: OwnClay?) {
  spec latest = course.attempts[max(0, course.attempts.size - 40)..]
  claim every found in bias.find_all(course.readings(chosen_clay)) {
    every shape in found.forms {
      any it in latest {
        spec_is_evidence(it, shape, found.cue, found.lean, chosen_clay)
      }
    }
  } by {
    if course.readings(chosen_clay)
          .find_where(it => it.form == shape and it.shows(found.cue, found.lean))
        is some(at) {
      seen = spec_counted(course.attempts)[at]
      showing_is_evidence(seen, found.cue, found.lean, chosen_clay)
      prove latest.has(seen)
      prove spec_is_evidence(seen, shape, found.cue, found.lean, chosen_clay)
    }
  }
}

proof fn showing_is_evidence(attempt: Attempt, cue: Cue, lean: Lean, chosen_clay: OwnClay?) {
  claim if Reading.of(attempt.question, attempt.answer, chosen_clay) returns read {
    if read.shows(cue, lean) and not question.spec_is_slip(attempt.question, attempt.answer) {
      spec_is_evidence(attempt, read.form, cue, lean, chosen_clay)
    }
  }
}

// Whether this was an answer on `shape` that the potter was told had missed, and wasn't a slip, to
// a question in which the cue stood out, and the miss was on the side that the bias would put it.
spec fn spec_is_evidence(
  attempt: Attempt,
  shape: Form,
  cue: Cue,
  lean: Lean,
  chosen_clay: OwnClay?,
) -> Bool {
  opaque

  step = Reading.of(attempt.question, attempt.answer, chosen_clay).steps[Int(cue)]
  miss = if lean == :over { attempt.mark().percent() } else { -attempt.mark().percent() }
  attempt.pot().form == shape
    and attempt.mark().grade() != :spot_on
    and not question.spec_is_slip(attempt.question, attempt.answer)
    and reading.spec_bears_on(attempt.question, cue)
    and ((step >= 0.5 and miss > 5) or (step <= -0.5 and miss < -5))
}

// Shrinkage is never cleared from one clay alone, whichever is chosen and whatever the fit says.
pub proof fn shrinkage_is_cleared_only_across_clays(
  course: Drill,
  chosen_clay: OwnClay?,
  fit: Fit,
) {
  spec counted = spec_counted(course.attempts)
  claim if bias.is_ruled_out(course.readings(chosen_clay), fit, :shrinkage) {
    any one in counted {
      any other in counted { spec_are_in_two_clays(one.question, other.question) }
    }
  } by {
    read = course.readings(chosen_clay)
    if read.find_where(one => any other in read { bias.spec_are_apart(one, other) })
        is some(first) {
      if read.find_where(other => bias.spec_are_apart(read[first], other)) is some(second) {
        (higher, lower) = (counted[first], counted[second])
        apart_is_two_clays(read[first], read[second], higher.question, lower.question)
      }
    }
  }
}

proof fn apart_is_two_clays(first: Reading, second: Reading, one: Question, other: Question) {
  require every it in first.clays { reading.spec_speaks_of(one, it) }
  require every it in second.clays { reading.spec_speaks_of(other, it) }
  require bias.spec_are_apart(first, second)
  claim spec_are_in_two_clays(one, other)
}

// Both bear on shrinkage, and one has a clay that's at least 5 points above one of the other's.
spec fn spec_are_in_two_clays(one: Question, other: Question) -> Bool {
  opaque

  any high: Shrinkage {
    any low: Shrinkage {
      high - low >= 5 and reading.spec_speaks_of(one, high) and reading.spec_speaks_of(other, low)
    }
  }
}
