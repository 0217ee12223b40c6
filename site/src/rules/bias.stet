// Decides which of the fit's effects are sure enough to tell the potter about.
import ./fit { Estimate, Fit }
import ./form { Form }
import ./pot { least_clay_gap }
import ./reading { Cue, Lean, Reading }

// A bias has to appear on this many different forms before it's reported.
pub const forms_needed = 3

// A smaller effect than about 8% a step isn't worth a potter's attention.
const least_effect = 0.08

// An effect also has to be this many standard errors from nothing, and nearly as many when any two
// forms are left out.
const least_strength = 2.5
const least_strength_without_two = 2.0

// `forms` are those that it has appeared on. Only this file can build a Bias, so whatever the page
// reports has been held to these claims.
pub type Bias {
  pub readonly cue: Cue,
  pub readonly lean: Lean,
  pub readonly effect: F64,
  pub readonly forms: List<Form>,
}
  claim @forms.size >= 3
  claim every later in 0..@forms.size {
    every earlier in 0..later { @forms[earlier] != @forms[later] }
  }
  // It's large enough to matter, and its words and its figure point the same way.
  claim if @lean == :over { @effect >= 0.08 } else { @effect <= -0.08 }

// The potter's bias for this cue, if there's one to report.
pub fn find(readings: [Reading], fit: Fit, cue: Cue) -> Bias? {
  // Each form that's named has an answer of the potter's own that missed in the way that's
  // reported.
  claim if result is some(bias) {
    bias.cue == cue and every form in bias.forms {
      any it in readings { it.form == form and it.shows(cue, bias.lean) }
    }
  }

  // Someone who's always spot on is never told that they have a bias.
  claim if (every it in readings { it.lean is none }) { result is none }

  // Its size is the fit's. That stands clear of the potter's scatter, and isn't under a third of
  // another feature's.
  spec own = fit.of_cue(cue)
  claim if result is some(bias) {
    bias.effect == own.effect and own.effect.abs() / own.doubt >= 2.5
  }

  claim if result is not none and cue.feature is not none {
    every other in Cue.all {
      other.feature is none or not (fit.of_cue(other).effect.abs() > 3.0 * own.effect.abs())
    }
  }

  // When any two forms are left out, it's still there, on the same side, and is still 2 standard
  // errors from nothing.
  claim if result is some(bias) {
    every one in Form.all {
      every another in Form.all[..Int(one)] {
        rest = Fit.of(readings.filter(it => it.form != one and it.form != another)).of_cue(cue)
        spec_is_firm(rest, bias.lean)
      }
    }
  }

  estimate = fit.of_cue(cue)
  if not is_clear(estimate, least_strength) or is_overshadowed(fit, cue) { return none }
  lean = lean_of(estimate)
  forms = Form.all.filter(form => {
    readings.any(it => it.form == form and it.shows(cue, lean))
      and holds_on(form, readings, fit, cue)
  })

  if forms.size < forms_needed or rests_on_two_forms(readings, cue, lean) { return none }
  Bias { cue, lean, effect: estimate.effect, forms }
}

spec fn spec_is_firm(estimate: Estimate, lean: Lean) -> Bool {
  estimate.effect.abs() / estimate.doubt >= 2.0
    and if lean == :over { estimate.effect >= 0.08 } else { estimate.effect <= -0.08 }
}

// A feature counts for more in some forms than in others, so a large bias leaks a little into the
// other features' effects. One that's under a third of the largest waits until that has shrunk.
fn is_overshadowed(fit: Fit, cue: Cue) -> Bool {
  own = fit.of_cue(cue).effect.abs()
  cue.feature is not none
    and Cue.all.any(
      other => other.feature is not none and fit.of_cue(other).effect.abs() > 3.0 * own
    )
}

// Whether the effect could be chance when some two forms are left out of the fit. Without this, a
// large miss on two forms and a stray one on a third would pass for a habit.
fn rests_on_two_forms(readings: [Reading], cue: Cue, lean: Lean) -> Bool {
  Form.all.any(one => Form.all[..Int(one)].any(another => {
    rest = Fit.of(readings.filter(it => it.form != one and it.form != another)).of_cue(cue)
    not is_firm(rest, lean)
  }))
}

fn is_firm(estimate: Estimate, lean: Lean) -> Bool {
  claim result == spec_is_firm(estimate, lean)

  is_clear(estimate, least_strength_without_two) and lean_of(estimate) == lean
}

// Whether the effect is large enough to matter, and is `strength` standard errors from nothing.
pub fn is_clear(estimate: Estimate, strength: F64) -> Bool {
  estimate.effect.abs() >= least_effect and estimate.strength() >= strength
}

fn lean_of(estimate: Estimate) -> Lean {
  if estimate.effect > 0.0 { :over } else { :under }
}

// Whether this form's answers alone give at least half of the effect.
fn holds_on(form: Form, readings: [Reading], fit: Fit, cue: Cue) -> Bool {
  own = readings.filter(it => it.form == form and it.tests(cue))
  pull = own.sum(it => it.step(cue) * fit.miss_due_to(cue, it))
  own_effect = pull / own.sum(it => it.step(cue).powi(2))
  own_effect / fit.of_cue(cue).effect >= 0.5 and own_effect.abs() >= least_effect
}

// Every bias that there is to report, the largest first.
pub fn find_all(readings: [Reading]) -> List<Bias> {
  // It has just what `find` gives, so that function's claims hold of all that's reported.
  claim every bias in result {
    identical(find(readings, Fit.of(readings), bias.cue), some(bias))
  }

  claim every cue in Cue.all {
    find(readings, Fit.of(readings), cue) is none or any bias in result { bias.cue == cue }
  }

  fit = Fit.of(readings)
  Cue.all.filter_map(cue => find(readings, fit, cue)).sorted_by(bias => -bias.effect.abs())
}

// How far out one step of the cue puts the potter, as a percentage with no sign.
pub fn Bias.percent(self) -> Int {
  ((@effect.exp() - 1.0).abs() * 100.0).round().to_int_clamped()
}

// The forms on which this cue has stood out, whatever the answers were.
pub fn forms_tested(readings: [Reading], cue: Cue) -> List<Form> {
  Form.all.filter(form => readings.any(it => it.form == form and it.tests(cue)))
}

// Whether the potter can be told that this cue gives them no steady bias.
pub fn is_ruled_out(readings: [Reading], fit: Fit, cue: Cue) -> Bool {
  claim result
    == (forms_tested(readings, cue).size >= 3
      and fit.of_cue(cue).effect.abs() < 0.08
      and (cue != :shrinkage or any one in readings {
        any other in readings { spec_are_apart(one, other) }
      }))

  forms_tested(readings, cue).size >= forms_needed
    and fit.of_cue(cue).effect.abs() < least_effect
    and (cue != :shrinkage or spans_clays(readings))
}

pub spec fn spec_are_apart(one: Reading, other: Reading) -> Bool {
  any high in one.clays {
    any low in other.clays { high - low >= 5 }
  }
}

// Answers in one clay can't show whether a potter allows for a change of clay.
fn spans_clays(readings: [Reading]) -> Bool {
  clays = readings.flat_map(it => it.clays)
  clays.any(high => clays.any(low => high - low >= least_clay_gap))
}
