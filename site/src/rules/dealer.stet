// Chooses each question from how the earlier ones were answered.
import random { Rng }
import ./bias
import ./fit { Fit }
import ./form { Form }
import ./loads { load_size }
import ./pair { Pair }
import ./pot { Feature, OwnClay, Pot }
import ./question { Question }
import ./reading { Cue, Reading }
import ./throwing

// `aimed_at` is the cue that the pot exaggerates, but only if that's a bias that has been reported.
// A mere suspicion is followed up without a word.
pub data Deal { question: Question, aimed_at: Cue? = none }

type Kind = capacity | half_line | stretch | twin

// The questions in one kiln load, and whether each goes after the potter's weak spots. The rest
// stay ordinary, so that other biases can still show.
const load: [(Kind, Bool); load_size] = [
  (:capacity, true), (:half_line, true), (:twin, true), (:stretch, true), (:twin, false),
  (:capacity, false), (:half_line, true), (:twin, true), (:stretch, false), (:twin, true),
]

// Everyone begins with the mug that looks generous.
pub fn first(chosen_clay: OwnClay?) -> Deal {
  claim result.aimed_at is none and spec_is_ordinary(result.question)
  claim result.question is :capacity(mug)
    and mug.shrinkage == (chosen_clay else 13)
    and mug.form == :mug
    and mug.height == 104
    and mug.belly == 94
    and mug.wall == 6

  Deal {
    question: :capacity(Pot {
      form: :mug,
      height: 104,
      belly: 94,
      wall: 6,
      shrinkage: chosen_clay else 13,
    }),
  }
}

// Deals the question that has `index` others before it. The first load is all ordinary pots.
// `seen` has the forms of the earlier pots, in order, since a slip has no reading to tell its form.
pub fn deal(
  index: Size,
  readings: [Reading],
  seen: [Form],
  seed: Int,
  chosen_clay: OwnClay?,
) -> Deal {
  // A pot that's said to exaggerate a feature really does.
  claim if result.aimed_at?.feature is some(feature) {
    throwing.is_exaggerated(result.question.pot(), feature)
  }

  // So does one that's said to exaggerate taper, and size in general is never said.
  claim if result.aimed_at == :taper { spec_exaggerates_taper(result.question) }
  claim result.aimed_at != :overall

  // The label gives away no bias that hasn't been reported.
  claim if result.aimed_at is some(cue) {
    any found in bias.find_all(readings) { found.cue == cue }
  }

  // Labelled or not, a pot exaggerates only what the potter seems to misjudge.
  claim every feature in Feature.all {
    if throwing.is_exaggerated(result.question.pot(), feature) {
      spec_is_suspected(readings, spec_cue_behind(result.question, feature))
    }
  }

  // The first load is ordinary, and so are the fifth, sixth and ninth pots of every load.
  claim if index < 10 or index % 10 is 4 | 5 | 8 {
    result.aimed_at is none and spec_is_ordinary(result.question)
  }

  claim if result.question is :twin(pair) { spec_is_fair(pair) }

  // The pots are in the potter's own clay, but for those that test shrinkage.
  claim if chosen_clay is some(own) { spec_keeps_to(own, result.question) }

  // The picture can be drawn before the potter has touched it.
  claim result.question.accepts(result.question.starting_point())
  claim result.question.is_within_limits()

  var rng = random.new(seed)
  (kind, is_pointed) = load[index % load_size]
  aim = if is_pointed and index >= load_size { weak_spot(edit rng, kind, readings) } else { none }
  question = ask(edit rng, kind, aim, readings, seen, chosen_clay)
  is_reported = bias.find_all(readings).any(found => found.cue == aim)
  Deal { question, aimed_at: if is_reported { aim } else { none } }
}

// A half-full line, on a form that tapers, with a thick wall and a much wider belly than usual.
spec fn spec_exaggerates_taper(question: Question) -> Bool {
  question is :half_line(shown)
    and shown.form is :tumbler | :bowl | :flared_bowl | :jug | :bottle
    and throwing.is_exaggerated(shown, :belly)
    and shown.wall >= 10
}

// The difference is large enough to see, and the pot that the twin is judged against is ordinary.
spec fn spec_is_fair(pair: Pair) -> Bool {
  throwing.spec_differs_enough(pair)
    and every feature in Feature.all { not throwing.is_exaggerated(pair.known, feature) }
}

// Every pot is in this clay, unless it exaggerates shrinkage or is a twin that differs in it. Then
// the first of the pair still is, unless it's 16% and the twin is exaggerated.
spec fn spec_keeps_to(own: OwnClay, question: Question) -> Bool {
  match question {
    :twin(pair) if pair.feature == :shrinkage =>
      pair.known.shrinkage == own or (own == 16 and pair.twin.shrinkage >= 18)
    :twin(pair) => pair.known.shrinkage == own and pair.twin.shrinkage == own
    :half_line(shown) => shown.shrinkage == own
    :capacity(_) | :stretch(_) => question.pot().shrinkage == own or question.pot().shrinkage >= 18
  }
}

// The cue that exaggerating this feature goes after.
spec fn spec_cue_behind(question: Question, feature: Feature) -> Cue {
  if question is :half_line(_) { :taper } else { reading.cue_of(feature) }
}

spec fn spec_is_suspected(readings: [Reading], cue: Cue) -> Bool {
  Fit.of(readings).of_cue(cue).effect.abs() >= 0.08
}

spec fn spec_is_ordinary(question: Question) -> Bool {
  every feature in Feature.all { not throwing.is_exaggerated(question.pot(), feature) }
}

// An effect is followed up once it's this many standard errors from nothing, which is long before
// it could be reported.
const least_suspect_strength = 1.0

// The surer effects come up more often, but only up to this many standard errors, so that none
// crowds out the rest.
const most_weighted_strength = 4.0

// One of the cues that seem to mislead the potter, and that this kind of question can exaggerate.
fn weak_spot(edit rng: Rng, kind: Kind, readings: [Reading]) -> Cue? {
  claim if result is some(cue) {
    if kind == :half_line { cue == :taper } else { cue.feature is not none }
  }

  claim if result is some(cue) { spec_is_suspected(readings, cue) }

  fit = Fit.of(readings)
  cues =
    Cue.all.filter(cue => if kind == :half_line { cue == :taper } else { cue.feature is not none })
  suspects = cues.filter(cue => bias.is_clear(fit.of_cue(cue), least_suspect_strength))
  weights = suspects.map(cue => min(fit.of_cue(cue).strength(), most_weighted_strength).powi(2))
  suspects[try rng.weighted(weights)]
}

fn ask(
  edit rng: Rng,
  kind: Kind,
  aim: Cue?,
  readings: [Reading],
  seen: [Form],
  chosen_clay: OwnClay?,
) -> Question {
  claim if kind != :half_line and aim?.feature is some(feature) {
    throwing.is_exaggerated(result.pot(), feature)
  }

  claim if kind == :half_line and aim == :taper { spec_exaggerates_taper(result) }
  claim every feature in Feature.all {
    if throwing.is_exaggerated(result.pot(), feature) { aim == spec_cue_behind(result, feature) }
  }

  claim if result is :twin(pair) { spec_is_fair(pair) }
  claim if chosen_clay is some(own) { spec_keeps_to(own, result) }
  claim result.accepts(result.starting_point())
  claim result.is_within_limits()

  feature = aim?.feature
  if kind == :half_line {
    form = fresh_form(edit rng, tapered, :taper, readings, seen)
    if aim == :taper {
      return :half_line(throwing.sharply_tapered(edit rng, form, chosen_clay))
    }

    return :half_line(throwing.single(edit rng, form, none, chosen_clay))
  }

  if kind == :twin {
    differing = feature else least_compared(edit rng, readings)
    form = fresh_form(edit rng, Form.all, reading.cue_of(differing), readings, seen)
    return :twin(throwing.twins(edit rng, form, differing, feature is not none, chosen_clay))
  }

  form = fresh_form(edit rng, Form.all, aim else :overall, readings, seen)
  if kind == :stretch {
    return :stretch(throwing.stretch(edit rng, form, feature, chosen_clay))
  }

  :capacity(throwing.single(edit rng, form, feature, chosen_clay))
}

// The other forms are half full at about half their height, which makes a dull question.
const tapered: [Form] = [:tumbler, :bowl, :flared_bowl, :jug, :bottle]

// A bias has to appear on several forms, so this prefers the one that the cue has been tried on
// least, so long as it wasn't among the last few pots.
fn fresh_form(edit rng: Rng, forms: [Form], cue: Cue, readings: [Reading], seen: [Form]) -> Form {
  claim forms.has(result)

  latest = seen[max(0, seen.size - 4)..]
  shuffled = rng.sample(forms, forms.size)
  shuffled.min_by(
    form => (
      latest.find_last_where(it => it == form) else -1,
      readings.count(it => it.form == form and it.tests(cue)),
    )
  ) else panic("there are no forms")
}

fn least_compared(edit rng: Rng, readings: [Reading]) -> Feature {
  shuffled = rng.sample(Feature.all, Feature.all.size)
  shuffled.min_by(feature => {
    readings.count(it => it.is_twin and it.tests(reading.cue_of(feature)))
  }) else panic("there are no features")
}
