import ./pot { any_clay }
import ./question { Question }

test "a stretch can be got right, and can be missed on either side" (
  seed: Int,
  form: Form,
  exaggerate: Feature?,
  clay: OwnClay?,
) {
  var rng = random.new(seed)
  thrown = stretch(edit rng, form, exaggerate, clay)
  asked = Question.stretch(thrown)
  (_, most) = asked.limits()
  expect asked.mark(asked.best_answer()).grade() == :spot_on
  expect asked.mark(thrown.start.size_of(thrown.pull.feature)).percent() > 5
  expect asked.mark(most).percent() < -15
}

// The claims are about the pot as it starts.
test "a stretch's target never takes an exaggerated pull to reach" (
  seed: Int,
  form: Form,
  exaggerate: Feature?,
  clay: OwnClay?,
) {
  var rng = random.new(seed)
  thrown = stretch(edit rng, form, exaggerate, clay)
  goal = thrown.pulled_to(Question.stretch(thrown).best_answer())
  expect not is_exaggerated(goal, thrown.pull.feature)
}

test "a half-full line can be got right" (
  seed: Int,
  form: Form,
  exaggerate: Feature?,
  clay: OwnClay?,
) {
  var rng = random.new(seed)
  for thrown in [single(edit rng, form, exaggerate, clay), sharply_tapered(edit rng, form, clay)] {
    asked = Question.half_line(thrown)
    expect asked.accepts(asked.best_answer())
    expect asked.mark(asked.best_answer()).grade() == :spot_on
  }
}

test "twins differ by enough to change what they hold" (
  seed: Int,
  form: Form,
  feature: Feature,
  should_exaggerate: Bool,
  clay: OwnClay?,
) {
  var rng = random.new(seed)
  pair = twins(edit rng, form, feature, should_exaggerate, clay)
  capacities = [pair.known.capacity(), pair.twin.capacity()].sorted()
  expect capacities[1] * 100 >= capacities[0] * 112
}

test "targets are round figures" {
  expect [94, 296, 338, 990, 1449].map(round_figure) == [90, 300, 350, 1000, 1400]
}

test "an ordinary twin is the smaller about as often as the larger" {
  var rng = random.new(1), smaller = 0
  for _ in 0..200 {
    pair = twins(edit rng, :jug, :height, false, any_clay)
    if pair.twin.height < pair.known.height { smaller += 1 }
  }

  expect 70 <= smaller <= 130
}

test "a pair that differs in shrinkage starts from the potter's clay, if it can be 5 points apart" {
  // The clay, whether the twin is exaggerated, and the clays that each of the two pots can have.
  cases: [(OwnClay, Bool, List<Int>, List<Int>)] = [
    (5, false, [5], [14, 15, 16]),
    (11, false, [11], [16]),
    (12, false, [12], [7]),
    (16, false, [16], [7, 8, 9]),
    (5, true, [5], [18, 19, 20]),
    (14, true, [14], [19, 20]),
    (15, true, [15], [20]),
    (16, true, [7, 8, 9], [18, 19, 20]),
  ]
  var rng = random.new(1)
  for (clay, should_exaggerate, firsts, seconds) in cases {
    var known = Set<Int>(), twin = Set<Int>()
    for _ in 0..100 {
      pair = twins(edit rng, :jug, :shrinkage, should_exaggerate, clay)
      known.add(pair.known.shrinkage)
      twin.add(pair.twin.shrinkage)
    }

    expect (known, twin) == (Set.of(firsts), Set.of(seconds))
  }
}
