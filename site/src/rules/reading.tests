import ./pair { Pair }
import ./pot { any_clay }
import ./question { Pull, Stretch }

fn rounded_steps(reading: Reading) -> List<F64> { reading.steps.map(step => step.round_to(1)) }

test "a capacity is read against all four features" {
  jug = Pot { form: :jug, height: 231, belly: 120, wall: 4, shrinkage: 20 }
  reading = Reading.of(:capacity(jug), jug.capacity() * 2, any_clay)
  expect rounded_steps(reading) == [1.0, 1.0, 0.0, -0.5, 1.6, 0.0]
  expect reading.miss.is_near(0.693, 0.001)
}

test "a twin is read against its one difference" {
  pair =
    Pair.of(Pot { ..Pot.usual(:jug), wall: 12, belly: 100 }, :belly, 130) else panic("they differ")
  expect rounded_steps(Reading.of(:twin(pair), 500, any_clay)) == [0.0, 0.0, 1.0, 0.0, 0.0, 0.0]
}

test "a stretch has the same steps however it's answered" {
  question = Question.stretch(Stretch { start: Pot.usual(:mug), pull: :up, target: 400 })
  expect Reading.of(question, 60, any_clay).steps == Reading.of(question, 160, any_clay).steps
  expect Reading.of(question, 60, any_clay).step(:height) > 0.5
}

test "a line at mid height shows the same bias on a bowl as on a bottle" {
  on_bowl = Reading.of(:half_line(Pot.usual(:flared_bowl)), 40, any_clay)
  on_bottle = Reading.of(:half_line(Pot.usual(:bottle)), 95, any_clay)
  expect on_bowl.miss > 0.0 and on_bottle.miss < 0.0
  expect on_bowl.shows(:taper, :over) and on_bottle.shows(:taper, :over)
  expect not on_bowl.shows(:taper, :under) and not on_bowl.tests(:overall)
}

test "a wild line or stretch is capped" {
  expect Reading.of(:half_line(Pot.usual(:flared_bowl)), 8, any_clay).miss == 0.9
  for (target, miss) in [(2000, 0.9), (20, -0.9)] {
    asked = Question.stretch(Stretch { start: Pot.usual(:mug), pull: :up, target })
    expect Reading.of(asked, 95, any_clay).miss == miss
  }
}

// The prover can't follow a logarithm, so these undo it.
test "a miss is the logarithm of what was seen over what's there" (shown: Pot, percent: u8) {
  answer = (shown.capacity() * Int(percent) / 100).clamp(1, 20_000)
  ratio = F64(answer) / F64(max(1, shown.capacity()))
  expect Reading.of(:capacity(shown), answer, any_clay).miss.exp().is_near(ratio, 0.001)
}

// Whether `steps` of the feature, as findings.stet words a step, take `from` to `to`.
fn are_steps_between(from: Pot, to: Pot, feature: Feature, steps: F64) -> Bool {
  reached = match feature {
    :height => F64(from.height) * 1.4.pow(steps)
    :belly => F64(from.belly) * 1.3.pow(steps)
    :wall => F64(from.wall) + 4.0 * steps
    :shrinkage => F64(from.shrinkage) + 5.0 * steps
  }

  reached.is_near(F64(to.size_of(feature)), 0.001)
}

test "a pot's steps are from the usual pot, and a twin's are from the known one" (
  shown: Pot,
  feature: Feature,
  size: u8,
) {
  cue = Cue.from_name(feature.name) else panic("each feature is a cue")
  alone = Reading.of(:capacity(shown), 300, any_clay)
  expect are_steps_between(Pot.usual(shown.form), shown, feature, alone.step(cue))
  if Pair.of(shown, feature, size) is some(pair) {
    expect are_steps_between(
      shown,
      pair.twin,
      feature,
      Reading.of(:twin(pair), 300, any_clay).step(cue),
    )
  }
}

test "a stretch is read as the pot that it should have been" (start: Pot, pull: Pull) {
  asked = Question.stretch(Stretch { start, pull, target: 500 })
  ideal = start.resized(pull.feature, asked.best_answer())
  expect Reading.of(asked, asked.limits().0, any_clay).steps
    == Reading.of(:capacity(ideal), 500, any_clay).steps
}

test "a step of taper is a half-full line that's 15% of the depth from the middle" {
  // This bowl is 80 mm deep, and half full at 59 mm.
  expect Reading.of(:half_line(Pot.usual(:flared_bowl)), 40, any_clay)
    .step(:taper)
    .is_near(1.583, 0.001)
  expect not Reading.of(:half_line(Pot.usual(:mug)), 40, any_clay).tests(:taper)
}
