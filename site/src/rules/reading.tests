import ./pair { Pair }
import ./question { Stretch }

fn rounded_steps(reading: Reading) -> List<F64> { reading.steps.map(step => step.round_to(1)) }

test "a capacity is read against all four features" {
  jug = Pot { form: :jug, height: 231, belly: 120, wall: 4, shrinkage: 20 }
  reading = Reading.of(:capacity(jug), jug.capacity() * 2)
  expect rounded_steps(reading) == [1.0, 1.0, 0.0, -0.5, 1.6, 0.0]
  expect reading.miss.is_near(0.693, 0.001)
}

test "a twin is read against its one difference" {
  pair =
    Pair.of(Pot { ..Pot.usual(:jug), wall: 12, belly: 100 }, :belly, 130) else panic("they differ")
  expect rounded_steps(Reading.of(:twin(pair), 500)) == [0.0, 0.0, 1.0, 0.0, 0.0, 0.0]
}

test "a stretch has the same steps however it's answered" {
  question = Question.stretch(Stretch { start: Pot.usual(:mug), pull: :up, target: 400 })
  expect Reading.of(question, 60).steps == Reading.of(question, 160).steps
  expect Reading.of(question, 60).step(:height) > 0.5
}

test "a line at mid height shows the same bias on a bowl as on a bottle" {
  on_bowl = Reading.of(:half_line(Pot.usual(:flared_bowl)), 40)
  on_bottle = Reading.of(:half_line(Pot.usual(:bottle)), 95)
  expect on_bowl.miss > 0.0 and on_bottle.miss < 0.0
  expect on_bowl.shows(:taper, :over) and on_bottle.shows(:taper, :over)
  expect not on_bowl.shows(:taper, :under) and not on_bowl.tests(:overall)
}

test "a wild slip is capped" {
  expect Reading.of(:capacity(Pot.usual(:mug)), 20_000).miss == 0.9
  expect Reading.of(:capacity(Pot.usual(:mug)), 1).miss == -0.9
}
