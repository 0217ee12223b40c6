import ./form { Form }

test "a miss is a percentage of the truth, and rounds the same way on both sides" {
  expect Mark { judged: 300, actual: 200 }.percent() == 50
  expect Mark { judged: 200, actual: 300 }.percent() == -33
  expect Mark { judged: 201, actual: 200 }.percent() == 1
  expect Mark { judged: 199, actual: 200 }.percent() == -1
  expect Mark { judged: 3, actual: 0 }.percent() == 200
}

test "the grades change after 5%, 15% and 30%" {
  grades = [95, 105, 106, 85, 116, 130, 131, 69].map(judged => Mark { judged, actual: 100 }.grade())
  expect grades == [:spot_on, :spot_on, :close, :close, :wide, :wide, :fooled, :fooled]
}

test "a twin is marked against its own capacity, and not the known pot's" {
  mug = Pot.usual(:mug)
  pair = Pair.of(mug, :height, 150) else panic("they differ")
  expect Question.twin(pair).mark(400)
    == Mark { judged: 400, actual: Pot { ..mug, height: 150 }.capacity() }
}

test "a line half way up a flared bowl has far less than half below it" {
  bowl = Pot.usual(:flared_bowl)
  question = Question.half_line(bowl)
  expect question.mark(40).percent() > 90
  expect question.mark(80).actual == bowl.capacity()
  expect question.mark(question.best_answer()).grade() == :spot_on
  expect not question.accepts(81) and not question.accepts(0)
}

test "a stretch that stops short is an overestimate" {
  question = Question.stretch(Stretch { start: Pot.usual(:mug), pull: :up, target: 400 })
  expect question.mark(95) == Mark { judged: 400, actual: Pot.usual(:mug).capacity() }
  expect question.mark(95).percent() > 0 and question.mark(160).percent() < 0
}

test "no stretch comes nearer the target than the best one" (
  form: Form,
  pull: Pull,
  target: Millilitres,
) {
  stretch = Stretch { start: Pot.usual(form), pull, target }
  (least, most) = Question.stretch(stretch).limits()
  best = stretch.best_size()
  expect least <= best <= most
  for size in least..=most { expect stretch.gap_at(best) <= stretch.gap_at(size) }
}

// Searching by halves takes it that a pot never loses room as it's stretched, whatever its wall.
test "the best stretch is found from any pot, for a target that's within its reach" (
  start: Pot,
  pull: Pull,
  size: u8,
  offset: i8,
) {
  set_time_limit(120s)
  (least, most) = pot.limits(start.form, pull.feature)
  capacities =
    List.filled_by(most - least + 1, step => start.resized(pull.feature, least + step).capacity())
  expect capacities == capacities.sorted()
  target = max(1, capacities[Int(size) % capacities.size] + Int(offset) % 8)
  best = Question.stretch(Stretch { start, pull, target }).best_answer()
  expect (capacities[best - least] - target).abs()
    == capacities.map(it => (it - target).abs()).min()
}

test "a twin is a slip by what it holds itself, and a line or a stretch never is" {
  // This twin holds 181 ml, and the known mug 257 ml.
  twin = Question.twin(Pair.of(Pot.usual(:mug), :wall, 11) else panic("they differ"))
  expect [36, 37, 904, 905].map(answer => twin.is_slip(answer)) == [true, false, false, true]

  line = Question.half_line(Pot.usual(:flared_bowl))
  stretch = Question.stretch(Stretch { start: Pot.usual(:mug), pull: :up, target: 2000 })
  expect line.mark(8).ratio() > 5.0 and not line.is_slip(8)
  expect stretch.mark(57).ratio() > 5.0 and not stretch.is_slip(57)
}
