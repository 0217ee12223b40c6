import ../helpers/students { drill_in, play_on }
import ./bias
import ./pair { Pair }
import ./pot { Feature, any_clay }
import ./throwing

// A capacity or a stretch is answered `factor` times too high, and the rest as well as can be.
fn overrating(asked: Question, factor: F64) -> Int {
  best = F64(asked.best_answer())
  (least, most) = asked.limits()
  answer = match asked {
    :capacity(_) => best * factor
    :stretch(_) => best / factor.sqrt()
    else => best
  }

  answer.round().to_int_clamped(least, most)
}

fn Drill.overrate(edit self, pots: Size, factor: F64) {
  play_on(edit self, any_clay, pots, @number, asked => overrating(asked, factor))
}

fn Drill.get_right(edit self, pots: Size) { @overrate(pots, 1.0) }

test "a pot takes one answer, and only one that's in range and meant for it" {
  var drill = Drill(any_clay)
  question = drill.deal.question
  drill.answer(question, 0)
  drill.answer(:capacity(Pot.usual(:jug)), 300)
  expect drill.marked() is none
  drill.answer(question, 300)
  drill.answer(question, 400)
  expect drill.attempts.map(it => it.answer) == [300]
}

test "going on twice from the same screen goes on once" {
  var drill = Drill(any_clay)
  drill.get_right(10)
  drill.advance(:marked, 1, any_clay)
  drill.advance(:marked, 2, any_clay)
  expect (drill.number, drill.stage) == (10, :unloading)
  drill.advance(:unloading, 3, any_clay)
  drill.advance(:unloading, 4, any_clay)
  expect (drill.number, drill.stage) == (11, :asking)
  expect drill.attempts_in(1).size == 10 and drill.attempts_in(2).is_empty()
}

test "a bias that's been cured stops being reported" {
  var drill = Drill(any_clay)
  drill.overrate(20, 1.5)
  expect bias.find_all(drill.readings(any_clay)).any(found => found.cue == :overall)
  drill.get_right(40)
  expect bias.find_all(drill.readings(any_clay)).is_empty()
}

test "the fit takes the 40th answer back, and not the 41st" {
  var drill = Drill(any_clay)
  drill.overrate(1, 2.0)
  drill.get_right(39)
  expect drill.readings(any_clay).size == 40
    and drill.readings(any_clay)[0].miss.is_near(0.693, 0.001)
  drill.get_right(1)
  expect drill.readings(any_clay).size == 40
    and drill.readings(any_clay).all(it => it.miss.abs() < 0.1)
}

test "a long course keeps its latest 300 answers, and reads back as it was saved" {
  set_time_limit(120s)
  var drill = Drill(any_clay)
  drill.get_right(305)
  expect (drill.attempts.size, drill.attempts[0].number) == (300, 6)
  expect json.try_decode<Drill>(json.encode(drill)) == drill
}

test "a saved pair that differs in two features isn't loaded" {
  var drill = Drill(any_clay)
  pair = Pair.of(Pot.usual(:jug), :wall, 11) else panic("they differ")
  drill.deal = Deal { question: :twin(pair) }
  saved = json.encode(drill)
  expect json.try_decode<Drill>(saved) is not none
  expect json.try_decode<Drill>(saved.replace(`120,"wall":11`, `130,"wall":11`)) is none
}

test "a slip takes up one of the last 40 places" {
  var drill = Drill(any_clay)
  drill.overrate(1, 2.0)
  drill.overrate(39, 6.0)
  slips = drill.attempts.count(it => it.is_slip())
  expect slips >= 7 and drill.readings(any_clay).size == 40 - slips
  expect drill.readings(any_clay)[0].miss.is_near(0.693, 0.001)

  // The 41st pot asks for a capacity.
  drill.overrate(1, 6.0)
  expect drill.attempts[40].is_slip() and drill.readings(any_clay).size == 39 - slips
  expect not drill.readings(any_clay)[0].miss.is_near(0.693, 0.001)
}

test "slips get nothing exaggerated, and don't bring their forms round again" (
  seed: Int,
  is_too_much: Bool,
) {
  slip = if is_too_much { 20_000 } else { 1 }
  drill =
    drill_in(any_clay, 20, seed, asked => if asked.is_typed() { slip } else { asked.best_answer() })
  expect drill.readings(any_clay).size == 8
  pots = drill.attempts.map(it => it.question.pot())
  for at, shown in pots {
    expect not Feature.all.any(feature => throwing.is_exaggerated(shown, feature))
    expect not pots[max(0, at - 4)..at].any(it => it.form == shown.form)
  }
}

// A saved drill in which `shown` stands in each place that a pot can be, one place at a time.
fn saves_with(shown: Str, twin: Str) -> List<Text> {
  questions = [
    `{"capacity":POT}`,
    `{"half_line":POT}`,
    `{"stretch":{"start":POT,"pull":"up","target":400}}`,
    `{"twin":{"known":POT,"twin":TWIN,"feature":"wall"}}`,
  ].map(it => it.replace("POT", shown).replace("TWIN", twin))
  asking = `{"number":2,"deal":{"question":ASKED},"stage":"asking","attempts":[EARLIER]}`
  mug = `{"capacity":{"form":"mug","height":95,"belly":88,"wall":6,"shrinkage":12}}`
  earlier = `{"number":1,"question":{"capacity":POT},"answer":300}`.replace("POT", shown)
  questions.map(it => asking.replace("ASKED", it).replace("EARLIER", ""))
    + [asking.replace("ASKED", mug).replace("EARLIER", earlier)]
}

test "a save is read just when its pots are within their form's limits, wherever they are" {
  for form in Form.all {
    (shortest, tallest) = (form.usual_height * 60 / 100, form.usual_height * 170 / 100)
    (narrowest, widest) = (form.usual_belly * 70 / 100, form.usual_belly * 150 / 100)
    for height in [shortest - 1, shortest, tallest, tallest + 1] {
      for belly in [narrowest - 1, narrowest, widest, widest + 1] {
        pots = [6, 10].map(
          wall => "\{\"form\":\"{form.name}\",\"height\":{height},\"belly\":{belly},\"wall\":{wall},\"shrinkage\":12}"
        )
        is_within = shortest <= height <= tallest and narrowest <= belly <= widest
        for saved in saves_with(pots[0], pots[1]) {
          expect (json.try_decode<Drill>(saved) is not none) == is_within
        }
      }
    }
  }
}
