import ../helpers/students { times_the_truth, twins }
import ../rules/form { Form }
import ../rules/pot { Feature, OwnClay, Pot, any_clay }
import ../rules/question { Question }
import ../rules/reading { Reading }

fn gain(usual: Pot, feature: Feature, size: Int) -> F64 {
  F64(usual.resized(feature, size).capacity()) / F64(usual.capacity()) - 1.0
}

test "the rules of thumb hold for every form" (form: Form) {
  usual = Pot.usual(form)
  expect (F64(usual.capacity()) / F64(usual.bulk())).is_near(0.5, 0.06)
  expect gain(usual, :height, (usual.height * 11 + 5) / 10).is_near(0.1, 0.025)
  expect gain(usual, :belly, (usual.belly * 11 + 5) / 10).is_near(0.2, 0.05)
  expect gain(Pot.usual(:mug), :wall, 7).is_near(-0.07, 0.01)
}

test "the share of its space that a pot is said to hold is true of every form, in every clay" (
  form: Form,
  clay: OwnClay,
) {
  shares: [(Str, F64)] = [("two fifths", 0.4), ("half", 0.5), ("three fifths", 0.6)]
  [(_, said)] = shares.filter(it => advice(:overall, clay).contains(" about {it.0} of "))
    else panic("there should be one")
  ordinary = Pot { ..Pot.usual(form), shrinkage: clay }
  expect (F64(ordinary.capacity()) / F64(ordinary.bulk())).is_near(said, 0.09)
}

test "seeing too much room means overrating what adds room, or underrating what takes it away" (
  feature: Feature,
) {
  usual = Pot.usual(:jug)
  adds_room = gain(usual, feature, usual.size_of(feature) * 3 / 2) > 0.0
  (over, under) = if adds_room { ("too much", "too little") } else { ("too little", "too much") }
  expect headline_for(reading.cue_of(feature), :over).contains(over)
  expect headline_for(reading.cue_of(feature), :under).contains(under)
}

// What's reported to someone who has given each of these answers four times.
fn report_on(answers: [(Question, Int)]) -> List<Text> {
  readings =
    answers.flat_map(((asked, answer)) => List.filled(4, Reading.of(asked, answer, any_clay)))
  bias.find_all(readings).map(found => "{headline(found)} {extent(found)}")
}

test "a feature's bias is reported by the step that was missed, and by how much" {
  steps: [(Feature, Int, Str)] = [
    (:height, 182, "40% more height"),
    (:belly, 176, "30% more belly"),
    (:wall, 10, "4 mm more wall"),
    (:shrinkage, 17, "5 points more shrinkage"),
  ]
  for (feature, size, step) in steps {
    answers = [Form.jug, :jar, :vase].flat_map(form => {
      known = Pot { ..Pot.usual(form), height: 130, belly: 135 }
      more = twins(known, feature, size)
      [
        times_the_truth(more, 1.2),
        times_the_truth(twins(more.pot(), feature, known.size_of(feature)), 1.0 / 1.2),
      ]
    })

    headline = headline_for(reading.cue_of(feature), :over)
    expect report_on(answers)
      == ["{headline} With {step}, your estimate ends up about 20% higher than it should be."]
  }
}

test "someone who sees too little in every pot is told so" {
  answers = Form.all.map(form => times_the_truth(:capacity(Pot.usual(form)), 0.8))
  expect report_on(answers) == [
    "You see less room than there is. On an ordinary pot, your estimate is about 20% lower than it should be.",
  ]
}

test "a line that's drawn toward a pot's narrow end, or its wide one, is reported as that" {
  // These forms are all narrow at the foot.
  lines = [Form.tumbler, :bowl, :flared_bowl].map(form => Question.half_line(Pot.usual(form)))
  for (factor, end) in [(0.85, "narrow"), (1.15, "wide")] {
    [report] = report_on(lines.map(asked => times_the_truth(asked, factor)))
      else panic("there should be one")
    expect report.starts_with("You put the half-full line too near the {end} end.")
  }
}

// The percentages that a typed amount can be of the truth, and still be a bias and not a slip.
type Percent = Int where 21 <= it <= 490

test "a steady miss in typed amounts is reported at its own size, however large" (
  percent: Percent,
  is_twin: Bool,
) {
  if 80 < percent < 120 { return }
  factor = F64(percent) / 100.0
  answers = [Form.jug, :jar, :vase].flat_map(form => {
    usual = Pot.usual(form)
    thicker = twins(usual, :wall, 10)
    if is_twin {
      [
        times_the_truth(thicker, factor),
        times_the_truth(twins(thicker.pot(), :wall, 6), 1.0 / factor),
      ]
    } else {
      List.filled(2, times_the_truth(:capacity(usual), factor))
    }
  })

  readings =
    answers.flat_map(((asked, answer)) => List.filled(6, Reading.of(asked, answer, any_clay)))
  [found] = bias.find_all(readings) else panic("there should be one")

  // The fit's pull toward no effect and the rounding to millilitres each take a little.
  expect (found.percent() - (percent - 100).abs()).abs() <= 1 + percent / 200
}
