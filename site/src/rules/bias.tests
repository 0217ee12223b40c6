import ../helpers/students { twins }
import ./pot { Pot, any_clay }
import ./question { Question, Stretch }

// `count` readings of one form, whose bellies are `step` steps wider, and which all miss by `miss`.
fn misses(form: Form, count: Size, miss: F64, step: F64 = 1.0) -> List<Reading> {
  lean: Lean? = if miss > 0.0 { :over } else if miss < 0.0 { :under } else { none }
  List.filled(count, Reading { form, miss, lean, steps: [0.0, 0.0, step, 0.0, 0.0, 0.0] })
}

test "a miss on two forms is never reported, however often it's made, and a third form settles it" {
  on_two = misses(:mug, 15, -0.3) + misses(:jug, 15, -0.3)
  expect find_all(on_two).is_empty()
  [bias] = find_all(on_two + misses(:vase, 2, -0.3)) else panic("there should be one")
  expect (bias.cue, bias.lean, bias.percent()) == (:belly, :under, 26)
  expect bias.forms == [:mug, :jug, :vase]
}

test "a third form settles it only if it's 2 standard errors from nothing by itself" {
  // One answer gives 1 / 1.1 of its miss, with a doubt of 0.15 / √1.1, so the bar is a miss of
  // 0.315.
  on_two = misses(:mug, 15, -0.3) + misses(:jug, 15, -0.3)
  expect find_all(on_two + misses(:vase, 1, -0.31)).is_empty()
  expect find_all(on_two + misses(:vase, 1, -0.32)).size == 1
}

test "a third form doesn't count if it missed the other way, barely missed, or mostly didn't" {
  on_two = misses(:mug, 15, -0.4) + misses(:jug, 15, -0.4)
  expect find_all(on_two + misses(:vase, 2, 0.3)).is_empty()
  expect find_all(on_two + misses(:vase, 2, -0.1)).is_empty()
  expect find_all(on_two + misses(:vase, 1, -0.4) + misses(:vase, 4, 0.0)).is_empty()
}

test "a form doesn't count if the feature hardly stood out on it" {
  expect find_all(misses(:mug, 9, -0.3) + misses(:jug, 9, -0.3) + misses(:vase, 9, -0.1, step: 0.3))
    .is_empty()
}

test "overrating a narrow pot is the same bias as underrating a wide one" {
  readings = misses(:mug, 2, -0.3) + misses(:jug, 2, -0.3) + misses(:jar, 2, 0.3, step: -1.0)
  expect find_all(readings).map(bias => (bias.cue, bias.lean)) == [(:belly, :under)]
}

test "misses that are all over the place aren't a bias, even if they average out to one side" {
  readings = [Form.mug, :jug, :vase].flat_map(form => misses(form, 1, 0.8) + misses(form, 1, -0.5))
  expect find_all(readings).is_empty()
}

test "nothing is reported or tested before there are any answers" {
  expect find_all([]).is_empty() and forms_tested([], :overall).is_empty()
}

test "a large miss on two forms and a stray one on a third isn't a habit" {
  right_on_the_rest = [Form.bowl, :jar, :bottle].flat_map(form => misses(form, 2, 0.0))
  readings =
    misses(:mug, 4, -0.6) + misses(:jug, 4, -0.6) + misses(:vase, 1, -0.25) + right_on_the_rest
  expect find_all(readings).is_empty()
}

test "a second feature is reported beside the first, unless it's tiny by comparison" {
  forms = [Form.mug, :jug, :vase]
  bellies = forms.flat_map(form => misses(form, 4, -0.5))
  walls = forms.flat_map(form => List.filled(4, Reading {
    form,
    miss: 0.25,
    lean: :over,
    steps: [0.0, 0.0, 0.0, 1.0, 0.0, 0.0],
  }))

  slight = (walls + walls).map(it => Reading { ..it, miss: 0.12 })
  expect find_all(bellies + walls).map(bias => bias.cue) == [:belly, :wall]
  expect find_all(bellies + slight).map(bias => bias.cue) == [:belly]
  expect find_all(slight).map(bias => bias.cue) == [:wall]
}

// Walls of 8 mm are overrated, and walls of 4 mm underrated, by `per_mille` of what the pot holds.
fn wall_answers(per_mille: Int) -> List<(Question, Int)> {
  [Form.jug, :jar, :vase, :bottle].flat_map(form => [8, 4, 8, 4, 8, 4].map(wall => {
    shown = Pot { ..Pot.usual(form), wall }
    gap = shown.capacity() * per_mille / 1000
    (Question.capacity(shown), shown.capacity() + if wall == 8 { gap } else { -gap })
  }))
}

test "someone whose every answer is marked spot on isn't told of a bias" {
  spot_on = wall_answers(54)
  expect spot_on.all(((asked, answer)) => asked.mark(answer).grade() == :spot_on)
  expect find_all(spot_on.map(((asked, answer)) => Reading.of(asked, answer, any_clay))).is_empty()

  close = wall_answers(60).map(((asked, answer)) => Reading.of(asked, answer, any_clay))
  expect find_all(close).map(bias => (bias.cue, bias.lean)) == [(:wall, :over)]
}

// Four answers on each of three forms, in which only `cue` stood out.
fn habit(cue: Cue, miss: F64) -> List<Reading> {
  var steps = [0.0; 6]
  steps[Int(cue)] = 1.0
  [Form.mug, :jug, :vase].flat_map(form => misses(form, 4, miss)).map(it => Reading { ..it, steps })
}

// The claims say what holds a bias back, so these say that nothing more does.
test "a steady bias of just over 8% is reported, and so is one of just over a third of another" {
  plenty = List.filled(10, habit(:wall, 0.085)).flat_map(it => it)
  expect find_all(plenty).map(bias => bias.cue) == [:wall]
  expect find_all(plenty.map(it => Reading { ..it, miss: 0.078 })).is_empty()
  expect find_all(habit(:belly, -0.58) + habit(:wall, 0.2)).size == 2
  expect find_all(habit(:belly, -0.62) + habit(:wall, 0.2)).size == 1
}

test "the largest bias comes first, whichever way each one leans" {
  readings = habit(:height, -0.3) + habit(:belly, 0.2) + habit(:wall, 0.4)
  expect find_all(readings).map(bias => bias.cue) == [:wall, :height, :belly]
}

test "a form isn't named if it shows less than half of the effect" {
  for (miss, is_named) in [(-0.15, false), (-0.25, true)] {
    [bias] = find_all(habit(:belly, -0.4) + misses(:jar, 1, miss)) else panic("there should be one")
    expect bias.forms.has(:jar) == is_named
  }
}

test "a form has been tested only for the cues that stood out on it" {
  readings =
    misses(:mug, 2, 0.0) + misses(:jug, 1, 0.3, step: -0.5) + misses(:vase, 1, 0.3, step: 0.4)
  expect forms_tested(readings, :belly) == [:mug, :jug] and forms_tested(readings, :wall).is_empty()
}

// Whether right answers to these, and to a capacity in a clay of 5% on three forms, clear
// shrinkage.
fn clears_shrinkage(others: [Question]) -> Bool {
  in_one_clay =
    [Form.mug, :jug, :vase].map(form => Question.capacity(Pot { ..Pot.usual(form), shrinkage: 5 }))
  readings = (in_one_clay + others).map(asked => Reading.of(asked, asked.best_answer(), any_clay))
  is_ruled_out(readings, Fit.of(readings), :shrinkage)
}

test "a second clay clears shrinkage only from 5 points away, in an answer that bears on it" {
  (near, far) = (Pot { ..Pot.usual(:jar), shrinkage: 9 }, Pot { ..Pot.usual(:jar), shrinkage: 10 })
  expect not clears_shrinkage([]) and not clears_shrinkage([:capacity(near)])
  expect not clears_shrinkage([:half_line(far), twins(far, :wall, 11)])
  expect clears_shrinkage([:capacity(far)])
  expect clears_shrinkage([:stretch(Stretch { start: far, pull: :up, target: far.capacity() })])
  expect clears_shrinkage([twins(far, :shrinkage, 5)])
  expect clears_shrinkage([twins(near, :shrinkage, 10)])
}
