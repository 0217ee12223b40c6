import test_tabs { css, open_tab }
import ../helpers/clicks { answer_in_ml, answer_well, number_in, read, show_eye }
import ../helpers/saves { open_after, saved_drill }
import ../helpers/students { times_the_truth, twins }
import ../rules/form { Form }
import ../rules/pot { Feature, Pot }
import ../rules/question { Question, Stretch }
import ../rules/throwing

with test_tabs

// For each form, a twin whose belly is a step wider, answered at 70% of what it holds, and a twin
// whose belly is a step narrower, answered as far out the other way.
fn short_on_bellies(forms: [Form]) -> List<(Question, Int)> {
  var answers = List<(Question, Int)>()
  for shape in forms {
    wider = twins(Pot.usual(shape), :belly, (shape.usual_belly * 13 + 5) / 10)
    narrower = twins(wider.pot(), :belly, shape.usual_belly)
    answers.push((wider, (wider.best_answer() * 7 + 5) / 10))
    answers.push((narrower, (narrower.best_answer() * 10 + 3) / 7))
  }

  answers
}

const two_forms: List<Form> = [:jug, :vase, :jug, :vase]

test "before any answers, nothing has been tested" {
  tab = open_tab("/")
  show_eye(tab)
  expect read(tab, ".standing") == List.filled(6, "Not tested yet.")
  expect tab.count(css(".plot circle")) == 0
}

test "a miss on just two forms is plotted, but nothing on the page calls it a bias" {
  tab = open_after(short_on_bellies(two_forms + [:jug]))
  tab.click("Unload the kiln")
  expect tab.count(css(".biases, .badge")) == 0
  show_eye(tab)
  expect read(tab, "#cue-belly .standing") == ["Too soon to say, after 2 forms."]
  expect tab.count(css("#cue-belly circle")) == 10
  expect tab.count(css(".finding, .trend")) == 0
}

test "a third form makes it a bias, which is reported with its size and its forms" {
  tab = open_after(short_on_bellies(two_forms + [:bottle]))
  tab.click("Unload the kiln")
  expect read(tab, ".biases strong") == ["You give a wide belly too little credit."]
  expect read(tab, ".biases .muted")[0].starts_with("Seen on 3 forms. Width counts twice")
  expect read(tab, ".badge") == ["1 bias"]
  show_eye(tab)
  expect read(tab, "#cue-belly .finding p")
    == ["With 30% more belly, your estimate ends up about 30% lower than it should be."]
  expect read(tab, "#cue-belly .forms li") == ["jug", "bottle", "vase"]
  expect tab.count(css(".finding")) == 1
}

test "a dot is at its step and its miss, and the line runs through the dots" {
  tab = open_after(short_on_bellies(two_forms + [:bottle]))
  show_eye(tab)

  // One step is 40 to the right of 170, and ln 0.7 is 21.4 below 62.
  expect number_in(tab, "#cue-belly circle:first-of-type", "cx") == 210.0
  expect number_in(tab, "#cue-belly circle:first-of-type", "cy").is_near(83.4, 0.11)
  (x, y) = (number_in(tab, ".trend", "x2"), number_in(tab, ".trend", "y2"))
  expect ((y - 62.0) / (x - 170.0)).is_near(21.4 / 40.0, 0.01)
}

test "the next load exaggerates the reported feature, and says so" {
  tab = open_after(short_on_bellies(two_forms + [:bottle]))
  tab.click("Unload the kiln")
  tab.click("Throw the next load")
  expect read(tab, ".aim") == ["Exaggerated for you: belly width"]
  expect throwing.is_exaggerated(saved_drill(tab).deal.question.pot(), :belly)
  answer_well(tab)
  tab.click("Next pot")
  expect tab.count(css(".aim")) == 0
}

test "a suspicion is followed up on a new form, without a word" {
  tab = open_after(short_on_bellies(two_forms + [:jug]))
  tab.click("Unload the kiln")
  tab.click("Throw the next load")
  next = saved_drill(tab).deal.question.pot()
  expect throwing.is_exaggerated(next, :belly) and next.form is not :jug | :vase
  expect tab.count(css(".aim")) == 0
}

test "a miss that's the same on every pot is plotted under size in general, and not under a feature" {
  pots = Form.all.map(shape => Pot { ..Pot.usual(shape), wall: 4 + Int(shape) % 2 * 4 })
  tab = open_after(pots.map(shown => (Question.capacity(shown), shown.capacity() * 3 / 2)))
  show_eye(tab)
  expect read(tab, ".finding strong") == ["You see more room than there is."]

  // The +50% rule is at 37.7, and no miss is at 62.
  expect number_in(tab, "#cue-overall circle:first-of-type", "cx") == 65.0
  expect number_in(tab, "#cue-overall circle:first-of-type", "cy").is_near(37.7, 0.5)
  expect number_in(tab, ".trend", "y1").is_near(37.7, 0.5)
  expect number_in(tab, "#cue-wall circle:first-of-type", "cy").is_near(62.0, 0.5)
}

test "a bias names the forms that were missed, whatever was asked about them" {
  var answers = List<(Question, Int)>()
  for _ in 0..2 {
    // The mug and the jar should be pulled up to their usual height, and are left a third short.
    for usual in [Pot.usual(:mug), Pot.usual(:jar)] {
      (start, target) = (usual.resized(:height, usual.height * 2 / 3), usual.capacity())
      answers.push((:stretch(Stretch { start, pull: :up, target }), start.height))
    }

    for shown in [Pot.usual(:bowl), Pot.usual(:jug)] {
      answers.push((:capacity(shown), shown.capacity() * 3 / 2))
    }
  }

  answers.push((:capacity(Pot.usual(:vase)), Pot.usual(:vase).capacity()))
  tab = open_after(answers)
  show_eye(tab)
  expect read(tab, "#cue-overall .forms li") == ["mug", "round bowl", "jug", "moon jar"]
  expect tab.count(css(".finding")) == 1
}

test "a form counts until its answer is no longer among the last 40" {
  // The bottle has just one answer, which has to be well out to be firm evidence.
  bottle = twins(Pot.usual(:bottle), :belly, 143)
  misses = [(bottle, bottle.best_answer() / 2)] + short_on_bellies(two_forms)
  mug = Pot.usual(:mug)
  for (total, forms) in [(40, 3), (41, 0)] {
    tab = open_after(misses + List.filled(total - misses.size, (Question.capacity(mug), 257)))
    show_eye(tab)
    expect tab.count(css("#cue-belly .forms li")) == forms
    expect tab.count(css("#cue-belly circle, #cue-overall circle")) == 40
    tab.close()
  }
}

// An answer about each form's usual pot, at `factor` times what it holds.
fn usual_pots(forms: [Form], factor: F64) -> List<(Question, Int)> {
  forms.map(shape => times_the_truth(:capacity(Pot.usual(shape)), factor))
}

test "one extra zero leaves a finding just as it was, and still goes in the notebook" {
  for extra in [0, 1] {
    slips = List.filled(extra, (Question.capacity(Pot.usual(:mug)), 3080))
    tab = open_after(usual_pots(Form.all, 1.2) + slips)
    show_eye(tab)
    expect read(tab, "#cue-overall .finding p")
      == ["On an ordinary pot, your estimate is about 20% higher than it should be."]
    expect tab.count(css("#cue-overall .forms li")) == 8
    expect tab.count(css("#cue-overall circle")) == 8
    tab.click("Notebook")
    expect tab.count(css("tbody tr")) == 8 + extra

    // The mug's misses are 20% and 1,098%.
    expect read(tab, ".shapes strong")[0] == ["20%", "559%"][extra]
    tab.close()
  }
}

test "five times what the pot holds, or a fifth of it, is a slip, and tests nothing" {
  // The first mug holds 317 ml.
  for (amount, is_slip) in [("1585", true), ("63", true), ("1584", false), ("64", false)] {
    tab = open_tab("/", browser: amount)
    answer_in_ml(tab, amount)
    expect read(tab, ".grade") == ["Fooled"]
    expect is_slip == read(tab, ".explanation")[0].ends_with(
      " there is. That’s so far out that it may be a slip, so it doesn’t count toward a bias."
    )
    show_eye(tab)
    if is_slip {
      expect read(tab, ".standing") == List.filled(6, "Not tested yet.")
      expect tab.count(css(".plot circle")) == 0
    } else {
      expect read(tab, "#cue-overall .standing") == ["Too soon to say, after 1 form."]
    }

    tab.close()
  }
}

test "a slip isn't a bias's third form" {
  tab = open_after(
    usual_pots([:mug, :jug, :mug, :jug, :mug, :jug, :mug, :jug], 1.6) + usual_pots([:vase], 10.0)
  )
  show_eye(tab)
  expect tab.count(css(".finding, .badge")) == 0
  expect read(tab, "#cue-overall .standing") == ["Too soon to say, after 2 forms."]
}

test "someone who sees three times the room is told that it's about 200% too much" {
  tab = open_after(usual_pots(Form.all[..] + Form.all, 3.0))
  show_eye(tab)

  // The fit's slight pull toward no effect leaves 16 / 16.1 of ln 3.
  expect read(tab, "#cue-overall .finding p")
    == ["On an ordinary pot, your estimate is about 198% higher than it should be."]
}

test "a large miss on two forms of four is too soon to call, and no miss is no steady bias" {
  for (factor, verdict) in [(1.6, "Too soon to say"), (1.0, "No steady bias")] {
    tab = open_after(
      usual_pots([:mug, :jug, :mug, :jug], factor) + usual_pots([:vase, :bowl, :vase, :bowl], 1.0)
    )
    show_eye(tab)
    expect read(tab, "#cue-overall .standing") == ["{verdict}, after 4 forms."]
    tab.close()
  }
}

test "a feature that's waiting behind a larger one is too soon to call" {
  var answers = List<(Question, Int)>()
  for shape in [Form.jug, :jar, :vase] {
    usual = Pot.usual(shape)
    for (feature, size, factor) in [(Feature.wall, 10, 2.0), (:shrinkage, 17, 1.15)] {
      more = twins(usual, feature, size)
      less = twins(more.pot(), feature, usual.size_of(feature))
      answers += List.filled(3, times_the_truth(more, factor))
      answers += List.filled(3, times_the_truth(less, 1.0 / factor))
    }
  }

  tab = open_after(answers)
  show_eye(tab)
  expect read(tab, ".finding strong") == ["You allow too little for thick walls."]
  expect read(tab, "#cue-shrinkage .standing") == ["Too soon to say, after 3 forms."]
}
