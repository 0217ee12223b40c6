// When Your eye says that a potter has no steady bias on shrinkage.
import test_tabs
import ../helpers/clicks { card, look_with, open_eye }
import ../helpers/students { drill_in }
import ../rules/drill { Drill }

with test_tabs

fn answered_correctly(pots: Size, seed: Int) -> Drill {
  drill_in(5, pots, seed, asked => asked.best_answer())
}

test "six right answers in one clay don't clear shrinkage, whichever clay is chosen afterward" {
  course = List
      .filled_by(10, seed => answered_correctly(6, seed))
      .first_where(it => it.attempts.all(attempt => attempt.pot().shrinkage == 5))
    else panic("about half of drills start so")
  tab = open_eye(course, 5)
  expect card(tab, "shrinkage") == ["Not tested yet."]
  for clay in ["Any", "16%"] {
    look_with(tab, clay)
    expect card(tab, "shrinkage") == ["Too soon to say, after 3 forms."]
  }
}

test "forty right answers with 5% chosen do clear shrinkage" {
  tab = open_eye(answered_correctly(40, each(0..10)), 5)
  expect card(tab, "shrinkage") == ["No steady bias, after 4 forms."]
}
