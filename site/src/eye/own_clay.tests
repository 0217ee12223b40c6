// What Your eye says to a potter who has chosen a clay.
import json
import test_tabs { BrowserTab, css, open_tab }
import ../helpers/clicks { choose, drill_and_notebook, number_in, read, show_eye }
import ../helpers/saves { open_after, open_saved, saved_drill }
import ../helpers/students { answer_as_if_in, drill_in, times_the_truth }
import ../rules/drill { Attempt, Drill }
import ../rules/form { Form }
import ../rules/pot { OwnClay, Pot }

with test_tabs

// Forty pots, by a student who knows only this clay.
fn knowing_only(clay: OwnClay, factor: F64, seed: Int = 1) -> Drill {
  drill_in(clay, 40, seed, asked => answer_as_if_in(clay, asked, factor))
}

fn look_with(tab: BrowserTab, clay: Str) {
  tab.click("Drill")
  choose(tab, clay)
  show_eye(tab)
}

fn open_eye(course: Drill, clay: OwnClay) -> BrowserTab {
  tab = open_saved(json.encode(course))
  look_with(tab, "{clay}%")
  tab
}

// What a card says of its cue, without the plot, the forms and the advice.
fn card(tab: BrowserTab, cue: Str) -> List<Text> {
  read(tab, "#cue-{cue} :is(strong, p:not(.advice))")
}

const blind_to_shrinkage = "You allow too little for a clay that shrinks a lot."

test "a student who's a tenth under in their clay of 5% is told so" {
  tab = open_eye(knowing_only(5, 0.9), 5)
  expect card(tab, "overall") == [
    "You see less room than there is.",
    "On an ordinary pot, your estimate is about 10% lower than it should be.",
    "An ordinary pot is in a clay that shrinks 5%.",
  ]

  expect card(tab, "shrinkage")[0] == blind_to_shrinkage
}

test "a student who's a fifth over in their clay of 16% is told so" {
  expect card(open_eye(knowing_only(16, 1.2), 16), "overall") == [
    "You see more room than there is.",
    "On an ordinary pot, your estimate is about 20% higher than it should be.",
    "An ordinary pot is in a clay that shrinks 16%.",
  ]
}

test "a student who's spot on in their own clay has no bias in general, but one on shrinkage" {
  for clay in [5, 8] {
    tab = open_eye(knowing_only(clay, 1.0), clay)
    expect card(tab, "overall")[0].starts_with("No steady bias, after ")
    expect card(tab, "overall")[1] == "An ordinary pot is in a clay that shrinks {clay}%."
    expect read(tab, ".finding strong") == [blind_to_shrinkage]
    tab.close()
  }
}

test "the rule of thumb changes from three fifths to half at 9%, and to two fifths at 15%" {
  tab = open_tab("/")
  for (clay, share) in [(8, "three fifths"), (9, "half"), (14, "half"), (15, "two fifths")] {
    look_with(tab, "{clay}%")
    expect read(tab, "#cue-overall .advice") == [
      "With ordinary walls and {clay}% shrinkage, a pot holds about {share} of the space that it took up wet.",
    ]
  }
}

test "another clay reads the same answers afresh, and the first brings back its findings" {
  // With Any, these are what the page found in the same answers before it read them by the clay.
  for (clay, in_general) in [(5, 26), (8, 15)] {
    course = knowing_only(clay, 1.0)
    tab = open_saved(json.encode(course))
    tab.set_reduced_motion(true)
    tab.click("Unload the kiln")
    tab.click("Throw the next load")
    (saved, before) = (tab.stored(:local, "drill"), drill_and_notebook(tab))
    look_with(tab, "{clay}%")
    first_findings = read(tab, ".cue")
    look_with(tab, "Any")
    expect card(tab, "overall")[2] == "An ordinary pot is in a clay that shrinks 12%."
    expect read(tab, ".finding p") == [
      "On an ordinary pot, your estimate is about {in_general}% higher than it should be.",
      "With 5 points more shrinkage, your estimate ends up about 19% higher than it should be.",
    ]

    expect drill_and_notebook(tab) == before
    look_with(tab, "{clay}%")
    expect read(tab, ".cue") == first_findings and read(tab, ".badge") == ["1 bias"]
    expect drill_and_notebook(tab) == before and tab.stored(:local, "drill") == saved
    tab.close()
  }
}

test "the kiln's findings and the next pot follow the clay that's chosen now" {
  // From 12%, a miss on pots that shrink 5% looks like one on shrinkage, and from 5% it doesn't.
  pots = Form.all.map(shape => Pot { ..Pot.usual(shape), shrinkage: 5 })
  answers = (pots + pots + pots[..4]).map(shown => times_the_truth(:capacity(shown), 0.5))
  for (clay, is_exaggerated) in [("Any", true), ("5%", false)] {
    tab = open_after(answers)
    tab.click("Unload the kiln")
    choose(tab, clay)
    if clay == "5%" {
      expect read(tab, ".biases li > *") == [
        "You see less room than there is.",
        "Seen on 8 forms. With ordinary walls and 5% shrinkage, a pot holds about three fifths of the space that it took up wet.",
      ]
    }

    tab.click("Throw the next load")
    expect (saved_drill(tab).deal.question.pot().shrinkage >= 18) == is_exaggerated
    tab.close()
  }
}

// The miss that Size in general reports, as a percentage. It's none if it's too soon to say.
fn miss_in_general(tab: BrowserTab) -> Int? {
  said = card(tab, "overall")
  if said[0].starts_with("No steady bias") { return 0 }
  size = try (try said[1].cut_text(" about ").1).cut('%').0.to_int()
  if said[1].contains("lower") { -size } else { size }
}

// A stretch that's at the end of its slider may have missed by less than the student would have.
fn was_stopped(attempt: Attempt) -> Bool {
  (least, most) = attempt.question.limits()
  attempt.question is :stretch(_) and [least, most].has(attempt.answer)
}

// A miss of a tenth, which is near the least that's reported, is left to the test above.
const steady_misses = [-40, -25, -15, 0, 15, 30, 60]

test "in any clay, Size in general names it, and gives the miss that was made on the pots in it" (
  clay: OwnClay,
  choice: u8,
  seed: Int,
) {
  set_time_limit(5m)
  miss = steady_misses[Int(choice) % steady_misses.size]
  course = knowing_only(clay, 1.0 + F64(miss) / 100.0, seed: seed)
  tab = open_after(
    course.attempts.filter(it => not was_stopped(it)).map(it => (it.question, it.answer))
  )
  look_with(tab, "{clay}%")
  expect miss_in_general(tab) is some(reported) and (reported - miss).abs() <= 3
  expect card(tab, "overall").last() == "An ordinary pot is in a clay that shrinks {clay}%."

  // The plot has no miss at 62, and rises by 60 for each 1 of a miss's logarithm.
  dots = tab.count(css("#cue-overall circle"))
  heights = List.filled_by(dots, at => {
    number_in(tab, "#cue-overall circle:nth-of-type({at + 1})", "cy")
  })

  expect (heights.sum() / F64(dots)).is_near(62.0 - 60.0 * (1.0 + F64(miss) / 100.0).ln(), 1.5)
}

fn answered_correctly(pots: Size, seed: Int) -> Drill {
  drill_in(5, pots, seed, asked => asked.best_answer())
}

test "six right answers in one clay don't clear shrinkage, whichever clay is chosen afterward" {
  course = List
      .filled_by(10, seed => answered_correctly(6, seed))
      .first_where(it => it.attempts.all(attempt => attempt.pot().shrinkage == 5))
    else panic("about half of drills start so")
  tab = open_eye(course, 5)
  expect card(tab, "shrinkage") == ["Not tested yet."]
  for clay in ["Any", "16%"] {
    look_with(tab, clay)
    expect card(tab, "shrinkage") == ["Too soon to say, after 3 forms."]
  }
}

test "forty right answers with 5% chosen do clear shrinkage" {
  tab = open_eye(answered_correctly(40, each(0..10)), 5)
  expect card(tab, "shrinkage") == ["No steady bias, after 4 forms."]
}
