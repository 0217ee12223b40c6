// The card for size in general, which is about the clay that's chosen.
import json
import test_tabs { BrowserTab, css, open_tab }
import ../helpers/clicks { card, drill_and_notebook, look_with, number_in, open_eye, read }
import ../helpers/saves { open_after, open_saved }
import ../helpers/students { answer_as_if_in, drill_in }
import ../rules/drill { Attempt, Drill }
import ../rules/pot { OwnClay }

with test_tabs

// Forty pots, by a student who knows only this clay.
fn knowing_only(clay: OwnClay, factor: F64, seed: Int = 1) -> Drill {
  drill_in(clay, 40, seed, asked => answer_as_if_in(clay, asked, factor))
}

const blind_to_shrinkage = "You allow too little for a clay that shrinks a lot."

test "a student who's a tenth under in their clay of 5% is told so" {
  tab = open_eye(knowing_only(5, 0.9), 5)
  expect card(tab, "overall") == [
    "You see less room than there is.",
    "On an ordinary pot, your estimate is about 10% lower than it should be.",
    "An ordinary pot is in a clay that shrinks 5%.",
  ]

  expect card(tab, "shrinkage")[0] == blind_to_shrinkage
}

test "a student who's a fifth over in their clay of 16% is told so" {
  expect card(open_eye(knowing_only(16, 1.2), 16), "overall") == [
    "You see more room than there is.",
    "On an ordinary pot, your estimate is about 20% higher than it should be.",
    "An ordinary pot is in a clay that shrinks 16%.",
  ]
}

test "a student who's spot on in their own clay has no bias in general, but one on shrinkage" {
  for clay in [5, 8] {
    tab = open_eye(knowing_only(clay, 1.0), clay)
    expect card(tab, "overall")[0].starts_with("No steady bias, after ")
    expect card(tab, "overall")[1] == "An ordinary pot is in a clay that shrinks {clay}%."
    expect read(tab, ".finding strong") == [blind_to_shrinkage]
    tab.close()
  }
}

test "the rule of thumb changes from three fifths to half at 9%, and to two fifths at 15%" {
  tab = open_tab("/")
  for (clay, share) in [(8, "three fifths"), (9, "half"), (14, "half"), (15, "two fifths")] {
    look_with(tab, "{clay}%")
    expect read(tab, "#cue-overall .advice") == [
      "With ordinary walls and {clay}% shrinkage, a pot holds about {share} of the space that it took up wet.",
    ]
  }
}

test "another clay reads the same answers afresh, and the first brings back its findings" {
  // Each clay is given with the miss in general that was recorded for its answers, read with Any.
  for (clay, in_general) in [(5, 26), (8, 15)] {
    course = knowing_only(clay, 1.0)
    tab = open_saved(json.encode(course))
    tab.set_reduced_motion(true)
    tab.click("Unload the kiln")
    tab.click("Throw the next load")
    (saved, before) = (tab.stored(:local, "drill"), drill_and_notebook(tab))
    look_with(tab, "{clay}%")
    first_findings = read(tab, ".cue")
    look_with(tab, "Any")
    expect card(tab, "overall")[2] == "An ordinary pot is in a clay that shrinks 12%."
    expect read(tab, ".finding p") == [
      "On an ordinary pot, your estimate is about {in_general}% higher than it should be.",
      "With 5 points more shrinkage, your estimate ends up about 19% higher than it should be.",
    ]

    expect drill_and_notebook(tab) == before
    look_with(tab, "{clay}%")
    expect read(tab, ".cue") == first_findings and read(tab, ".badge") == ["1 bias"]
    expect drill_and_notebook(tab) == before and tab.stored(:local, "drill") == saved
    tab.close()
  }
}

// The miss that Size in general reports, as a percentage. It's none if it's too soon to say.
fn miss_in_general(tab: BrowserTab) -> Int? {
  said = card(tab, "overall")
  if said[0].starts_with("No steady bias") { return 0 }
  size = try (try said[1].cut_text(" about ").1).cut('%').0.to_int()
  if said[1].contains("lower") { -size } else { size }
}

// A stretch that's at the end of its slider may have missed by less than the student would have.
fn was_stopped(attempt: Attempt) -> Bool {
  (least, most) = attempt.question.limits()
  attempt.question is :stretch(_) and [least, most].has(attempt.answer)
}

// A miss of a tenth, which is near the least that's reported, is left to the test above.
const steady_misses = [-40, -25, -15, 0, 15, 30, 60]

test "in any clay, Size in general names it, and gives the miss that was made on the pots in it" (
  clay: OwnClay,
  choice: u8,
  seed: Int,
) {
  set_time_limit(5m)
  miss = steady_misses[Int(choice) % steady_misses.size]
  course = knowing_only(clay, 1.0 + F64(miss) / 100.0, seed: seed)
  tab = open_after(
    course.attempts.filter(it => not was_stopped(it)).map(it => (it.question, it.answer))
  )
  look_with(tab, "{clay}%")
  expect miss_in_general(tab) is some(reported) and (reported - miss).abs() <= 3
  expect card(tab, "overall").last() == "An ordinary pot is in a clay that shrinks {clay}%."

  // The plot has no miss at 62, and rises by 60 for each 1 of a miss's logarithm.
  dots = tab.count(css("#cue-overall circle"))
  heights = List.filled_by(dots, at => {
    number_in(tab, "#cue-overall circle:nth-of-type({at + 1})", "cy")
  })

  expect (heights.sum() / F64(dots)).is_near(62.0 - 60.0 * (1.0 + F64(miss) / 100.0).ln(), 1.5)
}
