// What Your eye says to a potter who has chosen a clay.
import json
import test_tabs { BrowserTab, css }
import ../helpers { answer_as_if_in, choose, drill_in, number_in, open_saved, read, show_eye }
import ../rules/drill { Drill }
import ../rules/pot { OwnClay }

with test_tabs

// Forty pots, by a student who knows only this clay.
fn knowing_only(clay: OwnClay, factor: F64, seed: Int = 1) -> Drill {
  drill_in(clay, 40, seed, asked => answer_as_if_in(clay, asked, factor))
}

fn look_with(tab: BrowserTab, clay: Str) {
  tab.click("Drill")
  choose(tab, clay)
  show_eye(tab)
}

fn open_eye(course: Drill, clay: OwnClay) -> BrowserTab {
  tab = open_saved(json.encode(course))
  look_with(tab, "{clay}%")
  tab
}

// What a card says of its cue, without the plot, the forms and the advice.
fn card(tab: BrowserTab, cue: Str) -> List<Text> {
  read(tab, "#cue-{cue} :is(strong, p:not(.advice))")
}

const blind_to_shrinkage = "You allow too little for a clay that shrinks a lot."

test "a student who's a tenth under in their clay of 5% is told so" {
  tab = open_eye(knowing_only(5, 0.9), 5)
  expect card(tab, "overall") == [
    "You see less room than there is.",
    "On an ordinary pot, your estimate is about 10% lower than it should be.",
    "An ordinary pot is in a clay that shrinks 5%.",
  ]

  expect card(tab, "shrinkage")[0] == blind_to_shrinkage
}

test "a student who's a fifth over in their clay of 16% is told so" {
  expect card(open_eye(knowing_only(16, 1.2), 16), "overall") == [
    "You see more room than there is.",
    "On an ordinary pot, your estimate is about 20% higher than it should be.",
    "An ordinary pot is in a clay that shrinks 16%.",
  ]
}

test "a student who's spot on in their own clay has no bias in general, but one on shrinkage" {
  for clay in [5, 8] {
    tab = open_eye(knowing_only(clay, 1.0), clay)
    expect card(tab, "overall")
      == ["No steady bias, after 8 forms.", "An ordinary pot is in a clay that shrinks {clay}%."]
    expect read(tab, ".finding strong") == [blind_to_shrinkage]
    tab.close()
  }
}

// The miss that Size in general reports, as a percentage. It's none if it's too soon to say.
fn miss_in_general(tab: BrowserTab) -> Int? {
  said = card(tab, "overall")
  if said[0].starts_with("No steady bias") { return 0 }
  size = try (try said[1].cut_text(" about ").1).cut('%').0.to_int()
  if said[1].contains("lower") { -size } else { size }
}

// A miss of a tenth, which is near the least that's reported, is left to the test above.
const steady_misses = [-40, -25, -15, 0, 15, 30, 60]

test "in any clay, Size in general names it, and gives the miss that was made on the pots in it" (
  clay: OwnClay,
  choice: u8,
  seed: Int,
) {
  set_time_limit(5m)
  miss = steady_misses[Int(choice) % steady_misses.size]
  tab = open_eye(knowing_only(clay, 1.0 + F64(miss) / 100.0, seed: seed), clay)
  expect miss_in_general(tab) is some(reported) and (reported - miss).abs() <= 3
  expect card(tab, "overall").last() == "An ordinary pot is in a clay that shrinks {clay}%."

  // The plot has no miss at 62, and rises by 60 for each 1 of a miss's logarithm.
  dots = tab.count(css("#cue-overall circle"))
  heights = List.filled_by(dots, at => {
    number_in(tab, "#cue-overall circle:nth-of-type({at + 1})", "cy")
  })

  expect (heights.sum() / F64(dots)).is_near(62.0 - 60.0 * (1.0 + F64(miss) / 100.0).ln(), 1.5)
}
