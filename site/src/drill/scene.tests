import test_tabs { BrowserTab, css, wait }
import ../helpers/clicks { answer_in_ml, number_in, read }
import ../helpers/saves { open_after, open_at, saved_after }
import ../helpers/students { twins }
import ../rules/dealer
import ../rules/form { Form }
import ../rules/pot { Feature, any_clay }
import ../rules/profile
import ../rules/question { Stretch }

with test_tabs

// This mug is 89 mm deep, shrinks 12%, and then holds 257 ml.
fn mug() -> Pot { Pot.usual(:mug) }

test "a pot is drawn to the same scale as the hand" {
  tab = open_at(:capacity(Pot.usual(:bottle)))
  hand = tab.bounding_box(css(".hand .measure"))
  cut = tab.bounding_box(css(".cut"))
  expect (cut.height / hand.height).is_near(195.0 / 180.0, 0.01)
  expect (cut.width / hand.height).is_near(110.0 / 180.0, 0.01)
}

test "the wall is drawn as thick as it is" {
  tab = open_at(:capacity(Pot { ..Pot.usual(:jar), wall: 11 }))
  (cut, hollow) = (tab.bounding_box(css(".cut")), tab.bounding_box(css(".hollow")))
  expect (hollow.width / cut.width).is_near((135.0 - 22.0) / 135.0, 0.01)
}

test "the pot shrinks first and then fills, and too much water spills" {
  tab = open_at(:capacity(mug()))
  expect tab.attribute(css(".shrinking"), "transform") == "scale(1)"
  expect not tab.screen().contains("257")
  answer_in_ml(tab, "400")
  wait(1s)
  expect tab.count(css(".water")) == 0
  wait(700ms)
  expect tab.attribute(css(".shrinking"), "transform") == "scale(0.88)"
  expect 0.0 < number_in(tab, ".water", "height") < 89.0 and tab.count(css(".stream")) == 1
  wait(2s)
  expect (number_in(tab, ".water", "y"), number_in(tab, ".water", "height")) == (-95.0, 89.0)
  expect read(tab, ".heading") == ["257 ml"] and read(tab, ".line") == ["143 ml spilled"]
  expect tab.count(css(".puddle")) == 1 and tab.count(css(".stream")) == 0
}

test "too little water leaves a line where it came to" {
  tab = open_at(:capacity(mug()))
  answer_in_ml(tab, "128")
  wait(3s)
  expect read(tab, ".heading") == ["257 ml"] and read(tab, ".line") == ["128 ml"]

  // Half of a mug comes about half way up: 6 mm of floor, and 43 mm of water.
  expect number_in(tab, ".line line", "y1").is_near(-49.0, 1.0)
  expect tab.count(css(".puddle")) == 0
}

test "a half-full line is shown against half of the water" {
  tab = open_at(:half_line(Pot.usual(:flared_bowl)))
  tab.type("Height of the line", "40")
  tab.click("Fire it and fill it")
  wait(3s)
  expect read(tab, ".heading") == ["190 ml"]
  expect number_in(tab, ".water", "height").is_near(59.0, 0.6)
  expect number_in(tab, ".line line", "y1") == -46.0
}

test "it's the stretched pot that gets the target's water" {
  tab = open_at(:stretch(Stretch { start: mug(), pull: :up, target: 400 }))
  tab.type("Height", "130")
  tab.click("Fire it and fill it")
  wait(3s)
  expect read(tab, ".heading") == ["358 ml"] and read(tab, ".line") == ["42 ml spilled"]
  expect number_in(tab, ".water", "y") == -130.0
}

test "each of a pair shrinks by its own clay's rate" {
  tab = open_at(twins(mug(), :shrinkage, 20))
  expect read(tab, ".heading") == ["Will hold 257 ml", "Its twin"]
  answer_in_ml(tab, "193")
  wait(3s)
  expect tab.attribute(css(".known-pot .shrinking"), "transform") == "scale(0.88)"
  expect tab.attribute(css(".asked-pot .shrinking"), "transform") == "scale(0.8)"

  // The wet mug's 377 ml, times 0.8 three times over.
  expect read(tab, ".heading") == ["257 ml", "193 ml"]
  expect read(tab, ".asked-pot .caption") == ["Fired porcelain", "shrank 20%"]
}

test "going on in the middle of the pour starts the next pot wet and dry" {
  tab = open_at(:capacity(mug()))
  answer_in_ml(tab, "400")
  wait(2s)
  tab.click("Next pot")
  wait(3s)
  expect tab.attribute(css(".shrinking"), "transform") == "scale(1)"
  expect tab.count(css(".water")) == 0
}

test "someone who wants less motion sees the end at once" {
  tab = open_at(:capacity(mug()))
  tab.set_reduced_motion(true)
  answer_in_ml(tab, "2570")
  expect read(tab, ".heading") == ["257 ml"] and read(tab, ".line") == ["2,313 ml spilled"]
  expect read(tab, ".explanation") == [
    "You said 2,570 ml. You saw 10.0 times as much room as there is. That’s so far out that it may be a slip, so it doesn’t count toward a bias.",
  ]
}

test "a pair is drawn and described with just its one difference" {
  differences: [(Feature, Int, Str)] = [
    (:height, 240, "is taller"),
    (:height, 150, "is shorter"),
    (:belly, 150, "has a wider belly"),
    (:belly, 100, "has a narrower belly"),
    (:wall, 11, "has thicker walls"),
    (:wall, 3, "has thinner walls"),
    (:shrinkage, 20, "is of a clay that shrinks more"),
    (:shrinkage, 7, "is of a clay that shrinks less"),
  ]
  vase = Pot.usual(:vase)
  for (feature, size, wording) in differences {
    tab = open_at(twins(vase, feature, size))
    expect read(tab, ".hint") == ["The twin {wording}. Everything else is the same."]

    // The hand is 180 mm long, and everything is measured against it.
    mm = tab.bounding_box(css(".hand .measure")).height / 180.0
    for (place, shown) in [(".known-pot", vase), (".asked-pot", vase.resized(feature, size))] {
      (cut, hollow) =
        (tab.bounding_box(css("{place} .cut")), tab.bounding_box(css("{place} .hollow")))
      expect (cut.height / mm).is_near(F64(shown.height), 1.5)
      expect (cut.width / mm).is_near(F64(shown.belly), 1.5)
      expect ((cut.width - hollow.width) / mm / 2.0).is_near(F64(shown.wall), 0.5)
      expect read(tab, "{place} .caption")[1] == "shrinks {shown.shrinkage}%"
    }

    tab.close()
  }
}

// The label for a spill, or for too little water.
const water_label = ".asked-pot text:not(.heading, .caption)"

// The parts of the picture that the label lies over. A pot is taken a part at a time, since
// its own box takes in the water that's clipped away.
fn under_label(tab: BrowserTab) -> List<Text> {
  label = tab.bounding_box(css(water_label))
  parts: List<Text> = [
    ".hand",
    ".studio > .caption",
    ".known-pot .wet-outline",
    ".known-pot .rim",
    ".known-pot .handle-edge",
    ".known-pot .heading",
    ".asked-pot .heading",
    ".asked-pot .caption:nth-last-of-type(2)",
  ]
  parts.filter(part => tab.count(css(part)) > 0 and tab.bounding_box(css(part)).overlaps(label))
}

// The parts of the spill that the frame cuts off.
fn cut_off(tab: BrowserTab) -> List<Text> {
  frame = tab.bounding_box(css(".studio"))
  parts: List<Text> = [water_label, ".puddle"]
  parts.filter(part => {
    box = tab.bounding_box(css(part))
    box.x < frame.x
      or box.x + box.width > frame.x + frame.width
      or box.y < frame.y
      or box.y + box.height > frame.y + frame.height
  })
}

test "a spill's label is clear of the thumb and of the first bowl, and its water is whole" {
  spills: [(Question, Int, Str)] = [
    (dealer.first(any_clay).question, 700, "383 ml spilled"),
    (twins(Pot.usual(:bowl), :wall, 10), 853, "427 ml spilled"),
  ]
  for (asked, answer, label) in spills {
    tab = open_poured(asked, answer)
    for width in [1280, 390] {
      tab.resize(width, 800)
      expect read(tab, water_label) == [label]
      expect under_label(tab) + cut_off(tab) == []
    }

    tab.close()
  }
}

fn open_poured(asked: Question, answer: Int) -> BrowserTab {
  tab = open_after([(asked, answer)])
  tab.set_reduced_motion(true)
  tab.reload()
  tab
}

// The form's most extreme pots, alone and beside their opposites. The clay that shrinks least
// leaves the least room.
fn extremes(form: Form) -> List<Question> {
  (heights, bellies) = (pot.limits(form, :height), pot.limits(form, :belly))
  var questions = List<Question>()
  for (height, other_height) in [heights, (heights.1, heights.0)] {
    for (belly, other_belly) in [bellies, (bellies.1, bellies.0)] {
      shown = Pot { form, height, belly, wall: 6, shrinkage: 5 }
      questions.push(:capacity(shown))
      questions.push(twins(shown, :height, other_height))
      questions.push(twins(shown, :belly, other_belly))
    }
  }

  questions
}

test "the largest spill from any pot is clear and whole, on a desk and on a phone" {
  set_time_limit(5m)
  tab = open_poured(:capacity(mug()), 700)
  for width in [1280, 390] {
    tab.resize(width, 800)
    for asked in Form.all.flat_map(extremes) {
      tab.store(:local, "drill", saved_after([(asked, 20_000)]))
      expect read(tab, water_label) == ["{(20_000 - asked.best_answer()).with_commas()} ml spilled"]
      expect (asked, under_label(tab) + cut_off(tab)) == (asked, [])
    }
  }
}

test "the label for too little water is clear of the first jar" {
  tab = open_poured(twins(Pot.usual(:jar), :belly, 200), 1050)
  for width in [390, 1280] {
    tab.resize(width, 800)
    expect read(tab, ".asked-pot .heading") == ["1,478 ml"]
    expect read(tab, water_label) == ["1,050 ml"]
    expect under_label(tab) == []
  }
}

test "the label for too little water is clear on any pot, wherever its line is" {
  set_time_limit(10m)
  tab = open_poured(:capacity(mug()), 100)
  for width in [1280, 390] {
    tab.resize(width, 800)
    for asked in Form.all.flat_map(extremes) {
      // The label goes under its line from half way up, so it's tried there as well as at each end.
      inside = asked.pot().inside()
      half_way = profile.millilitres(inside[..inside.size / 2 - 1], asked.pot().fired_scale())
      for answer in [1, half_way, asked.best_answer() - 1] {
        tab.store(:local, "drill", saved_after([(asked, answer)]))
        expect read(tab, water_label) == ["{answer.with_commas()} ml"]
        expect (asked, answer, under_label(tab)) == (asked, answer, [])
      }
    }
  }
}
