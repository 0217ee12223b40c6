// Choosing a clay, and the pots that are then dealt.
import test_tabs { BrowserTab, css, open_tab, role }
import ../helpers/clicks {
  answer_control, answer_in_ml, answer_well, choose, drill_and_notebook, keep_as, read, show_eye,
  shows_picture_and, start_over_in,
}
import ../helpers/saves { open_after, open_at, saved_after, saved_drill, saved_plans }
import ../helpers/students { times_the_truth, twins }
import ../rules/form { Form }
import ../rules/pot { Feature, Pot }
import ../rules/question { Question, Stretch }

with test_tabs

fn chosen(tab: BrowserTab) -> List<Text> { read(tab, ".my-clay option:checked") }

// What the picture says of the asked pot's shrinkage.
fn shrinks(tab: BrowserTab) -> Text { read(tab, ".asked-pot .caption")[1] }

fn verdict(tab: BrowserTab) -> List<Text> { read(tab, ".verdict [role=status] > *") }

fn pass_pot(tab: BrowserTab) {
  answer_well(tab)
  tab.click("Next pot")
}

test "the choice starts at Any, and has each percentage from 5 to 16" {
  tab = open_tab("/")
  expect chosen(tab) == ["Any"]
  expect read(tab, ".my-clay option").join(" ") == "Any 5% 6% 7% 8% 9% 10% 11% 12% 13% 14% 15% 16%"
}

test "a clay counts from the next pot, and leaves the mug on show and its answer as they were" {
  tab = open_tab("/")
  tab.type("Millilitres", "350")
  choose(tab, "15%")
  expect (tab.value("Millilitres"), shrinks(tab)) == ("350", "shrinks 13%")
  tab.click("Fire it and fill it")
  expect verdict(tab)
    == ["Close", "It holds 317 ml.", "You said 350 ml. You saw 10% more room than there is."]

  tab.click("Next pot")
  expect read(tab, "h2")[0].ends_with("be half full?") and shrinks(tab) == "shrinks 15%"
  for _ in 0..2 { pass_pot(tab) }
  expect saved_drill(tab).deal.question is :stretch(_) and shrinks(tab) == "shrinks 15%"
  answer_well(tab)
  expect read(tab, ".grade") == ["Spot on"]
  tab.click("Next pot")
  pass_pot(tab)
  expect read(tab, ".eyebrow") == ["Load 1 · pot 6 of 10"] and shrinks(tab) == "shrinks 15%"
  expect read(tab, ".hint")[0].ends_with("This clay shrinks 15%.")

  tab.click("Notebook")
  expect read(tab, ".log tbody tr:last-child > *")
    == ["1", "mug", "capacity", "10.4 cm", "9.4 cm", "6 mm", "13%", "350 ml", "317 ml", "+10%"]
}

test "a first visit's mug stays as it is through a reload, with nothing saved but the choice" {
  tab = open_tab("/")
  expect tab.stored(:local, "clay") is none
  choose(tab, "8%")
  tab.reload()
  expect (chosen(tab)[0], shrinks(tab)) == ("8%", "shrinks 13%")
  expect tab.stored(:local, "clay") == `{"shrinkage":8}` and tab.stored(:local, "drill") is none
}

test "the choice survives Start over and a reload, and the first mug is in that clay" {
  set_time_limit(2m)
  tab = open_tab("/")
  answer_in_ml(tab, "350")
  choose(tab, "15%")
  start_over_in(tab)
  tab.reload()
  expect chosen(tab) == ["15%"] and chosen(open_tab("/")) == ["15%"]
  expect read(tab, ".asked-pot .caption") == ["Wet porcelain", "shrinks 15%"]
  answer_in_ml(tab, "350")
  expect verdict(tab)
    == ["Some way off", "It holds 296 ml.", "You said 350 ml. You saw 18% more room than there is."]

  mugs = [
    ("5%", "earthenware", 413), ("8%", "earthenware", 375), ("9%", "earthenware", 363),
    ("10%", "stoneware", 351), ("14%", "stoneware", 306), ("16%", "porcelain", 286),
  ]
  for (clay, body, holds) in mugs {
    choose(tab, clay)
    start_over_in(tab)
    expect read(tab, ".asked-pot .caption") == ["Wet {body}", "shrinks {clay}"]
    answer_in_ml(tab, "350")
    expect read(tab, "h2") == ["It holds {holds} ml."]
  }
}

test "a choice in another tab leaves this one's verdict, and counts for its next pot" {
  (one, other) = (open_tab("/"), open_tab("/"))
  choose(one, "8%")
  for _ in 0..5 { pass_pot(one) }
  answer_well(one)
  before = verdict(one)
  choose(other, "16%")
  expect chosen(one) == ["16%"] and verdict(one) == before
  expect shrinks(one).ends_with(" 8%")
  one.click("Next pot")
  expect read(one, "h2")[0].ends_with("be half full?") and shrinks(one) == "shrinks 16%"

  choose(one, "Any")
  start_over_in(one)
  expect chosen(other) == ["Any"] and shrinks(one) == "shrinks 13%"
  answer_in_ml(one, "350")
  expect read(one, "h2") == ["It holds 317 ml."] and one.count(role(:alert)) == 0
}

// What the picture says of the clay of each pot in a pair.
fn pair_clays(tab: BrowserTab) -> List<Text> {
  read(tab, ".known-pot .caption") + read(tab, ".asked-pot .caption")
}

test "both pots are in the chosen clay when the twin is taller" {
  set_time_limit(2m)
  tab = open_tab("/")
  choose(tab, "8%")
  for _ in 0..80 {
    if tab.is_visible("The twin is taller. Everything else is the same.") { break }
    answer_well(tab)
    for _ in 0..2 {
      if saved_drill(tab).stage != :asking { tab.click(css(".panel button")) }
    }
  }

  expect read(tab, ".hint") == ["The twin is taller. Everything else is the same."]
  expect pair_clays(tab) == ["Wet earthenware", "shrinks 8%", "Wet earthenware", "shrinks 8%"]
}

// Twins with more of a feature are answered too high, and those with less too low.
fn misjudging(feature: Feature, less: Int, more: Int, count: Size) -> List<(Question, Int)> {
  List.filled_by(count, at => {
    (size, factor) = if at % 2 == 0 { (more, 1.4) } else { (less, 0.7) }
    times_the_truth(twins(Pot.usual(Form.all[at / 2 % Form.all.size]), feature, size), factor)
  })
}

test "a clay that's chosen at the kiln is that of a pot that exaggerates wall thickness" {
  tab = open_after(misjudging(:wall, 3, 10, 10))
  tab.click("Unload the kiln")
  choose(tab, "8%")
  tab.click("Throw the next load")
  expect read(tab, ".aim") == ["Exaggerated for you: wall thickness"]
  expect shrinks(tab) == "shrinks 8%" and saved_drill(tab).deal.question.pot().wall >= 11
}

test "a pot that's labelled as exaggerating shrinkage does, whatever clay is chosen" {
  tab = open_after(misjudging(:shrinkage, 7, 17, 10))
  choose(tab, "8%")
  for control in ["Unload the kiln", "Throw the next load"] { tab.click(control) }
  expect read(tab, ".aim") == ["Exaggerated for you: shrinkage"]
  expect shrinks(tab) is "shrinks 18%" | "shrinks 19%" | "shrinks 20%"
}

fn findings(tab: BrowserTab) -> List<Text> {
  show_eye(tab)
  found = read(tab, ".finding, .standing")
  tab.click("Drill")
  found
}

test "a drill with no saved choice opens with Any, and choosing changes no answer or plan" {
  (drill_save, plans_save) = (saved_after(misjudging(:wall, 3, 10, 25)), saved_plans(["Cup"]))
  tab = open_tab("/")
  tab.set_reduced_motion(true)
  tab.store(:local, "drill", drill_save)
  tab.store(:local, "plans", plans_save)
  tab.reload()
  expect chosen(tab) == ["Any"] and read(tab, ".badge") == ["1 bias"]
  expect read(tab, ".eyebrow") == ["Load 3 · pot 5 of 10"]
  before = (drill_and_notebook(tab), findings(tab))
  choose(tab, "5%")
  expect chosen(tab) == ["5%"] and (drill_and_notebook(tab), findings(tab)) == before
  expect tab.stored(:local, "drill") == drill_save and tab.stored(:local, "plans") == plans_save

  tab.reload()
  tab.click("Plan a pot")
  expect tab.value("Shrinkage") == "12" and read(tab, ".amounts dd")[0] == "257 ml"
  tab.type("Shrinkage", "9")
  tab.click("Open Cup")
  expect tab.value("Shrinkage") == "12"
  tab.type("Shrinkage", "9")
  keep_as(tab, "Beaker")
  tab.click("Drill")
  expect chosen(tab) == ["5%"]
}

test "a line or a stretch that's being worked on stays, whichever tab chooses" {
  stretch = Question.stretch(Stretch { start: Pot.usual(:mug), pull: :up, target: 400 })
  for asked in [Question.half_line(Pot.usual(:jug)), stretch] {
    (one, other) = (open_at(asked), open_tab("/"))
    one.type(css(".slider input"), "110")
    choose(one, "5%")
    choose(other, "16%")
    expect one.value(css(".slider input")) == "110"
    one.click("Fire it and fill it")
    expect saved_drill(one).attempts.map(it => (it.question, it.answer)) == [(asked, 110)]
    for tab in [one, other] { tab.close() }
  }
}

test "choosing leaves an unreadable drill and unreadable plans as they are" {
  tab = open_tab("/")
  for key in ["drill", "plans"] { tab.store(:local, key, "damaged") }
  choose(tab, "8%")
  tab.reload()
  expect tab.count(role(:alert)) == 2 and chosen(tab) == ["8%"] and shrinks(tab) == "shrinks 13%"
  expect tab.stored(:local, "drill") == "damaged" and tab.stored(:local, "plans") == "damaged"
}

test "a saved choice that can't be read is Any, and costs no answers" {
  tab = open_tab("/")
  answer_in_ml(tab, "350")
  for damaged in [`{"shrinkage":4}`, `{"shrinkage":17}`, "damaged"] {
    choose(tab, "8%")
    tab.store(:local, "clay", damaged)
    tab.reload()
    expect chosen(tab) == ["Any"] and read(tab, ".shelf strong") == ["+10%"]
  }
}

// Brings the choice into sight, and checks that it's whole and lies over nothing.
fn expect_in_reach(tab: BrowserTab, width: Int) {
  tab.focus("My clay")
  field = tab.bounding_box("My clay")
  expect field.y >= 0.0 and field.y + field.height <= 800.0
  parts = ["label", "select", "small"].map(part => tab.bounding_box(css(".my-clay {part}")))
  others = [".stage", ".panel", ".shelf"].map(part => tab.bounding_box(css(part)))
  for at, part in parts {
    expect part.x >= 0.0 and part.x + part.width <= F64(width)
    expect not (others + parts[..at]).any(other => other.overlaps(part))
  }

  expect not tab.overflows_horizontally(css("html"))
}

test "on a phone and on a desk, the choice is in reach at every stage of a load" {
  set_time_limit(3m)
  for width in [390, 1280] {
    tab = open_tab("/", browser: "{width}")
    tab.resize(width, 800)
    tab.set_reduced_motion(true)
    for place in 1..=10 {
      expect_in_reach(tab, width)
      choose(tab, "{place + 4}%")
      expect shows_picture_and(tab, answer_control(), 800)
      answer_well(tab)
      expect_in_reach(tab, width)
      expect shows_picture_and(tab, css(".panel button"), 800)
      tab.click(css(".panel button"))
    }

    expect_in_reach(tab, width)
    choose(tab, "16%")
    tab.click("Throw the next load")
    expect shrinks(tab) == "shrinks 16%"
    tab.close()
  }
}
