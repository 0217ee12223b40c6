import test_tabs { BrowserTab, css, open_tab, role }
import ../helpers { answer_in_ml, answer_well, read, saved_drill, start_over_in }

with test_tabs

fn choose(tab: BrowserTab, clay: Str) { tab.type("My clay", clay) }

fn chosen(tab: BrowserTab) -> List<Text> { read(tab, ".my-clay option:checked") }

// What the picture says of the asked pot's shrinkage.
fn shrinks(tab: BrowserTab) -> Text { read(tab, ".asked-pot .caption")[1] }

fn verdict(tab: BrowserTab) -> List<Text> { read(tab, ".verdict [role=status] > *") }

fn pass_pot(tab: BrowserTab) {
  answer_well(tab)
  tab.click("Next pot")
}

test "the choice starts at Any, and has each percentage from 5 to 16" {
  tab = open_tab("/")
  expect chosen(tab) == ["Any"]
  expect read(tab, ".my-clay option").join(" ") == "Any 5% 6% 7% 8% 9% 10% 11% 12% 13% 14% 15% 16%"
}

test "a clay counts from the next pot, and leaves the mug on show and its answer as they were" {
  tab = open_tab("/")
  tab.type("Millilitres", "350")
  choose(tab, "15%")
  expect (tab.value("Millilitres"), shrinks(tab)) == ("350", "shrinks 13%")
  tab.click("Fire it and fill it")
  expect verdict(tab)
    == ["Close", "It holds 317 ml.", "You said 350 ml. You saw 10% more room than there is."]

  tab.click("Next pot")
  expect read(tab, "h2")[0].ends_with("be half full?") and shrinks(tab) == "shrinks 15%"
  for _ in 0..2 { pass_pot(tab) }
  expect saved_drill(tab).deal.question is :stretch(_) and shrinks(tab) == "shrinks 15%"
  answer_well(tab)
  expect read(tab, ".grade") == ["Spot on"]
  tab.click("Next pot")
  pass_pot(tab)
  expect read(tab, ".eyebrow") == ["Load 1 · pot 6 of 10"] and shrinks(tab) == "shrinks 15%"
  expect read(tab, ".hint")[0].ends_with("This clay shrinks 15%.")

  tab.click("Notebook")
  expect read(tab, ".log tbody tr:last-child > *")
    == ["1", "mug", "capacity", "10.4 cm", "9.4 cm", "6 mm", "13%", "350 ml", "317 ml", "+10%"]
}

test "a first visit's mug stays as it is through a reload, with nothing saved but the choice" {
  tab = open_tab("/")
  expect tab.stored(:local, "clay") is none
  choose(tab, "8%")
  tab.reload()
  expect (chosen(tab)[0], shrinks(tab)) == ("8%", "shrinks 13%")
  expect tab.stored(:local, "clay") == `{"shrinkage":8}` and tab.stored(:local, "drill") is none
}

test "the choice survives Start over and a reload, and the first mug is in that clay" {
  tab = open_tab("/")
  answer_in_ml(tab, "350")
  choose(tab, "15%")
  start_over_in(tab)
  tab.reload()
  expect chosen(tab) == ["15%"] and chosen(open_tab("/")) == ["15%"]
  expect read(tab, ".asked-pot .caption") == ["Wet porcelain", "shrinks 15%"]
  answer_in_ml(tab, "350")
  expect verdict(tab)
    == ["Some way off", "It holds 296 ml.", "You said 350 ml. You saw 18% more room than there is."]

  mugs = [("8%", "earthenware", 375), ("5%", "earthenware", 413), ("16%", "porcelain", 286)]
  for (clay, body, holds) in mugs {
    choose(tab, clay)
    start_over_in(tab)
    expect read(tab, ".asked-pot .caption") == ["Wet {body}", "shrinks {clay}"]
    answer_in_ml(tab, "350")
    expect read(tab, "h2") == ["It holds {holds} ml."]
  }
}

test "a choice in another tab leaves this one's verdict, and counts for its next pot" {
  (one, other) = (open_tab("/"), open_tab("/"))
  choose(one, "8%")
  for _ in 0..5 { pass_pot(one) }
  answer_well(one)
  before = verdict(one)
  choose(other, "16%")
  expect chosen(one) == ["16%"] and verdict(one) == before
  expect shrinks(one).ends_with(" 8%")
  one.click("Next pot")
  expect read(one, "h2")[0].ends_with("be half full?") and shrinks(one) == "shrinks 16%"

  choose(one, "Any")
  start_over_in(one)
  expect chosen(other) == ["Any"] and shrinks(one) == "shrinks 13%"
  answer_in_ml(one, "350")
  expect read(one, "h2") == ["It holds 317 ml."] and one.count(role(:alert)) == 0
}
