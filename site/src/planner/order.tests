import test_tabs { BrowserTab }
import ../helpers/clicks { open_planner, planned_size, read, size_to, slide }
import ../rules/pot { Feature, Pot }
import ../rules/serving { Room }

with test_tabs

fn open_with_room() -> BrowserTab {
  tab = open_planner()
  slide(tab, [("Room at the top", 10)])
  tab
}

// The pot's size, what it serves, and what the page says about the sizing.
fn shown(tab: BrowserTab) -> (Text, Text, Text) {
  (planned_size(tab), read(tab, ".amounts dd")[0], read(tab, ".order p").join(""))
}

test "350 ml by height, by belly or by both, and the sliders still work afterward" {
  tab = open_with_room()
  size_to(tab, "350", "height")
  expect shown(tab)
    == ("140 by 88", "352 ml", "By height, this is the least size that serves 350 ml.")
  slide(tab, [("Height", 139)])
  expect shown(tab) == ("139 by 88", "349 ml", "")
  slide(tab, [("Height", 95)])
  tab.click("Size by belly")
  expect shown(tab)
    == ("95 by 108", "352 ml", "By belly, this is the least size that serves 350 ml.")
  slide(tab, [("Belly width", 88)])
  tab.press_in("Amount wanted", "enter")
  expect shown(tab)
    == ("109 by 101", "358 ml", "By both, this is the least size that serves 350 ml.")
  expect read(tab, ".heading") == ["358 ml"] and read(tab, ".amounts dd")[1] == "405 ml"
  expect read(tab, ".at-the-wheel dd") == ["10.3 cm", "8.7 cm", "420 g"]
}

test "one more millilitre takes one more millimetre" {
  tab = open_planner()
  size_to(tab, "257", "height")
  expect planned_size(tab) == "95 by 88"
  size_to(tab, "258", "height")
  expect planned_size(tab) == "96 by 88"
}

test "a second sizing by both keeps to the first one's proportion" {
  tab = open_with_room()
  size_to(tab, "90", "both")
  expect planned_size(tab) == "74 by 69" and read(tab, ".heading") == ["93 ml"]
  size_to(tab, "350", "both")
  expect planned_size(tab) == "109 by 101"
}

test "an order in ounces is answered in ounces too" {
  tab = open_with_room()
  tab.type("Unit", "US fl oz")
  size_to(tab, "16", "both")
  expect shown(tab)
    == ("119 by 110", "479 ml, or 16.2 oz", "By both, this is the least size that serves 473 ml.")
  expect read(tab, ".heading") == ["479 ml"] and read(tab, ".at-the-wheel dd")[2] == "500 g"
  size_to(tab, "40", "both")
  expect shown(tab).2 == "By both, no size serves 1,183 ml. The most is 879 ml, or 29.7 oz."
}

test "what isn't an amount gets a sentence, and leaves the pot as it was" {
  tab = open_with_room()
  for typed in ["", "0", "350.5", "20001"] {
    size_to(tab, typed, "height")
    expect shown(tab)
      == ("95 by 88", "223 ml", "Type a whole number of millilitres, from 1 to 20,000.")
  }

  tab.type("Unit", "US fl oz")
  for typed in ["12.25", "676.3"] {
    size_to(tab, typed, "both")
    expect planned_size(tab) == "95 by 88"
    expect shown(tab).2 == "Type the ounces with at most one decimal, from 0.1 to 676.2."
  }
}

test "too much leaves the pot and names the most, and too little takes the smallest" {
  tab = open_with_room()
  size_to(tab, "500", "height")
  expect shown(tab)
    == ("95 by 88", "223 ml", "By height, no size serves 500 ml. The most is 413 ml.")
  size_to(tab, "2,000", "both")
  expect shown(tab)
    == ("95 by 88", "223 ml", "By both, no size serves 2,000 ml. The most is 879 ml.")
  size_to(tab, "30", "both")
  expect shown(tab) == ("66 by 61", "59 ml", "By both, even the smallest serves 59 ml.")
}

test "another form keeps the order, and another unit empties the field" {
  tab = open_with_room()
  tab.type("Amount wanted", "350")
  tab.type("Unit", "US fl oz")
  expect tab.value("Amount wanted") == ""
  tab.type("Amount wanted", "12.5")
  tab.type("Throw a", "jug")
  for screen in ["Drill", "Plan a pot"] { tab.click(screen) }
  expect ["Room at the top", "Unit", "Amount wanted"].map(it => tab.value(it))
    == ["10", "oz", "12.5"]
  tab.type("Unit", "ml")
  expect tab.value("Amount wanted") == ""
}

fn open_in_ounces(form: Str) -> BrowserTab {
  tab = open_planner()
  tab.type("Throw a", form)
  tab.type("Unit", "US fl oz")
  tab
}

test "an ounce is less than the smallest mug serves" {
  tab = open_in_ounces("mug")
  size_to(tab, "1", "both")
  expect shown(tab)
    == ("66 by 61", "74 ml, or 2.5 oz", "By both, even the smallest serves 74 ml, or 2.5 oz.")
  expect read(tab, ".at-the-wheel dd") == ["6.0 cm", "4.8 cm", "150 g"]
}

test "a 12 oz mug with 10 mm of room is sized, and its clay weighed out" {
  tab = open_in_ounces("mug")
  slide(tab, [("Room at the top", 10)])
  size_to(tab, "12", "both")
  expect shown(tab)
    == ("109 by 101", "358 ml, or 12.1 oz", "By both, this is the least size that serves 355 ml.")
  expect read(tab, ".amounts dd")[1] == "405 ml"
  expect read(tab, ".at-the-wheel dd") == ["10.3 cm", "8.7 cm", "420 g"]
}

test "the ounces that are named as the most can be ordered, and Serves stays at the nearest" {
  tab = open_in_ounces("mug")
  for (ounces, ml) in [("24", 710), ("21.2", 627)] {
    size_to(tab, ounces, "belly")
    expect shown(tab).2 == "By belly, no size serves {ml} ml. The most is 626 ml, or 21.1 oz."
  }

  size_to(tab, "21.1", "belly")
  expect (shown(tab).0, shown(tab).1) == ("95 by 132", "626 ml, or 21.2 oz")
}

test "the most is the last tenth that would be accepted, even if that's a shade over it" {
  mosts = [
    ("mug", "both", "963 ml, or 32.5 oz"),
    ("tumbler", "height", "375 ml, or 12.6 oz"),
    ("tumbler", "both", "736 ml, or 24.9 oz"),
  ]
  tab = open_in_ounces("mug")
  for (form, way, most) in mosts {
    tab.type("Throw a", form)
    size_to(tab, "100", way)
    expect shown(tab).2 == "By {way}, no size serves 2,957 ml. The most is {most}."
  }

  size_to(tab, "24.9", "both")
  expect planned_size(tab) == "188 by 129"
}

test "a pot that serves nothing at any size has no ounces as its most" {
  tab = open_in_ounces("round bowl")
  slide(tab, [("Height", 45), ("Wall thickness", 12), ("Shrinkage", 20), ("Room at the top", 30)])
  size_to(tab, "100", "belly")
  expect shown(tab).2 == "By belly, no size serves 2,957 ml. The most is 0 ml, or 0.0 oz."
}

// Sizes a copy of the draft to what's typed, and returns the refusal, if there is one.
fn refusal_of(draft: Draft, typed: Str, way: Way) -> Text? {
  var tried = draft
  tried.typed = typed
  found = tried.size(way)
  if found?.pot() is none { sentence(Outcome { way, found }, tried) } else { none }
}

test "whatever the pot, each most that a refusal names can be ordered, and the next amount can't" (
  start: Pot,
  room: Room,
  way: Way,
) {
  set_time_limit(2m)
  var draft = Draft()
  draft.choose_form(start.form)
  for feature in Feature.all { draft.slide(feature, start.size_of(feature)) }
  draft.room = room
  draft.choose_unit(:oz)
  said = refusal_of(draft, "676.2", way) else panic("no pot is so large")
  [.., ml, _, _, oz, _] = said.replace("\u{a0}", " ").words().list() else panic("it names two")

  tenths = oz.replace(".", "").to_int() else panic("not a number")
  expect tenths == 0 or refusal_of(draft, oz, way) is none
  expect refusal_of(draft, "{(tenths + 1) / 10}.{(tenths + 1) % 10}", way) is not none

  draft.choose_unit(:ml)
  millilitres = ml.replace(",", "").to_int() else panic("not a number")
  expect millilitres == 0 or refusal_of(draft, ml, way) is none
  expect refusal_of(draft, "{millilitres + 1}", way) is not none
}
