import test_tabs { BrowserTab, css, open_tab }
import ../helpers/clicks {
  number_in, open_planner, plan_names, read, shows_picture_and, size_to, slide,
}
import ../helpers/saves { saved_plans }

with test_tabs

test "each slider changes what the planned pot holds" {
  tab = open_tab("/")
  tab.click("Plan a pot")
  expect read(tab, ".heading") == ["257 ml"]
  tab.type("Wall thickness", "11")
  expect read(tab, ".heading") == ["181 ml"]
  tab.type("Wall thickness", "6")
  tab.type("Height", "130")
  tab.type("Shrinkage", "20")

  // The wet pot's 525 ml, times 0.8 three times over.
  expect read(tab, ".heading") == ["269 ml"] and read(tab, ".kept dd") == ["269 ml"]
  expect read(tab, ".fired-size") == ["Sizes are for the wet pot. It fires to 10.4 cm by 7.0 cm."]
}

test "a new form takes its own size, and keeps the clay and the wall" {
  tab = open_tab("/")
  tab.click("Plan a pot")
  tab.type("Belly width", "70")
  tab.type("Shrinkage", "15")
  tab.type("Throw a", "bottle")
  expect read(tab, ".size strong") == ["19.5 cm", "11.0 cm", "6 mm", "15%", "0 mm"]
  expect (tab.value("Height"), tab.value("Belly width")) == ("195", "110")
}

test "the picture fills to the line, and is headed with what the pot serves" {
  tab = open_planner()
  expect tab.value("Room at the top") == "0" and tab.count(css(".line")) == 0
  expect read(tab, ".amounts dd") == ["257 ml", "257 ml"]
  expect number_in(tab, ".water", "y") == -95.0
  slide(tab, [("Room at the top", 10)])
  expect read(tab, ".heading") == ["223 ml"] and read(tab, ".amounts dd") == ["223 ml", "257 ml"]
  expect (number_in(tab, ".water", "y"), number_in(tab, ".line line", "y1")) == (-83.0, -83.0)
  slide(tab, [("Shrinkage", 20), ("Room at the top", 8)])
  expect read(tab, ".heading") == ["172 ml"] and read(tab, ".amounts dd") == ["172 ml", "193 ml"]
  expect number_in(tab, ".water", "y") == -85.0
}

test "the water stands at the line even in a neck where a millilitre is several millimetres" {
  tab = open_planner()
  tab.type("Throw a", "bottle")
  slide(tab, [("Wall thickness", 12), ("Room at the top", 15)])
  expect number_in(tab, ".water", "y") == -177.0
}

test "a pot that serves nothing is drawn empty" {
  tab = open_planner()
  slide(tab, [("Room at the top", 30)])
  tab.type("Throw a", "round bowl")
  slide(tab, [("Height", 45), ("Wall thickness", 12), ("Shrinkage", 20)])
  expect read(tab, ".heading") == ["0 ml"] and read(tab, ".amounts dd") == ["0 ml", "151 ml"]
  expect tab.count(css(".water, .surface, .line")) == 0
}

test "the wheel's figures are of the wet pot, and the clay is that of its walls and floor" {
  tab = open_planner()
  expect read(tab, ".at-the-wheel p") == ["The clay leaves out trimmings and any handle."]
  slide(tab, [("Height", 109), ("Belly width", 101), ("Room at the top", 10)])
  expect read(tab, ".at-the-wheel dd") == ["10.3 cm", "8.7 cm", "420 g"]
  expect read(tab, ".losses .clay dd") == ["−218 ml"]
  expect read(tab, ".at-the-wheel p") == [
    "The clay leaves out trimmings and any handle. The fill line is 12 mm down the wet pot, which leaves 10 mm once it’s fired.",
  ]
}

// Thirty of the widest names that there are, some as one word and some as several.
fn long_names() -> List<Text> {
  List.filled_by(
    30,
    at => "{at + 10}" + if at % 2 == 0 { "W".repeat(38) } else { " Wide mug".repeat(4) + "WW" },
  )
}

// The largest moon jar has the longest figures.
fn open_crowded(width: Int) -> BrowserTab {
  tab = open_planner()
  tab.resize(width, 800)
  jar = Pot { form: :jar, height: 221, belly: 202, wall: 3, shrinkage: 5 }
  tab.store(:local, "plans", saved_plans(long_names(), jar))
  tab.click("Open {long_names()[29]}")
  tab
}

// The parts that lie over another, stick out of the panel, or are too narrow for their words.
fn spoiled(tab: BrowserTab, parts: [Text]) -> List<Text> {
  panel = tab.bounding_box(css(".planner"))
  boxes = parts.map(part => tab.bounding_box(css(part)))
  var found = List<Text>()
  for at, box in boxes {
    if boxes[..at].any(other => other.overlaps(box))
        or box.x < panel.x
        or box.x + box.width > panel.x + panel.width
        or tab.overflows_horizontally(css(parts[at])) {
      found.push(parts[at])
    }
  }

  found
}

fn children_of(tab: BrowserTab, parent: Str) -> List<Text> {
  List.filled_by(tab.count(css("{parent} > *")), at => "{parent} > :nth-child({at + 1})")
}

test "with 30 long names, nothing overlaps or is cut off" {
  set_time_limit(3m)
  for width in [390, 1280] {
    tab = open_crowded(width)
    size_to(tab, "600", "both")
    tab.click("Keep this plan")
    expect not tab.overflows_horizontally(css("dialog"))
    tab.click("Replace it")
    expect plan_names(tab).size == 30

    // The field has room for 40 ordinary characters. With wider ones it scrolls, as any field does.
    tab.type("Name", "Large moon jar for the hotel’s reception")
    for whole in ["html", ".planner", ".plans"] {
      expect not tab.overflows_horizontally(css(whole))
    }

    groups = [
      ".planner", ".amounts", ".wanted", ".ways", ".at-the-wheel dl", ".keeping", ".keeping form",
    ]
    for group in groups { expect spoiled(tab, children_of(tab, group)) == [] }
    for row in children_of(tab, ".plans tbody") { expect spoiled(tab, children_of(tab, row)) == [] }
    expect spoiled(tab, children_of(tab, ".plans tbody")) == []
    tab.close()
  }
}

test "with 30 plans, the picture stays in sight while the pot is sized or slid" {
  set_time_limit(3m)
  for width in [390, 1280] {
    tab = open_crowded(width)

    // Opening the last plan has come back up to the sliders.
    expect shows_picture_and(tab, "Height", 800)
    tab.type("Amount wanted", "12")
    for control in ["Size by both", "Size by height", "Room at the top", "Belly width", "Height"] {
      tab.focus("Delete {long_names()[29]}")
      tab.focus(control)
      tab.press(if control.starts_with("Size") { "enter" } else { "right" })
      expect shows_picture_and(tab, control, 800)
    }

    tab.close()
  }
}

test "on a phone, a refusal is in sight of the button that led to it" {
  tab = open_planner()
  tab.resize(390, 800)
  size_to(tab, "500", "height")
  expect shows_picture_and(tab, css(".order p"), 800)
  tab.click("Keep this plan")
  expect shows_picture_and(tab, css(".keeping [role=status] p"), 800)
}
