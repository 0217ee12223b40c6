import test_tabs { css, open_tab }
import ../helpers { number_in, open_planner, read, slide }

with test_tabs

test "each slider changes what the planned pot holds" {
  tab = open_tab("/")
  tab.click("Plan a pot")
  expect read(tab, ".heading") == ["257 ml"]
  tab.type("Wall thickness", "11")
  expect read(tab, ".heading") == ["181 ml"]
  tab.type("Wall thickness", "6")
  tab.type("Height", "130")
  tab.type("Shrinkage", "20")

  // The wet pot's 525 ml, times 0.8 three times over.
  expect read(tab, ".heading") == ["269 ml"] and read(tab, ".kept dd") == ["269 ml"]
  expect read(tab, ".fired-size") == ["Sizes are for the wet pot. It fires to 10.4 cm by 7.0 cm."]
}

test "a new form takes its own size, and keeps the clay and the wall" {
  tab = open_tab("/")
  tab.click("Plan a pot")
  tab.type("Belly width", "70")
  tab.type("Shrinkage", "15")
  tab.type("Throw a", "bottle")
  expect read(tab, ".size strong") == ["19.5 cm", "11.0 cm", "6 mm", "15%", "0 mm"]
  expect (tab.value("Height"), tab.value("Belly width")) == ("195", "110")
}

test "the picture fills to the line, and is headed with what the pot serves" {
  tab = open_planner()
  expect tab.value("Room at the top") == "0" and tab.count(css(".line")) == 0
  expect read(tab, ".amounts dd") == ["257 ml", "257 ml"]
  expect number_in(tab, ".water", "y") == -95.0
  slide(tab, [("Room at the top", 10)])
  expect read(tab, ".heading") == ["223 ml"] and read(tab, ".amounts dd") == ["223 ml", "257 ml"]
  expect (number_in(tab, ".water", "y"), number_in(tab, ".line line", "y1")) == (-83.0, -83.0)
  slide(tab, [("Shrinkage", 20), ("Room at the top", 8)])
  expect read(tab, ".heading") == ["172 ml"] and read(tab, ".amounts dd") == ["172 ml", "193 ml"]
  expect number_in(tab, ".water", "y") == -85.0
}

test "the water stands at the line even in a neck where a millilitre is several millimetres" {
  tab = open_planner()
  tab.type("Throw a", "bottle")
  slide(tab, [("Wall thickness", 12), ("Room at the top", 15)])
  expect number_in(tab, ".water", "y") == -177.0
}

test "a pot that serves nothing is drawn empty" {
  tab = open_planner()
  slide(tab, [("Room at the top", 30)])
  tab.type("Throw a", "round bowl")
  slide(tab, [("Height", 45), ("Wall thickness", 12), ("Shrinkage", 20)])
  expect read(tab, ".heading") == ["0 ml"] and read(tab, ".amounts dd") == ["0 ml", "151 ml"]
  expect tab.count(css(".water, .surface, .line")) == 0
}

test "the wheel's figures are of the wet pot, and the clay is that of its walls and floor" {
  tab = open_planner()
  expect read(tab, ".at-the-wheel p") == ["The clay leaves out trimmings and any handle."]
  slide(tab, [("Height", 109), ("Belly width", 101), ("Room at the top", 10)])
  expect read(tab, ".at-the-wheel dd") == ["10.3 cm", "8.7 cm", "420 g"]
  expect read(tab, ".losses .clay dd") == ["−218 ml"]
  expect read(tab, ".at-the-wheel p") == [
    "The clay leaves out trimmings and any handle. The fill line is 12 mm down the wet pot, which leaves 10 mm once it’s fired.",
  ]
}
