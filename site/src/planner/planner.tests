import test_tabs { css, open_tab }
import ../helpers { read }

with test_tabs

test "each slider changes what the planned pot holds" {
  tab = open_tab("/")
  tab.click("Plan a pot")
  expect read(tab, ".heading") == ["257 ml"]
  tab.type("Wall thickness", "11")
  expect read(tab, ".heading") == ["181 ml"]
  tab.type("Wall thickness", "6")
  tab.type("Height", "130")
  tab.type("Shrinkage", "20")

  // The wet pot's 525 ml, times 0.8 three times over.
  expect read(tab, ".heading") == ["269 ml"] and read(tab, ".kept dd") == ["269 ml"]
  expect read(tab, ".fired-size") == ["Sizes are for the wet pot. It fires to 10.4 cm by 7.0 cm."]
}

test "a new form takes its own size, and keeps the clay and the wall" {
  tab = open_tab("/")
  tab.click("Plan a pot")
  tab.type("Belly width", "70")
  tab.type("Shrinkage", "15")
  tab.type(css("select"), "bottle")
  expect read(tab, ".size strong") == ["19.5 cm", "11.0 cm", "6 mm", "15%"]
  expect (tab.value("Height"), tab.value("Belly width")) == ("195", "110")
}
