import test_tabs { BrowserTab, css, open_blank_tab }
import ../helpers/clicks { read }
import ../helpers/saves { open_at }
import ../rules/question { Stretch }

with test_tabs

// Moves the pointer to a place in millimetres from the middle of the pot's foot.
fn point_at_mm(tab: BrowserTab, across: F64, up: F64) {
  placement = tab.attribute(css(".asked-pot"), "transform") else ""
  middle =
    placement.replace("translate(", "").cut(' ').0.to_float() else panic("the pot has no place")
  tab.point_at(css(".studio"), middle + across, -up)
}

fn setting(tab: BrowserTab, label: Str) -> Int {
  tab.value(label).to_int() else panic("not a number")
}

test "the line follows a drag, stops at the rim, and stays where it's let go" {
  tab = open_at(:half_line(Pot.usual(:flared_bowl)))
  point_at_mm(tab, 0.0, 30.0)
  expect setting(tab, "Height of the line") == 8
  tab.pointer_down()
  point_at_mm(tab, 0.0, 150.0)
  expect setting(tab, "Height of the line") == 80
  point_at_mm(tab, 20.0, 65.0)
  tab.pointer_up()
  point_at_mm(tab, 0.0, 20.0)
  expect setting(tab, "Height of the line") == 59
  tab.click("Fire it and fill it")
  expect read(tab, ".grade") == ["Spot on"]
}

test "a pot is pulled up by its rim, and out by its side" {
  taller = open_at(:stretch(Stretch { start: Pot.usual(:mug), pull: :up, target: 400 }))
  point_at_mm(taller, 0.0, 130.0)
  taller.pointer_down()
  taller.pointer_up()
  expect setting(taller, "Height") == 130
  taller.close()

  wider = open_at(:stretch(Stretch { start: Pot.usual(:jar), pull: :out, target: 900 }))
  point_at_mm(wider, -80.0, 60.0)
  wider.pointer_down()
  wider.pointer_up()
  expect setting(wider, "Belly width") == 160
}

test "a drag that's still going when the pot is fired changes nothing" {
  tab = open_at(:half_line(Pot.usual(:flared_bowl)))
  point_at_mm(tab, 0.0, 46.0)
  tab.pointer_down()
  tab.press_in("Fire it and fill it", "enter")
  point_at_mm(tab, 0.0, 70.0)
  tab.pointer_up()
  expect tab.attribute(css(".line line"), "y1") == "-46"
  expect tab.count(css(".grip")) == 0
}

test "a finger drags the line, and doesn't scroll the page" {
  open_at(:half_line(Pot.usual(:bottle))).close()
  tab = open_blank_tab()
  tab.add_touch_screen()
  tab.visit("/")
  tab.resize(390, 500)
  tab.finger_down(css(".studio"), 250.0, -30.0)
  tab.finger_move(css(".studio"), 250.0, -126.0)
  tab.finger_up()
  expect setting(tab, "Height of the line") == 120
}
