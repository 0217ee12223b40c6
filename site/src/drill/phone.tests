// What's in sight on an upright phone, as pots come and are fired.
import test_tabs { BrowserTab, css, open_blank_tab, wait }
import ../helpers { saved_drill }

with test_tabs

fn open_phone(width: Int, height: Int) -> BrowserTab {
  tab = open_blank_tab(browser: "{width} by {height}")
  tab.add_touch_screen()
  tab.resize(width, height)
  tab.set_reduced_motion(true)
  tab.visit("/")
  tab
}

// The parts that aren't wholly in the window, or that something lies over.
fn hidden(tab: BrowserTab, parts: [Str], height: Int) -> List<Text> {
  covers = tab.bounding_boxes(css(".studio, .unsaved"))
  parts
    .filter(part => {
      box = tab.bounding_box(css(part))
      box.y < -0.5
        or box.y + box.height > F64(height) + 0.5
        or covers.any(cover => cover != box and cover.overlaps(box))
    })
    .map(part => Text(part))
}

const new_pot: [Str] = [".studio", ".eyebrow", ".asking h2"]
const verdict: [Str] = [".studio", ".grade", ".verdict h2"]

// An amount is well over, so that later pots have a label above their question.
fn enter_answer(tab: BrowserTab) {
  asked = saved_drill(tab).deal.question
  if asked.is_typed() {
    tab.type("Millilitres", "{asked.best_answer() * asked.pot().wall / 4}")
  } else {
    tab.type(css(".slider input"), "{asked.best_answer()}")
  }
}

test "through two loads on a phone, each new pot's question and each verdict are in sight" {
  set_time_limit(5m)
  (width, height) = each((390, 664), (360, 640), (375, 553))
  tab = open_phone(width, height)
  for number in 1..=22 {
    if number > 1 {
      expect (number, hidden(tab, new_pot, height)) == (number, [])
    }

    expect tab.count(css("input:focus")) == 0
    enter_answer(tab)
    tab.tap("Fire it and fill it")
    expect (number, hidden(tab, verdict, height)) == (number, [])
    wait(1s)
    if number % 10 == 0 {
      tab.tap("Unload the kiln")
      wait(1s)
    }

    tab.tap(css(".panel button"))
    wait(1s)
  }
}
