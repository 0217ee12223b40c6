// What's in sight on an upright phone, as pots come and are fired.
import json
import random { Rng }
import test_tabs { BrowserTab, css, open_blank_tab, open_tab, wait }
import ../helpers/clicks { choose, enter_answer, keep_as, start_over_in }
import ../helpers/saves { saved_at, saved_drill }
import ../helpers/students { answer_as_if_in, drill_in, twins }
import ../rules/pot { Pot }

with test_tabs

fn open_phone(width: Int, height: Int) -> BrowserTab {
  tab = open_blank_tab(browser: "{width} by {height}")
  tab.add_touch_screen()
  tab.resize(width, height)
  tab.set_reduced_motion(true)
  tab.visit("/")
  tab
}

// The parts that aren't wholly in the window, or that something lies over.
fn hidden(tab: BrowserTab, parts: [Str], height: Int) -> List<Text> {
  covers = tab.bounding_boxes(css(".studio, .unsaved"))
  parts
    .filter(part => {
      box = tab.bounding_box(css(part))
      box.y < -0.5
        or box.y + box.height > F64(height) + 0.5
        or covers.any(cover => cover != box and cover.overlaps(box))
    })
    .map(part => Text(part))
}

const new_pot: [Str] = [".studio", ".eyebrow", ".asking h2"]
const verdict: [Str] = [".studio", ".grade", ".verdict h2"]

// An amount is too high on thick walls, so that later pots have a label above their question.
fn misjudged(tab: BrowserTab) -> Int {
  asked = saved_drill(tab).deal.question
  if asked.is_typed() { asked.best_answer() * asked.pot().wall / 4 } else { asked.best_answer() }
}

test "through two loads on a phone, each new pot's question and each verdict are in sight" {
  set_time_limit(5m)
  (width, height) = each((390, 664), (360, 640), (375, 553))
  tab = open_phone(width, height)
  for number in 1..=22 {
    if number > 1 {
      expect (number, hidden(tab, new_pot, height)) == (number, [])
    }

    expect tab.count(css("input:focus")) == 0
    enter_answer(tab, misjudged(tab))
    tab.tap("Fire it and fill it")
    expect (number, hidden(tab, verdict, height)) == (number, [])
    wait(1s)
    if number % 10 == 0 {
      tab.tap("Unload the kiln")
      wait(1s)
    }

    tab.tap(css(".panel button"))
    wait(1s)
  }
}

fn scroll_anywhere(tab: BrowserTab, edit rng: Rng) {
  for distance in [-2000, rng.below(700)] { tab.scroll_by(css("html"), 0.0, F64(distance)) }
  wait(1s)
}

// Another tab can bring a pot or a verdict when none of this one's controls is in sight.
test "on any upright phone, they're in sight wherever it was scrolled to, and whoever went on" {
  set_time_limit(5m)
  seed = each(0..10)
  var rng = random.new(seed)
  width = if seed < 2 { 360 } else { rng.between(360, 600) }
  height = if seed < 2 { 550 } else { max(550, width) + rng.below(200) }
  (tab, other) = (open_phone(width, height), open_tab("/", browser: "{width} by {height}"))
  other.set_reduced_motion(true)

  // Every other phone has a warning of unsaved work too.
  tab.set_storage_full(seed % 2 == 1)
  choose(tab, "8%")
  tab.set_storage_full(false)
  course = drill_in(8, 18, seed, asked => answer_as_if_in(8, asked, 1.0))
  tab.store(:local, "drill", json.encode(course))
  for _ in 0..12 {
    actor = [tab, other][rng.below(2)]
    if saved_drill(tab).stage == :asking { enter_answer(actor, misjudged(actor)) }
    scroll_anywhere(tab, edit rng)
    actor.click(css(".panel button"))
    stage = saved_drill(tab).stage
    if stage == :unloading { continue }
    expect hidden(tab, if stage == :asking { new_pot } else { verdict }, height) == []
    expect tab.count(css("input:focus")) == 0
    tab.focus(css(".panel button"))
    expect hidden(tab, [".studio", ".panel button"], height) == []
  }

  start_over_in(tab)
  expect hidden(tab, new_pot, height) == []
}

test "the longest question fits the smallest phone, between its label and the longest warning" {
  tab = open_phone(360, 550)
  bowls = twins(Pot { ..Pot.usual(:flared_bowl), height: 140, belly: 240 }, :wall, 11)
  tab.set_storage_full(true)
  choose(tab, "8%")
  tab.click("Plan a pot")
  keep_as(tab, "Cup")
  tab.store(:local, "drill", saved_at(bowls, :wall))
  tab.click("Drill")
  expect hidden(tab, new_pot, 550) == []

  // The answers join the warning only now, so its full height is set against the question's place.
  question = tab.bounding_box(css(".asking h2"))
  room_needed = question.y + question.height - tab.bounding_box(css(".studio")).y
  enter_answer(tab, misjudged(tab))
  tab.tap("Fire it and fill it")
  expect hidden(tab, verdict, 550) == []
  expect room_needed + 32.0 < tab.bounding_box(css(".unsaved")).y
}
