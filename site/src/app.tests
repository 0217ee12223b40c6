// Tests that go across the screens.
import test_tabs { css, open_tab }
import ./helpers/clicks { answer_in_ml, read, size_to, slide }
import ./helpers/saves { open_at }
import ./helpers/students { twins }
import ./rules/pot { Pot }

with test_tabs

test "README.md's example runs as it's shown" {
  tab = open_tab("/")
  answer_in_ml(tab, "450")
  expect read(tab, "h2, .explanation")
    == ["It holds 317 ml.", "You said 450 ml. You saw 42% more room than there is."]

  tab.click("Plan a pot")
  slide(tab, [("Room at the top", 10)])
  tab.type("Unit", "US fl oz")
  size_to(tab, "12", "both")
  expect read(tab, ".order p") == ["By both, this is the least size that serves 355 ml."]
  expect read(tab, ".size strong")[..2] == ["10.9 cm", "10.1 cm"]
  expect read(tab, ".amounts dd") == ["358 ml, or 12.1 oz", "405 ml"]
  expect read(tab, ".at-the-wheel dd")[2] == "420 g"
}

test "every screen fits a small phone" {
  tab = open_at(twins(Pot.usual(:flared_bowl), :belly, 240))
  tab.resize(340, 700)
  expect not tab.overflows_horizontally(css("html"))
  answer_in_ml(tab, "20000")
  for screen in ["Your eye", "Notebook", "Plan a pot", "Drill"] {
    tab.click(screen)
    expect not tab.overflows_horizontally(css("html"))
  }
}

test "nothing that's clicked or typed at random breaks the page" {
  set_time_limit(5m)
  simulate(only: [], () => {
    tab = open_tab("/")
    tab.set_frame_rate(4)
    tab.run_random_steps(40)
  })
}
