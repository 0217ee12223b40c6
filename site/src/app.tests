// What holds of every screen.
import test_tabs { css, open_tab }
import ./helpers/clicks { answer_in_ml }
import ./helpers/saves { open_at }
import ./helpers/students { twins }
import ./rules/pot { Pot }

with test_tabs

test "every screen fits a small phone" {
  tab = open_at(twins(Pot.usual(:flared_bowl), :belly, 240))
  tab.resize(340, 700)
  expect not tab.overflows_horizontally(css("html"))
  answer_in_ml(tab, "20000")
  for screen in ["Your eye", "Notebook", "Plan a pot", "Drill"] {
    tab.click(screen)
    expect not tab.overflows_horizontally(css("html"))
  }
}

test "nothing that's clicked or typed at random breaks the page" {
  set_time_limit(5m)
  simulate(only: [], () => {
    tab = open_tab("/")
    tab.set_frame_rate(4)
    tab.run_random_steps(40)
  })
}
