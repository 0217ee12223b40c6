import test_tabs { css, open_tab }

test "a pot is drawn to the same scale as the hand" with test_tabs {
  tab = open_tab("/")
  tab.type("Form", "bottle")
  hand = tab.bounding_box(css(".hand .measure"))
  cut = tab.bounding_box(css(".cut"))
  expect (cut.height / hand.height).is_near(195.0 / 180.0, 0.01)
  expect (cut.width / hand.height).is_near(110.0 / 180.0, 0.01)
}
