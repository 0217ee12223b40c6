import test_tabs { BrowserTab, css, open_tab }
import ../helpers/clicks { answer_in_ml, read }
import ../helpers/saves { open_after }
import ../helpers/students { twins }
import ../rules/question { Question, Stretch }

with test_tabs

// The mugs miss by 10%, 22% and 12%, and the bowl by 118%.
fn open_notebook() -> BrowserTab {
  mug = Pot.usual(:mug)
  tab = open_after([
    (Question.capacity(mug), 231),
    (:half_line(Pot.usual(:flared_bowl)), 40),
    (twins(mug, :wall, 11), 220),
    (:stretch(Stretch { start: mug, pull: :up, target: 400 }), 130),
  ])
  tab.click("Notebook")
  tab
}

test "each answer is a row, with the newest first" {
  tab = open_notebook()
  expect read(tab, "tbody tr:first-child :is(td, th)")
    == ["4", "mug", "stretch", "13.0 cm", "8.8 cm", "6 mm", "12%", "400 ml", "358 ml", "+12%"]
  expect read(tab, "tbody strong") == ["+12%", "+22%", "+118%", "−10%"]
  tab.click("Miss")
  expect read(tab, "tbody strong") == ["−10%", "+12%", "+22%", "+118%"]
}

test "each shape and each load has its own typical miss" {
  tab = open_notebook()
  expect read(tab, ".shapes strong") == ["12%", "–", "–", "118%", "–", "–", "–", "–"]
  expect read(tab, ".shapes small")[..4] == ["3 pots", "0 pots", "0 pots", "1 pot"]
  expect read(tab, ".loads strong") == ["17%"]

  // A full bar is a miss of 50%.
  expect (
    tab.bounding_box(css(".track span")).width / tab.bounding_box(css(".track")).width
  ).is_near(0.34, 0.01)
}

test "only the last six loads are listed" {
  // Load 1 misses by 10% of the mug's 257 ml, load 2 by 20%, and so on.
  tab = open_after(
    List.filled_by(75, at => (Question.capacity(Pot.usual(:mug)), 257 + 257 * (at / 10 + 1) / 10))
  )
  tab.click("Notebook")
  expect read(tab, ".loads li > :first-child")[0] == "Load 3"
  expect read(tab, ".loads strong") == ["30%", "40%", "50%", "60%", "70%", "80%"]
}

test "starting over asks first, and then forgets everything" {
  tab = open_tab("/")
  answer_in_ml(tab, "450")
  tab.click("Notebook")
  tab.click("Start over")
  tab.press("escape")
  expect read(tab, "tbody strong") == ["+42%"]
  tab.click("Start over")
  tab.click("Forget it all")
  expect tab.count(css(".empty")) == 1
  tab.click("Drill")
  expect tab.value("Millilitres") == "" and tab.count(css(".vacant")) == 10
}
