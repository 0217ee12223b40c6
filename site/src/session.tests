import test_tabs { BrowserTab, open_tab }
import ./helpers { answer_in_ml, open_at, twins }
import ./rules/pot { Pot }

with test_tabs

fn start_over_in(tab: BrowserTab) {
  tab.click("Notebook")
  tab.click("Start over")
  tab.click("Forget it all")
  tab.click("Drill")
}

test "after starting over in another tab, the first mug doesn't have its old answer" {
  (one, other) = (open_tab("/"), open_tab("/"))
  answer_in_ml(one, "450")
  start_over_in(other)
  expect one.value("Millilitres") == ""
}

// A tab that was asleep hears only of the last save, which may be of a pot with the same number.
test "a half-made answer doesn't stay beside the pot that has taken its place" {
  saved = open_at(twins(Pot.usual(:jug), :wall, 11)).stored(:local, "drill")
  tab = open_tab("/", browser: "other")
  tab.type("Millilitres", "60")
  tab.store(:local, "drill", saved)
  expect tab.value("Millilitres") == ""
}
