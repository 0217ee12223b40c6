import random
import test_tabs { open_tab }
import ../helpers/clicks { read }
import ../rules/form { Form }
import ../rules/pot { Feature, OwnClay }
import ../rules/throwing

test "the slider reaches every pot that's thrown" (
  seed: Int,
  form: Form,
  feature: Feature,
  is_extreme: Bool,
  clay: OwnClay?,
) {
  var rng = random.new(seed)
  alone = throwing.single(edit rng, form, feature, clay)
  twin = throwing.twins(edit rng, form, feature, is_extreme, clay).twin
  for thrown in [alone, twin] { expect stops[0] < thrown.capacity() < stops[stops.size - 1] }
}

test "the slider and the field give the same amount, whichever was used last" with test_tabs {
  tab = open_tab("/")
  tab.type("Millilitres", "900")
  expect tab.value("Slide to an amount") == "90"
  tab.type("Slide to an amount", "50")
  expect tab.value("Millilitres") == "300"
  tab.press_in("Millilitres", "enter")
  expect read(tab, ".explanation") == ["You said 300 ml. You saw 5% less room than there is."]
}

test "the slider runs from 20 to 5,000, and waits at its end for an amount beyond" with test_tabs {
  tab = open_tab("/")
  slider = "Slide to an amount"
  (first, last) = ("0", "{stops.size - 1}")
  for (stop, amount) in [(last, "5000"), (first, "20")] {
    tab.type(slider, stop)
    expect tab.value("Millilitres") == amount
  }

  for (amount, stop) in [("20000", last), ("1", first), ("20000", last)] {
    tab.type("Millilitres", amount)
    expect tab.value(slider) == stop
  }

  tab.click("Fire it and fill it")
  expect read(tab, ".explanation")[0].starts_with("You said 20,000 ml.")
}
