import test_tabs { BrowserTab, css }
import ../helpers/clicks {
  answer_in_ml, keep_as, notice, open_planner, plan_names, planned_size, read, size_to, slide,
  start_over_in,
}
import ../helpers/saves { saved_plans }

with test_tabs

fn rows(tab: BrowserTab) -> List<Text> {
  read(tab, ".plans tbody tr > :not(:last-child)").chunks(4).map(cells => cells.join(" | "))
}

fn shows_a_problem(tab: BrowserTab) -> Bool { tab.count(css("#keeping-notice .danger")) == 1 }

fn mugs(count: Size) -> List<Text> { List.filled_by(count, at => "Mug {at + 1}") }

fn open_with(names: [Text]) -> BrowserTab {
  tab = open_planner()
  tab.store(:local, "plans", saved_plans(names))
  tab
}

const diner_mug = "Diner mug | mug | 11.9 cm by 11.0 cm | 479 ml, or 16.2 oz"
const litre_jug = "Litre jug | jug | 20.3 cm by 14.8 cm | 1,010 ml"

fn keep_mug_and_jug() -> BrowserTab {
  tab = open_planner()
  slide(tab, [("Room at the top", 10)])
  tab.type("Unit", "US fl oz")
  size_to(tab, "16", "both")
  keep_as(tab, " Diner mug ")
  expect notice(tab) == "Kept “Diner mug”."
  tab.type("Throw a", "jug")
  expect notice(tab) == ""
  slide(tab, [("Shrinkage", 15), ("Room at the top", 25)])
  tab.type("Unit", "ml")
  size_to(tab, "1000", "both")
  keep_as(tab, "Litre jug")
  tab
}

test "plans outlast the drill, starting over and a reload, and are in every tab" {
  tab = keep_mug_and_jug()
  tab.click("Drill")
  answer_in_ml(tab, "450")
  start_over_in(tab)
  tab.reload()
  tab.click("Plan a pot")
  expect rows(tab) == [litre_jug, diner_mug] and rows(open_planner()) == [litre_jug, diner_mug]
  expect planned_size(tab) == "95 by 88"
}

test "opening a plan restores it all, and it changes only when it's kept again, after a yes" {
  (tab, other) = (keep_mug_and_jug(), open_planner())
  tab.click("Open Diner mug")
  expect planned_size(tab) == "119 by 110"
  fields = [
    "Throw a", "Wall thickness", "Shrinkage", "Room at the top", "Unit", "Amount wanted", "Name",
  ]
  expect fields.map(it => tab.value(it)) == ["mug", "6", "12", "10", "oz", "16", "Diner mug"]
  slide(tab, [("Height", 125)])
  keep_as(tab, "DINER MUG")
  expect tab.is_visible("Replace “Diner mug”?")
  tab.click("Cancel")
  expect rows(tab) == [litre_jug, diner_mug] and notice(tab) == ""
  tab.click("Keep this plan")
  tab.click("Replace it")
  expect rows(tab) == ["DINER MUG | mug | 12.5 cm by 11.0 cm | 508 ml, or 17.2 oz", litre_jug]
  expect rows(other) == rows(tab)
  other.click("Open Litre jug")
  expect (planned_size(other), other.value("Amount wanted")) == ("203 by 148", "1000")
}

test "a plan is kept without an amount that isn't valid, and says so" {
  tab = open_planner()
  tab.type("Amount wanted", "350.5")
  keep_as(tab, "Cup")
  expect notice(tab) == "Kept “Cup”, without the amount wanted, which isn’t a valid one."
  expect not shows_a_problem(tab)
  tab.click("Open Cup")
  expect tab.value("Amount wanted") == "" and notice(tab) == ""
}

test "a notice goes when the name is changed, or another screen is looked at" {
  tab = open_planner()
  keep_as(tab, "Cup")
  tab.type("Name", "Jug")
  expect notice(tab) == ""
  tab.click("Keep this plan")
  expect notice(tab) == "Kept “Jug”."
  for screen in ["Drill", "Plan a pot"] { tab.click(screen) }
  expect notice(tab) == "" and tab.value("Name") == "Jug"
}

test "a name of only spaces, or of 41 characters, is refused" {
  tab = open_planner()
  for name in ["   ", "a".repeat(41)] {
    keep_as(tab, name)
    expect notice(tab) == "Give the plan a name of 1 to 40 characters." and shows_a_problem(tab)
    expect tab.is_visible("There are none yet. A plan that you keep stays in this browser.")
  }

  odd = `<b>"8 oz" & \ 🏺</b>`.pad_end(40, '.')
  keep_as(tab, " {odd} ")
  expect plan_names(tab) == [odd]
}

const no_room = "There’s room for 30 plans. Delete one, or replace one by using its name."

test "with 30 plans a new name is refused, until one is deleted, after a yes" {
  tab = open_with(mugs(30))
  keep_as(tab, "Cup")
  expect notice(tab) == no_room and shows_a_problem(tab) and plan_names(tab) == mugs(30)
  keep_as(tab, "MUG 30")
  tab.click("Replace it")
  tab.click("Delete Mug 29")
  tab.click("Cancel")
  expect plan_names(tab) == [Text("MUG 30")] + mugs(29)
  tab.click("Delete Mug 29")
  tab.click("Delete it")
  keep_as(tab, "Cup")
  expect plan_names(tab) == [Text("Cup"), Text("MUG 30")] + mugs(28)
}

test "a yes loses nothing that another tab did while the question was open" {
  (one, other) = (open_with(mugs(30)), open_planner())
  keep_as(one, "MUG 1")
  other.click("Delete Mug 1")
  other.click("Delete it")
  keep_as(other, "Cup")
  one.click("Replace it")
  expect notice(one) == no_room and plan_names(one) == [Text("Cup")] + mugs(30)[1..]

  for tab in [one, other] { tab.click("Delete Cup") }
  other.click("Delete it")
  keep_as(other, "Jug")
  one.click("Delete it")
  expect notice(one) == "That plan had already been deleted." and not shows_a_problem(one)
  expect plan_names(other) == [Text("Jug")] + mugs(30)[1..]
}
