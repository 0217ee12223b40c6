import test_tabs { BrowserTab, css, open_tab, role }
import ../helpers/clicks {
  answer_in_ml, answer_well, keep_as, open_planner, plan_names, read, size_to, slide, start_over_in,
}
import ../helpers/saves { Damage, saved_after, saved_drill }
import ../rules/pot { Pot }

with test_tabs

const plans_notice =
  "Your kept plans couldn’t be read, so none are listed. Keeping a plan will replace them."

// The page saved this after the diner mug, and a jug with no amount wanted.
const real_save = `{"all":[{"name":"Litre jug","pot":{"form":"jug","height":203,"belly":148,`
  + `"wall":6,"shrinkage":15},"room":25,"unit":"ml"},{"name":"Diner mug","pot":{"form":"mug",`
  + `"height":119,"belly":110,"wall":6,"shrinkage":12},"room":10,"unit":"oz","wanted":473}]}`

fn reload_with(tab: BrowserTab, key: Str, saved: Str) {
  tab.store(:local, key, saved)
  tab.reload()
}

test "a saved mug that's 300 mm tall makes the plans unreadable, and leaves the drill whole" {
  tab = open_tab("/")
  answer_in_ml(tab, "450")
  reload_with(tab, "plans", real_save.replace("119", "300"))
  expect tab.texts(role(:alert)) == [plans_notice] and read(tab, ".shelf strong") == ["+42%"]
  tab.click("Plan a pot")
  expect plan_names(tab) == [] and tab.is_visible("None are listed, since they couldn’t be read.")
  keep_as(tab, "Cup")
  expect plan_names(tab) == ["Cup"] and tab.count(role(:alert)) == 0
  expect saved_drill(tab).attempts.map(it => it.answer) == [450]
}

test "an unreadable drill leaves every plan listed" {
  tab = open_tab("/")
  tab.store(:local, "plans", real_save)
  reload_with(tab, "drill", `{"number": -4}`)
  tab.click("Plan a pot")
  expect tab.count(role(:alert)) == 1 and not tab.is_visible(plans_notice)
  expect plan_names(tab) == ["Litre jug", "Diner mug"]
}

test "the page saves plans just as the real save has them" {
  tab = open_planner()
  reload_with(tab, "plans", real_save)
  tab.click("Plan a pot")
  for name in ["Diner mug", "Litre jug"] {
    for control in ["Open {name}", "Keep this plan", "Replace it"] { tab.click(control) }
  }

  expect tab.stored(:local, "plans") == real_save
}

test "however the plans are damaged, either they're all there or the page says that they aren't" (
  damage: Damage,
) {
  set_time_limit(5m)
  tab = open_planner()
  tab.store(:local, "plans", damage.done_to(real_save))
  expect (plan_names(tab).size, tab.count(css(".alert"))) is (2, 0) | (0, 1)
  if plan_names(tab).last() is some(name) { tab.click("Open {name}") }
  expect tab.count(css(".studio")) == 1
}

// Does all that Plan a pot can do without keeping or deleting.
fn plan_without_keeping(tab: BrowserTab) {
  tab.click("Plan a pot")
  tab.type("Throw a", "vase")
  slide(tab, [("Height", 150), ("Room at the top", 12)])
  tab.type("Unit", "US fl oz")
  for way in ["height", "belly", "both"] { size_to(tab, "20", way) }
  keep_as(tab, "")
  if plan_names(tab).has("Diner mug") {
    for control in ["Open Diner mug", "Keep this plan", "Cancel", "Delete Diner mug", "Cancel"] {
      tab.click(control)
    }
  }
}

test "planning and the drill leave each other's saves alone, whether whole, damaged or missing" {
  set_time_limit(5m)
  drill_saves: [Text?] = [none, `{"number": -4}`, saved_after([(:capacity(Pot.usual(:jug)), 600)])]
  plans_saves: [Text?] = [none, real_save.replace("119", "300"), real_save]
  for row, drill_save in drill_saves {
    for column, plans_save in plans_saves {
      tab = open_tab("/", browser: "{row} {column}")
      tab.store(:local, "drill", drill_save)
      tab.store(:local, "plans", plans_save)
      tab.reload()
      plan_without_keeping(tab)
      expect (tab.stored(:local, "drill"), tab.stored(:local, "plans")) == (drill_save, plans_save)

      for name in ["Cup", "Vase"] { keep_as(tab, name) }
      for control in ["Keep this plan", "Replace it", "Delete Cup", "Delete it"] {
        tab.click(control)
      }

      expect tab.stored(:local, "drill") == drill_save

      tab.store(:local, "plans", plans_save)
      tab.click("Drill")
      if tab.is_visible("Next pot") { tab.click("Next pot") }
      answer_well(tab)
      tab.click("Next pot")
      start_over_in(tab)
      expect tab.stored(:local, "plans") == plans_save
      tab.close()
    }
  }
}

test "nothing that's clicked or typed at random breaks Plan a pot" {
  set_time_limit(5m)
  simulate(only: [], () => {
    tab = open_planner()
    tab.set_frame_rate(4)
    tab.store(:local, "plans", real_save)
    tab.run_random_steps(20)
  })
}
