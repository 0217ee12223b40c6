import test_tabs { BrowserTab, css, open_tab, role, wait }
import ./helpers { choose, keep_as, notice, open_planner, plan_names, read, show_eye }

with test_tabs

fn warning_of(names: Str) -> List<Text> {
  ["Unsaved: {names}. This browser couldn’t store the latest changes, so a reload would lose them."]
}

fn warnings(tab: BrowserTab) -> List<Text> { tab.texts(role(:alert)) }

// Gives some answer, without looking at the save for the question.
fn fire(tab: BrowserTab) {
  if tab.count(css(".amount input")) == 1 {
    tab.type("Millilitres", "400")
  } else {
    tab.press_in(css(".slider input"), "right")
  }

  tab.click("Fire it and fill it")
}

test "every plan that isn't saved says so, and every screen warns of it until they've been saved" {
  tab = open_planner()
  keep_as(tab, "Old")
  tab.set_storage_full(true)
  for name in ["One", "Two", "Three"] {
    if name == "Three" { wait(61s) }
    keep_as(tab, name)
    expect notice(tab) == "“{name}” wasn’t saved, so a reload would lose it."
  }

  for screen in ["Plan a pot", "Notebook", "Your eye", "Drill"] {
    tab.click(screen)
    expect warnings(tab) == warning_of("your plans") and tab.count(css("[role=alert] button")) == 0
  }

  tab.set_storage_full(false)
  fire(tab)
  expect warnings(tab) == warning_of("your plans")
  tab.click("Plan a pot")
  keep_as(tab, "Four")
  expect notice(tab) == "Kept “Four”." and warnings(tab) == []
  tab.reload()
  tab.click("Plan a pot")
  expect plan_names(tab) == ["Four", "Three", "Two", "One", "Old"]
}

test "the drill warns at every question and verdict, until its answers have been saved" {
  tab = open_tab("/")
  tab.set_storage_full(true)
  expect warnings(tab) == []
  for count in 1..=3 {
    fire(tab)
    expect warnings(tab) == warning_of("your answers")
    tab.set_storage_full(count < 3)
    tab.click("Next pot")
    expect warnings(tab) == if count < 3 { warning_of("your answers") } else { [] }
  }

  tab.reload()
  tab.click("Notebook")
  expect tab.count(css(".log tbody tr")) == 3
}
