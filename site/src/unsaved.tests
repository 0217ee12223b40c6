// What the page does and says when the browser's storage is full.
import random
import test_tabs { BrowserTab, css, open_tab, role, wait }
import ./helpers/clicks {
  answer_control, answer_in_ml, answer_well, choose, fire, keep_as, notice, open_planner,
  plan_names, read, shows_picture_and, start_over_in,
}
import ./helpers/saves { saved_plans }

with test_tabs

fn warning_of(names: Str) -> List<Text> {
  ["Unsaved: {names}. This browser couldn’t store the latest changes, so a reload would lose them."]
}

fn warnings(tab: BrowserTab) -> List<Text> { tab.texts(role(:alert)) }

// The save may not have the question, so this is the end of the slider, or else 400 ml.
fn any_answer(tab: BrowserTab) -> Int { tab.attribute(answer_control(), "max")?.to_int() else 400 }

test "every plan that isn't saved says so, and every screen warns of it until they've been saved" {
  tab = open_planner()
  keep_as(tab, "Old")
  tab.set_storage_full(true)
  for name in ["One", "Two", "Three"] {
    if name == "Three" { wait(61s) }
    keep_as(tab, name)
    expect notice(tab) == "“{name}” wasn’t saved, so a reload would lose it."
  }

  for screen in ["Plan a pot", "Notebook", "Your eye", "Drill"] {
    tab.click(screen)
    expect warnings(tab) == warning_of("your plans") and tab.count(css("[role=alert] button")) == 0
  }

  tab.set_storage_full(false)
  fire(tab, any_answer(tab))
  expect warnings(tab) == warning_of("your plans")
  tab.click("Plan a pot")
  keep_as(tab, "Four")
  expect notice(tab) == "Kept “Four”." and warnings(tab) == []
  tab.reload()
  tab.click("Plan a pot")
  expect plan_names(tab) == ["Four", "Three", "Two", "One", "Old"]
}

test "replacing or deleting a plan says so too, when it isn't saved" {
  tab = open_planner()
  tab.store(:local, "plans", saved_plans(["Mug 1", "Mug 2"]))
  tab.set_storage_full(true)
  tab.type("Amount wanted", "350.5")
  keep_as(tab, "MUG 2")
  tab.click("Replace it")
  expect notice(tab)
    == "“MUG 2” wasn’t saved, so a reload would lose it. It’s listed without the amount wanted, which isn’t a valid one."
  for control in ["Delete Mug 1", "Delete it"] { tab.click(control) }
  expect notice(tab) == "Deleting “Mug 1” wasn’t saved, so a reload may bring it back."
  tab.set_storage_full(false)
  for control in ["Delete MUG 2", "Delete it"] { tab.click(control) }
  expect notice(tab) == "" and tab.stored(:local, "plans") == saved_plans([])
}

test "the drill goes on when the browser can't save it" {
  tab = open_tab("/")
  tab.set_storage_full(true)
  answer_in_ml(tab, "450")
  tab.click("Next pot")
  expect read(tab, ".shelf strong") == ["+42%"]
  expect read(tab, ".eyebrow") == ["Load 1 · pot 2 of 10"]
}

test "the drill warns at every question and verdict, until its answers have been saved" {
  tab = open_tab("/")
  tab.set_storage_full(true)
  expect warnings(tab) == []
  for count in 1..=3 {
    fire(tab, any_answer(tab))
    expect warnings(tab) == warning_of("your answers")
    tab.set_storage_full(count < 3)
    tab.click("Next pot")
    expect warnings(tab) == if count < 3 { warning_of("your answers") } else { [] }
  }

  tab.reload()
  tab.click("Notebook")
  expect tab.count(css(".log tbody tr")) == 3
}

test "a choice counts even when the browser can't save it" {
  tab = open_tab("/")
  tab.set_storage_full(true)
  choose(tab, "8%")
  answer_well(tab)
  tab.click("Next pot")
  expect read(tab, ".my-clay option:checked") == ["8%"]
  expect read(tab, ".asked-pot .caption")[1] == "shrinks 8%"
}

type Act = go_on | start_over | keep | delete | choose_clay | fill_or_free

table Work | label: Str {
  answers  | "your answers"
  plans    | "your plans"
  clay     | "your choice of clay"
}

// Returns the work that the act changed, if any. It starts and ends at the drill.
fn carry_out(tab: BrowserTab, act: Act, step: Int) -> Work? {
  match act {
    :go_on => {
      if tab.count(css(".asking")) == 1 {
        fire(tab, any_answer(tab))
      } else {
        tab.click(css(".panel button"))
      }

      :answers
    }
    :start_over if tab.count(css(".shelf .ware")) > 0 => {
      start_over_in(tab)
      :answers
    }
    :keep | :delete => {
      tab.click("Plan a pot")
      if act == :delete and plan_names(tab).last() is some(name) {
        for control in ["Delete {name}", "Delete it"] { tab.click(control) }
      } else {
        tab.type("Height", "{100 + step}")
        keep_as(tab, "Mug {step % 3}")
        if tab.is_visible("Replace it") { tab.click("Replace it") }
      }

      expect notice(tab).contains("wasn’t saved") == is_named(tab, :plans)
      expect not (notice(tab).contains("Kept") and is_named(tab, :plans))
      tab.click("Drill")
      :plans
    }
    :choose_clay => {
      choose(tab, "{5 + step % 12}%")
      :clay
    }
    else => none
  }
}

fn is_named(tab: BrowserTab, work: Work) -> Bool {
  warnings(tab).any(it => it.contains(work.label))
}

// What the tab shows of each kind of work.
fn work_shown(tab: BrowserTab) -> List<List<Text>> {
  tab.click("Plan a pot")
  plans = read(tab, ".plans tbody tr")
  tab.click("Drill")
  [read(tab, ".eyebrow, .shelf strong"), plans, [tab.value("My clay")]]
}

test "whatever a reload would lose is named, and nothing that's been saved is" {
  set_time_limit(5m)
  seed = each(0..6)

  // The other tab changes nothing, so it shows just what a reload would.
  (tab, reloaded) = (open_tab("/"), open_tab("/"))
  for it in [tab, reloaded] { it.set_reduced_motion(true) }
  var rng = random.new(seed), is_full = false, was_changed_while_full = [false; 3]
  for step in 0..40 {
    act = Act.all[rng.below(Act.all.size)]
    wait(1s)
    if act == :fill_or_free {
      is_full = not is_full
      tab.set_storage_full(is_full)
    }

    if carry_out(tab, act, step) is some(work) { was_changed_while_full[Int(work)] = is_full }
    (here, saved) = (work_shown(tab), work_shown(reloaded))
    for at, work in Work.all {
      if here[at] != saved[at] { expect is_named(tab, work) }
      if is_named(tab, work) { expect was_changed_while_full[at] }
    }
  }
}

test "a plan that another tab's save has overtaken stays named, and never overwrites that save" {
  (one, other) = (open_planner(), open_planner())
  one.set_storage_full(true)
  keep_as(one, "Cup")
  one.set_storage_full(false)
  keep_as(other, "Jug")
  keep_as(one, "Vase")
  expect notice(one) == "“Vase” wasn’t saved, so a reload would lose it."
  expect plan_names(one) == ["Vase", "Cup"] and warnings(one) == warning_of("your plans")
  expect plan_names(other) == ["Jug"] and warnings(other) == []
}

// Leaves the answers, thirty plans and the choice of clay unsaved.
fn fail_to_save_all(tab: BrowserTab) {
  tab.store(:local, "plans", saved_plans(List.filled_by(30, at => "Mug {at + 1}")))
  tab.set_storage_full(true)
  choose(tab, "8%")
  fire(tab, any_answer(tab))
  for control in ["Plan a pot", "Delete Mug 30", "Delete it"] { tab.click(control) }
}

test "on a small phone, the warning is in sight on every screen, and covers no control in use" {
  tab = open_tab("/")
  tab.resize(360, 550)
  fail_to_save_all(tab)
  expect warnings(tab) == warning_of("your answers, your plans, your choice of clay")
  expect shows_picture_and(tab, css(".keeping [role=status] p"), 550)
  for screen in ["Your eye", "Notebook", "Drill", "Plan a pot"] {
    tab.click(screen)
    box = tab.bounding_box(role(:alert))
    expect box.y >= 0.0 and box.y + box.height <= 550.0
  }

  keep_as(tab, "Cup")
  for target in ["Keep this plan", css(".keeping [role=status] p")] {
    expect not tab.bounding_box(target).overlaps(tab.bounding_box(role(:alert)))
  }
}
