// What a potter does on the page, and what they read there.
import json
import test_tabs { BrowserTab, css }
import ../rules/drill { Drill }
import ../rules/pot { OwnClay }
import ./saves { open_saved, saved_drill }

// The text of each match, with its unbreakable spaces made plain.
pub fn read(tab: BrowserTab, selector: Str) -> List<Text> {
  tab.texts(css(selector)).map(text => text.replace("\u{a0}", " "))
}

pub fn number_in(tab: BrowserTab, selector: Str, attribute: Str) -> F64 {
  tab.attribute(css(selector), attribute)?.to_float() else panic("not a number")
}

// Whether the whole picture and the control can be seen together, with neither covering the other.
pub fn shows_picture_and(tab: BrowserTab, control: Str, window_height: Int) -> Bool {
  (picture, box) = (tab.bounding_box(css(".studio")), tab.bounding_box(control))
  not picture.overlaps(box)
    and [picture, box].all(it => it.y > -1.0 and it.y + it.height < F64(window_height) + 1.0)
}

pub fn answer_in_ml(tab: BrowserTab, amount: Str) {
  tab.type("Millilitres", amount)
  tab.click("Fire it and fill it")
}

// The field for an amount, or else the slider for a line or a stretch.
pub fn answer_control() -> Text { css(".amount input, .slider input") }

pub fn enter_answer(tab: BrowserTab, answer: Int) { tab.type(answer_control(), "{answer}") }

pub fn fire(tab: BrowserTab, answer: Int) {
  enter_answer(tab, answer)
  tab.click("Fire it and fill it")
}

pub fn answer_well(tab: BrowserTab) { fire(tab, saved_drill(tab).deal.question.best_answer()) }

pub fn choose(tab: BrowserTab, clay: Str) { tab.type("My clay", clay) }

// The tab's name changes as biases are found.
pub fn show_eye(tab: BrowserTab) { tab.click(css("[role=tab]:nth-of-type(2)")) }

// Chooses a clay, and looks at Your eye.
pub fn look_with(tab: BrowserTab, clay: Str) {
  tab.click("Drill")
  choose(tab, clay)
  show_eye(tab)
}

pub fn open_eye(course: Drill, clay: OwnClay) -> BrowserTab {
  tab = open_saved(json.encode(course))
  look_with(tab, "{clay}%")
  tab
}

// What a card says of its cue, without the plot, the forms and the advice.
pub fn card(tab: BrowserTab, cue: Str) -> List<Text> {
  read(tab, "#cue-{cue} :is(strong, p:not(.advice))")
}

pub fn start_over_in(tab: BrowserTab) {
  tab.click("Notebook")
  tab.click("Start over")
  tab.click("Forget it all")
  tab.click("Drill")
}

// All that the drill and the Notebook show, but for the choice of clay. It ends at the drill.
pub fn drill_and_notebook(tab: BrowserTab) -> List<Text> {
  tab.click("Drill")
  drill = read(tab, ".workspace, .shelf")
  tab.click("Notebook")
  notebook = read(tab, ".report")
  tab.click("Drill")
  drill + notebook
}

pub fn open_planner() -> BrowserTab {
  tab = test_tabs.open_tab("/")
  tab.click("Plan a pot")
  tab
}

pub fn slide(tab: BrowserTab, settings: [(Str, Int)]) {
  for (slider, setting) in settings { tab.type(slider, "{setting}") }
}

pub fn size_to(tab: BrowserTab, amount: Str, way: Str) {
  tab.type("Amount wanted", amount)
  tab.click("Size by {way}")
}

// The planned pot's height and belly, as its sliders have them.
pub fn planned_size(tab: BrowserTab) -> Text {
  "{tab.value("Height")} by {tab.value("Belly width")}"
}

pub fn keep_as(tab: BrowserTab, name: Str) {
  tab.type("Name", name)
  tab.click("Keep this plan")
}

// What it says by the Keep button.
pub fn notice(tab: BrowserTab) -> Text { read(tab, ".keeping [role=status] p").join("") }

pub fn plan_names(tab: BrowserTab) -> List<Text> { read(tab, ".plans tbody tr > :first-child") }
