// What the page tests share.
import json { Json }
import random
import test_tabs { BrowserTab, css }
import ./rules/dealer { Deal }
import ./rules/drill { Attempt, Drill, Stage }
import ./rules/pair { Pair }
import ./rules/plans { Plan }
import ./rules/pot { Feature, OwnClay, Pot, any_clay }
import ./rules/question { Question, Stretch }
import ./rules/reading { Cue }

// A drill as it's saved, which a test can fill in as it likes.
data Saved { number: Int, deal: Deal, stage: Stage, attempts: List<Attempt> }
Saved is Json

data SavedPlans { all: List<Plan> }
SavedPlans is Json

pub fn open_saved(saved: Str) -> BrowserTab {
  tab = test_tabs.open_tab("/")
  tab.store(:local, "drill", saved)
  tab.reload()
  tab
}

// Opens the page with `asked` as its first question.
pub fn open_at(asked: Question, aimed_at: Cue? = none) -> BrowserTab {
  open_saved(saved_at(asked, aimed_at))
}

pub fn saved_at(asked: Question, aimed_at: Cue?) -> Text {
  json.encode(Saved {
    number: 1,
    deal: Deal { question: asked, aimed_at },
    stage: :asking,
    attempts: [],
  })
}

pub fn twins(known: Pot, feature: Feature, size: Int) -> Question {
  :twin(Pair.of(known, feature, size) else panic("they're the same"))
}

pub fn times_the_truth(asked: Question, factor: F64) -> (Question, Int) {
  (asked, (F64(asked.best_answer()) * factor).round().to_int_clamped())
}

// The text of each match, with its unbreakable spaces made plain.
pub fn read(tab: BrowserTab, selector: Str) -> List<Text> {
  tab.texts(css(selector)).map(text => text.replace("\u{a0}", " "))
}

pub fn answer_in_ml(tab: BrowserTab, amount: Str) {
  tab.type("Millilitres", amount)
  tab.click("Fire it and fill it")
}

// Opens the page at the verdict on the last of these answers.
pub fn open_after(answers: [(Question, Int)]) -> BrowserTab { open_saved(saved_after(answers)) }

pub fn saved_after(answers: [(Question, Int)]) -> Text {
  attempts = List.filled_by(answers.size, at => Attempt {
    number: at + 1,
    question: answers[at].0,
    answer: answers[at].1,
  })

  last = attempts[attempts.size - 1]
  json.encode(Saved {
    number: last.number,
    deal: Deal { question: last.question },
    stage: :marked,
    attempts,
  })
}

pub fn saved_drill(tab: BrowserTab) -> Drill {
  json.try_decode<Drill>(tab.stored(:local, "drill") else "") else Drill(any_clay)
}

// Gives the best answer to the question that's showing, with a capacity made `factor` times larger.
pub fn answer_well(tab: BrowserTab, factor: F64 = 1.0) {
  asked = saved_drill(tab).deal.question
  best = asked.best_answer()
  match asked {
    :capacity(_) | :twin(_) => tab.type("Millilitres", (F64(best) * factor).to_fixed(0))
    :half_line(_) | :stretch(_) => tab.type(css(".slider input"), "{best}")
  }

  tab.click("Fire it and fill it")
}

// The answer of a student who takes every pot to be in their own clay, and is `factor` times out on
// each capacity and stretch. They scale a twin from its first pot, and put a line where it belongs.
pub fn answer_as_if_in(clay: OwnClay, asked: Question, factor: F64) -> Int {
  match asked {
    :capacity(shown) => (holds_in(clay, shown) * factor).round().to_int_clamped()
    :twin(pair) => {
      scale = holds_in(clay, pair.twin) / holds_in(clay, pair.known)
      (F64(pair.known.capacity()) * scale).round().to_int_clamped()
    }
    :half_line(_) => asked.best_answer()
    :stretch(stretch) => Question.stretch(Stretch {
      ..stretch,
      start: Pot { ..stretch.start, shrinkage: clay },
      target: (F64(stretch.target) / factor).round().to_int_clamped(1, 20_000),
    }).best_answer()
  }
}

fn holds_in(clay: OwnClay, shown: Pot) -> F64 { F64(Pot { ..shown, shrinkage: clay }.capacity()) }

// A drill that was started over in this clay, at the verdict on its last pot.
pub fn drill_in(clay: OwnClay, pots: Size, seed: Int, answer: fn(Question) -> Int) -> Drill {
  var course = Drill(clay), rng = random.new(seed)
  for _ in 0..pots {
    while course.stage != :asking { course.advance(course.stage, rng.below(1_000_000), clay) }

    asked = copy course.deal.question
    course.answer(asked, answer(asked))
  }

  course
}

pub fn choose(tab: BrowserTab, clay: Str) { tab.type("My clay", clay) }

// The tab's name changes as biases are found.
pub fn show_eye(tab: BrowserTab) { tab.click(css("[role=tab]:nth-of-type(2)")) }

pub fn start_over_in(tab: BrowserTab) {
  tab.click("Notebook")
  tab.click("Start over")
  tab.click("Forget it all")
  tab.click("Drill")
}

pub fn number_in(tab: BrowserTab, selector: Str, attribute: Str) -> F64 {
  tab.attribute(css(selector), attribute)?.to_float() else panic("not a number")
}

pub fn open_planner() -> BrowserTab {
  tab = test_tabs.open_tab("/")
  tab.click("Plan a pot")
  tab
}

pub fn slide(tab: BrowserTab, settings: [(Str, Int)]) {
  for (slider, setting) in settings { tab.type(slider, "{setting}") }
}

pub fn size_to(tab: BrowserTab, amount: Str, way: Str) {
  tab.type("Amount wanted", amount)
  tab.click("Size by {way}")
}

// The planned pot's height and belly, as its sliders have them.
pub fn planned_size(tab: BrowserTab) -> Text {
  "{tab.value("Height")} by {tab.value("Belly width")}"
}

pub fn keep_as(tab: BrowserTab, name: Str) {
  tab.type("Name", name)
  tab.click("Keep this plan")
}

// What it says by the Keep button.
pub fn notice(tab: BrowserTab) -> Text { read(tab, ".keeping [role=status] p").join("") }

pub fn plan_names(tab: BrowserTab) -> List<Text> { read(tab, ".plans tbody tr > :first-child") }

// A save that has the same pot under each of these names.
pub fn saved_plans(names: [Text], planned: Pot = Pot.usual(:mug)) -> Text {
  all = names.map(name => Plan { name, pot: planned, room: 0, unit: :oz, wanted: none })
  json.encode(SavedPlans { all })
}

// Whether the whole picture and the control can be seen together, with neither covering the other.
pub fn shows_picture_and(tab: BrowserTab, control: Str, window_height: Int) -> Bool {
  (picture, box) = (tab.bounding_box(css(".studio")), tab.bounding_box(control))
  not picture.overlaps(box)
    and [picture, box].all(it => it.y > -1.0 and it.y + it.height < F64(window_height) + 1.0)
}
