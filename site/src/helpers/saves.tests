// Saves for a test to open the page with, and the drill that the page has saved.
import json { Json }
import test_tabs { BrowserTab }
import ../rules/dealer { Deal }
import ../rules/drill { Attempt, Drill, Stage }
import ../rules/plans { Plan }
import ../rules/pot { Pot, any_clay }
import ../rules/question { Question }
import ../rules/reading { Cue }

// A drill as it's saved, which a test can fill in as it likes.
data Saved { number: Int, deal: Deal, stage: Stage, attempts: List<Attempt> }
Saved is Json

data SavedPlans { all: List<Plan> }
SavedPlans is Json

pub fn open_saved(saved: Str) -> BrowserTab {
  tab = test_tabs.open_tab("/")
  tab.store(:local, "drill", saved)
  tab.reload()
  tab
}

// Opens the page with `asked` as its first question.
pub fn open_at(asked: Question, aimed_at: Cue? = none) -> BrowserTab {
  open_saved(saved_at(asked, aimed_at))
}

pub fn saved_at(asked: Question, aimed_at: Cue?) -> Text {
  json.encode(Saved {
    number: 1,
    deal: Deal { question: asked, aimed_at },
    stage: :asking,
    attempts: [],
  })
}

// Opens the page at the verdict on the last of these answers.
pub fn open_after(answers: [(Question, Int)]) -> BrowserTab { open_saved(saved_after(answers)) }

pub fn saved_after(answers: [(Question, Int)]) -> Text {
  attempts = List.filled_by(answers.size, at => Attempt {
    number: at + 1,
    question: answers[at].0,
    answer: answers[at].1,
  })

  last = attempts[attempts.size - 1]
  json.encode(Saved {
    number: last.number,
    deal: Deal { question: last.question },
    stage: :marked,
    attempts,
  })
}

pub fn saved_drill(tab: BrowserTab) -> Drill {
  json.try_decode<Drill>(tab.stored(:local, "drill") else "") else Drill(any_clay)
}

// A save that has the same pot under each of these names.
pub fn saved_plans(names: [Text], planned: Pot = Pot.usual(:mug)) -> Text {
  all = names.map(name => Plan { name, pot: planned, room: 0, unit: :oz, wanted: none })
  json.encode(SavedPlans { all })
}

// Up to two characters are taken out at some place, and perhaps a digit is put there.
pub data Damage { place: u16, length: u8, digit: u8? }

pub fn Damage.done_to(self, save: Str) -> Text {
  from = Int(@place) % save.size
  to = min(save.size, from + Int(@length) % 3)
  save[..from] + (@digit.map(it => "{it % 10}") else "") + save[to..]
}
