// What the page tests share.
import json { Json }
import test_tabs { BrowserTab, css }
import ./rules/dealer { Deal }
import ./rules/drill { Attempt, Stage }
import ./rules/pair { Pair }
import ./rules/pot { Feature, Pot }
import ./rules/question { Question }

// A drill as it's saved, which a test can fill in as it likes.
data Saved { number: Int, deal: Deal, stage: Stage, attempts: List<Attempt> }
Saved is Json

pub fn open_saved(saved: Str) -> BrowserTab {
  tab = test_tabs.open_tab("/")
  tab.store(:local, "drill", saved)
  tab.reload()
  tab
}

// Opens the page with `asked` as its first question.
pub fn open_at(asked: Question) -> BrowserTab {
  open_saved(json.encode(Saved {
    number: 1,
    deal: Deal { question: asked },
    stage: :asking,
    attempts: [],
  }))
}

pub fn twins(known: Pot, feature: Feature, size: Int) -> Question {
  :twin(Pair.of(known, feature, size) else panic("they're the same"))
}

// The text of each match, with its unbreakable spaces made plain.
pub fn read(tab: BrowserTab, selector: Str) -> List<Text> {
  tab.texts(css(selector)).map(text => text.replace("\u{a0}", " "))
}

pub fn answer_in_ml(tab: BrowserTab, amount: Str) {
  tab.type("Millilitres", amount)
  tab.click("Fire it and fill it")
}
