import random
import test_tabs { css, open_tab, role, wait }
import ./helpers/clicks {
  answer_control, answer_in_ml, enter_answer, read, show_eye, start_over_in,
}
import ./helpers/saves { Damage, open_at, open_saved, saved_drill }
import ./helpers/students { twins }
import ./rules/pot { Pot }

with test_tabs

test "a reload keeps the pot, and gives no second try" {
  tab = open_tab("/")
  answer_in_ml(tab, "450")
  tab.reload()
  expect read(tab, "h2") == ["It holds 317 ml."]
  tab.click("Next pot")
  second = tab.attribute(css(".cut"), "d")
  tab.reload()
  expect tab.attribute(css(".cut"), "d") == second
}

test "a half-made answer survives a look at another screen" {
  tab = open_tab("/")
  tab.type("Millilitres", "333")
  show_eye(tab)
  tab.click("Drill")
  expect tab.value("Millilitres") == "333"
}

test "two tabs share one drill, and a half-made answer doesn't pass to the next pot" {
  (one, other) = (open_tab("/"), open_tab("/"))
  one.type("Millilitres", "60")
  answer_in_ml(other, "450")
  expect read(one, "h2") == ["It holds 317 ml."]
  other.click("Next pot")
  one.click("Fire it and fill it")
  expect one.texts(role(:alert)) == ["Move the line first."]
}

test "starting over in one tab takes the other back to a wet mug" {
  (one, other) = (open_tab("/"), open_tab("/"))
  answer_in_ml(one, "450")
  start_over_in(other)
  other.click("Notebook")
  expect one.count(css(".water")) == 0
  expect read(one, ".asked-pot .caption")[0] == "Wet stoneware"
  answer_in_ml(one, "317")
  expect read(other, "tbody strong") == ["0%"]
}

test "after starting over in another tab, the first mug doesn't have its old answer" {
  (one, other) = (open_tab("/"), open_tab("/"))
  answer_in_ml(one, "450")
  start_over_in(other)
  expect one.value("Millilitres") == ""
}

// A tab that was asleep hears only of the last save, which may be of a pot with the same number.
test "a half-made answer doesn't stay beside the pot that has taken its place" {
  saved = open_at(twins(Pot.usual(:jug), :wall, 11)).stored(:local, "drill")
  tab = open_tab("/", browser: "other")
  tab.type("Millilitres", "60")
  tab.store(:local, "drill", saved)
  expect tab.value("Millilitres") == ""
}

type Act = enter | go_on | start_over | look_away

const likely_acts: [Act] = [:enter, :go_on, :go_on, :go_on, :start_over, :look_away]

test "each tab shows just what was entered in it for the pot that's being asked" {
  set_time_limit(5m)
  tabs = [open_tab("/"), open_tab("/")]
  for tab in tabs { tab.set_frame_rate(4) }
  var rng = random.new(1), entered: List<Int?> = [none, none]
  for _ in 0..120 {
    (at, act) = (rng.below(2), likely_acts[rng.below(likely_acts.size)])
    (tab, before) = (tabs[at], saved_drill(tabs[at]))
    wait(1s)
    match act {
      :enter | :go_on if before.stage == :asking and entered[at] is none => {
        answer = before.deal.question.best_answer() + at
        enter_answer(tab, answer)
        entered[at] = answer
      }
      :go_on => tab.click(css(".panel button"))
      :start_over if not before.attempts.is_empty() => start_over_in(tab)
      else => for screen in ["Plan a pot", "Drill"] { tab.click(screen) }
    }

    after = saved_drill(tab)
    if after != before { entered = [none, none] }
    if after.stage != :asking { continue }
    question = after.deal.question
    untouched = if question is :capacity(_) | :twin(_) { "" } else { "{question.starting_point()}" }
    for which, shown in tabs {
      expect shown.value(answer_control()) == (entered[which].map(it => "{it}") else untouched)
    }
  }
}

// The page saved this after four pots, one of each kind.
const real_save = `{"number":4,"deal":{"question":{"stretch":{"start":{"form":"jar","height":119,`
  + `"belly":159,"wall":5,"shrinkage":12},"pull":"up","target":1200}}},"stage":"marked",`
  + `"attempts":[{"number":1,"question":{"capacity":{"form":"mug","height":104,"belly":94,`
  + `"wall":6,"shrinkage":13}},"answer":412},{"number":2,"question":{"half_line":{"form":"bowl",`
  + `"height":76,"belly":157,"wall":4,"shrinkage":14}},"answer":45},{"number":3,"question":`
  + `{"twin":{"known":{"form":"vase","height":155,"belly":121,"wall":8,"shrinkage":14},"twin":`
  + `{"form":"vase","height":155,"belly":121,"wall":3,"shrinkage":14},"feature":"wall"}},`
  + `"answer":772},{"number":4,"question":{"stretch":{"start":{"form":"jar","height":119,`
  + `"belly":159,"wall":5,"shrinkage":12},"pull":"up","target":1200}},"answer":155}]}`

test "a real save is read back as it was marked" {
  tab = open_saved(real_save)
  expect read(tab, ".shelf strong") == ["+30%", "−1%", "+30%", "0%"]
  expect tab.count(role(:alert)) == 0
}

const notice =
  "Your saved answers couldn’t be read, so this is a fresh drill. Firing a pot will replace them."

test "a potter whose answers can't be read is told so, until a new one has replaced them" {
  tab = open_saved(real_save.replace("bowl", "teapot"))
  expect tab.texts(role(:alert)) == [notice]
  answer_in_ml(tab, "450")
  expect tab.count(role(:alert)) == 0
}

test "however a save is damaged, either its answers are all there or the page says that they aren't" (
  damage: Damage,
) {
  set_time_limit(5m)
  tab = open_saved(damage.done_to(real_save))
  expect (tab.count(css(".shelf .ware")), tab.count(css(".alert"))) is (4, 0) | (0, 1)
  expect tab.count(css(".studio")) == 1
}

const tall_mug_save =
  `{"number":1,"deal":{"question":{"stretch":{"start":{"form":"mug","height":161,`
    + `"belly":88,"wall":6,"shrinkage":12},"pull":"up","target":400}}},"stage":"asking","attempts":[]}`

test "a saved mug that's taller than a mug can be gives way to a fresh drill" {
  tab = open_saved(tall_mug_save)
  expect read(tab, "h2") == ["Pull this mug taller, so that it will hold 400 ml."]
  tab.close()

  damaged = open_saved(tall_mug_save.replace("161", "300"))
  expect damaged.texts(role(:alert)) == [notice]
  answer_in_ml(damaged, "450")
  expect read(damaged, "h2") == ["It holds 317 ml."]
}

const marked_line_save = `{"number":1,"deal":{"question":{"half_line":{"form":"bowl","height":116,`
  + `"belly":150,"wall":6,"shrinkage":12}}},"stage":"marked","attempts":[{"number":1,"question":`
  + `{"half_line":{"form":"bowl","height":116,"belly":150,"wall":6,"shrinkage":12}},"answer":70}]}`

test "a saved line that's above the rim of the pot on show gives way to a fresh drill" {
  tab = open_saved(
    marked_line_save.replace(
      `"deal":{"question":{"half_line":{"form":"bowl","height":116`,
      `"deal":{"question":{"half_line":{"form":"bowl","height":66`,
    )
  )
  expect tab.texts(role(:alert)) == [notice]
  expect read(tab, "h2") == ["How much will this mug hold once it’s fired?"]
}
