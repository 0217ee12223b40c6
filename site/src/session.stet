// The drill in progress and the potter's clay, which are saved in the browser and are the same in
// every tab.
import json { Json }
import storage
import ./rules/bias
import ./rules/drill { Drill }
import ./rules/pot { OwnClay }
import ./rules/question { Question }

// A first visit's mug is on show before a clay can be chosen, so it stays as it is with Any.
live store = storage.slot("drill", Drill(pot.any_clay), shows_notice: false)

pub live course = @store.value
pub live is_unreadable = @store.is_unreadable
pub live are_answers_unsaved = @store.has_failed
pub live asked = @course.deal.question
pub live readings = @course.readings(@chosen_clay)
pub live biases = bias.find_all(@readings)

data Choice { shrinkage: OwnClay? = none }
Choice is Json

// The clay has a slot of its own, so choosing one never writes to the drill, even an unreadable
// one.
live choice = storage.slot("clay", Choice {}, shows_notice: false)

pub live chosen_clay = @choice.value.shrinkage
pub live ordinary_clay = pot.ordinary_clay(@chosen_clay)
pub live is_clay_unsaved = @choice.has_failed

pub fn choose_clay(shrinkage: OwnClay?) { @choice.set(Choice { shrinkage }) }

// The answer that's being worked on. It's kept with its question, so it can't pass to the next one.
var working: (Question, Int)? = none

// It goes once its pot has been fired in any tab, since starting over brings the first pot back.
task forget_working {
  run while @course.stage != :asking

  @working = none
}

pub live working_answer: Int? = if @working is some((question, answer)) and question == @asked {
  answer
} else {
  none
}

pub fn set_working_answer(answer: Int?) {
  (least, most) = @asked.limits()
  @working = if answer is some(given) { (@asked, given.clamp(least, most)) } else { none }
}

pub fn submit() {
  (question, answer) = @working else return
  @store.change(it => it.answer(question, answer))
}

pub fn advance() {
  (seen, seed, chosen) = (@course.stage, Random.below(1_000_000_000), @chosen_clay)
  @store.change(it => it.advance(seen, seed, chosen))
}

pub fn start_over() {
  @working = none
  @store.set(Drill(@chosen_clay))
}
