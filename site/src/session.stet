// The drill in progress, which is saved in the browser and is the same in every tab.
import storage
import ./rules/bias
import ./rules/drill { Drill }
import ./rules/question { Question }

live store = storage.slot("drill", Drill())

pub live course = @store.value
pub live is_unreadable = @store.is_unreadable
pub live asked = @course.deal.question
pub live readings = @course.readings()
pub live biases = bias.find_all(@readings)

// The answer that's being worked on. It's kept with its question, so it can't pass to the next one.
var working: (Question, Int)? = none

// It goes once its pot has been fired in any tab, since starting over brings the first pot back.
task forget_working {
  run while @course.stage != :asking

  @working = none
}

pub live draft: Int? = if @working is some((question, answer)) and question == @asked {
  answer
} else {
  none
}

pub fn set_draft(answer: Int?) {
  (least, most) = @asked.limits()
  @working = if answer is some(given) { (@asked, given.clamp(least, most)) } else { none }
}

pub fn submit() {
  (question, answer) = @working else return
  @store.change(it => it.answer(question, answer))
}

pub fn advance() {
  (seen, seed) = (@course.stage, Random.below(1_000_000_000))
  @store.change(it => it.advance(seen, seed))
}

pub fn start_over() {
  @working = none
  @store.set(Drill())
}
