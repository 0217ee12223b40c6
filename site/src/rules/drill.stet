// A potter's whole course: the pot in front of them, and the answers that they've given.
import json { Json }
import ./dealer { Deal }
import ./form { Form }
import ./loads { load_of, load_size, place_in_load }
import ./pot { OwnClay, Pot }
import ./question { Mark, Question }
import ./reading { Reading }

// Older answers are forgotten, so that the browser's storage never fills.
pub const attempts_kept = 300

// Only the latest answers are fitted, so that a bias that's been cured stops being reported.
pub const attempts_fitted = 40

// `number` counts from 1, through all the loads.
pub data Attempt { number: Size, question: Question, answer: Int } where question.accepts(answer)

pub fn Attempt.mark(self) -> Mark { @question.mark(@answer) }

pub fn Attempt.is_slip(self) -> Bool {
  claim result == question.spec_is_slip(@question, @answer)

  @question.is_slip(@answer)
}

// The pot that went into the kiln.
pub fn Attempt.pot(self) -> Pot { @question.pot_after(@answer) }

// A pot is asked about and then marked. After a load's last pot, the kiln is unloaded.
pub type Stage = asking | marked | unloading

pub type Drill {
  pub readonly number: Size,
  pub readonly deal: Deal,
  pub readonly stage: Stage,
  pub readonly attempts: List<Attempt>,
}
  claim @number >= 1
  // No pot is ever marked twice.
  claim every later in 1..@attempts.size { @attempts[later - 1].number < @attempts[later].number }
  claim if @attempts.last() is some(last) and @stage == :asking { last.number < @number }
  claim @stage == :asking or (@attempts.last() is some(last) and last.number == @number)
  // Every pot is within its form's limits. A save that breaks any of these claims isn't read.
  claim @deal.question.is_within_limits()
  claim every it in @attempts { it.question.is_within_limits() }
  // The answer that's on show fits the pot that's on show.
  claim if @attempts.last() is some(last) and @stage != :asking {
    @deal.question.accepts(last.answer)
  }
  // No answer is ever changed, and none is forgotten until there are 300 after it.
  claim every method { spec_keeps_answers(old @attempts, @attempts) }

pub Drill is Json

spec fn spec_keeps_answers(before: [Attempt], after: [Attempt]) -> Bool {
  after == before or (not after.is_empty() and after[..after.size - 1] == spec_kept(before))
}

// The answers that stay when another is added.
spec fn spec_kept(attempts: [Attempt]) -> [Attempt] {
  if attempts.size < 300 { attempts } else { attempts[1..] }
}

pub fn Drill.new(chosen_clay: OwnClay?) -> Drill {
  claim result.number == 1 and result.stage == :asking and result.attempts.is_empty()
  claim result.deal == dealer.first(chosen_clay)

  Drill { number: 1, deal: dealer.first(chosen_clay), stage: :asking, attempts: [] }
}

// Takes an answer to `question`. It's ignored unless that's still the question being asked, since
// another tab may have moved on.
pub fn Drill.answer(edit self, question: Question, answer: Int) {
  spec is_due =
    old @stage == :asking and question == old @deal.question and question.accepts(answer)
  claim if not is_due { identical(self, old self) }
  claim if is_due { @stage == :marked }

  // It's recorded against the pot that was asked, after the earlier answers, and that pot stays.
  claim if is_due {
    @attempts == spec_kept(old @attempts) + [Attempt { number: @number, question, answer }]
  }

  claim @number == old @number and @deal == old @deal

  if @stage != :asking or question != @deal.question or not question.accepts(answer) { return }
  if @attempts.size >= attempts_kept { _ = @attempts.remove(0) }
  @attempts.push(Attempt { number: @number, question, answer })
  @stage = :marked
}

pub fn Drill.ends_a_load(self) -> Bool { place_in_load(@number) == load_size }

// Goes on from the stage that the potter saw, unless the drill has already left it.
pub fn Drill.advance(edit self, seen: Stage, seed: Int, chosen_clay: OwnClay?) {
  claim @attempts == old @attempts

  // A pot can't be skipped.
  claim if old @stage == :asking { identical(self, old self) }
  claim if old @stage != seen { identical(self, old self) }

  // The kiln is unloaded after every tenth pot, and the next pot is dealt from the fitted answers.
  spec is_due = old @stage == seen and seen != :asking
  spec unloads = seen == :marked and old @number % 10 == 0
  claim if is_due and unloads {
    @stage == :unloading and @number == old @number and @deal == old @deal
  }

  claim if is_due and not unloads { @stage == :asking and @number == old @number + 1 }
  claim if is_due and not unloads {
    @deal
      == dealer.deal(old @number, old @readings(chosen_clay), old @forms_seen(), seed, chosen_clay)
  }

  if @stage != seen or @stage == :asking { return }
  if @stage == :marked and @ends_a_load() {
    @stage = :unloading
    return
  }

  @deal = dealer.deal(@number, @readings(chosen_clay), @forms_seen(), seed, chosen_clay)
  @number += 1
  @stage = :asking
}

// The answer to the pot in front of the potter, once it's been given.
pub fn Drill.marked(self) -> Attempt? {
  claim (result is none) == (@stage == :asking)
  claim if result is some(attempt) { attempt.number == @number and @attempts.has(attempt) }

  if @stage == :asking { none } else { @attempts.last() }
}

// The picture needs an answer that its question accepts. Every Drill has one, even from a damaged
// save.
pub proof fn can_be_drawn(course: Drill) {
  spec asked = course.deal.question
  claim asked.accepts(course.marked()?.answer else asked.starting_point())
}

pub fn Drill.readings(self, chosen_clay: OwnClay?) -> List<Reading> {
  // There's one for each of the last 40 answers that wasn't a slip, in order, and no others.
  spec counted = spec_counted(@attempts)
  claim result.size == counted.size
  claim every at, it in counted {
    identical(result[at], Reading.of(it.question, it.answer, chosen_clay))
  }

  // This follows from the claims of `Reading.of`, but `shrinkage_is_cleared_only_across_clays` in
  // evidence.stet needs it here, where those calls are known to have returned.
  claim every at, it in counted {
    every shrinkage in result[at].clays { reading.spec_speaks_of(it.question, shrinkage) }
  }

  latest = @attempts[max(0, @attempts.size - attempts_fitted)..]
  evidence = latest.filter(it => not it.is_slip())
  prove identical(evidence, counted)
  evidence.map(it => Reading.of(it.question, it.answer, chosen_clay))
}

// The last 40 answers, less the slips.
pub spec fn spec_counted(attempts: [Attempt]) -> [Attempt] {
  attempts[max(0, attempts.size - 40)..].filter(
    it => not question.spec_is_slip(it.question, it.answer)
  )
}

// The form of each pot that's been answered, even with a slip.
fn Drill.forms_seen(self) -> List<Form> { @attempts.map(it => it.question.pot().form) }

pub fn Drill.attempts_in(self, load: Int) -> List<Attempt> {
  @attempts.filter(it => load_of(it.number) == load)
}
