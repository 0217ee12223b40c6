// Imaginary students, the questions that they're set, and the drills that they play.
import random
import ../rules/drill { Drill }
import ../rules/pair { Pair }
import ../rules/pot { Feature, OwnClay, Pot }
import ../rules/question { Question, Stretch }

pub fn twins(known: Pot, feature: Feature, size: Int) -> Question {
  :twin(Pair.of(known, feature, size) else panic("they're the same"))
}

pub fn times_the_truth(asked: Question, factor: F64) -> (Question, Int) {
  (asked, (F64(asked.best_answer()) * factor).round().to_int_clamped())
}

// Each of these is an answer about a mug that holds 257 ml.
pub fn mug_answers(amounts: [Int]) -> List<(Question, Int)> {
  amounts.map(amount => (Question.capacity(Pot.usual(:mug)), amount))
}

// The answer of a student who takes every pot to be in their own clay, and is `factor` times out on
// each capacity and stretch. They scale a twin from its first pot, and put a line where it belongs.
pub fn answer_as_if_in(clay: OwnClay, asked: Question, factor: F64) -> Int {
  match asked {
    :capacity(shown) => (holds_in(clay, shown) * factor).round().to_int_clamped()
    :twin(pair) => {
      scale = holds_in(clay, pair.twin) / holds_in(clay, pair.known)
      (F64(pair.known.capacity()) * scale).round().to_int_clamped()
    }
    :half_line(_) => asked.best_answer()
    :stretch(stretch) => Question.stretch(Stretch {
      ..stretch,
      start: Pot { ..stretch.start, shrinkage: clay },
      target: (F64(stretch.target) / factor).round().to_int_clamped(1, 20_000),
    }).best_answer()
  }
}

fn holds_in(clay: OwnClay, shown: Pot) -> F64 { F64(Pot { ..shown, shrinkage: clay }.capacity()) }

// Answers this many more pots, and stops at the verdict on the last.
pub fn play_on(
  edit course: Drill,
  chosen_clay: OwnClay?,
  pots: Size,
  seed: Int,
  answer: fn(Question) -> Int,
) {
  var rng = random.new(seed)
  for _ in 0..pots {
    while course.stage != :asking {
      course.advance(course.stage, rng.below(1_000_000), chosen_clay)
    }

    asked = copy course.deal.question
    course.answer(asked, answer(asked))
  }
}

// A drill that was started over with this choice of clay, and then played.
pub fn drill_in(
  chosen_clay: OwnClay?,
  pots: Size,
  seed: Int,
  answer: fn(Question) -> Int,
) -> Drill {
  var course = Drill(chosen_clay)
  play_on(edit course, chosen_clay, pots, seed, answer)
  course
}
