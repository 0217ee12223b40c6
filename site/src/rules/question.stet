// The four kinds of question, and how an answer to each is marked.
import ./pair { Pair }
import ./pot { Feature, Pot }
import ./profile
import ./volume { Millilitres, most_millilitres }

// The ways that a pot can be stretched on the wheel.
pub table Pull | feature: Feature {
  up           | :height
  out          | :belly
}

pub data Stretch { start: Pot, pull: Pull, target: Millilitres }

// An answer is a whole number. It's millilitres for `capacity` and `twin`, the line's height above
// the pot's floor for `half_line`, and the new height or belly width for `stretch`.
pub type Question = capacity(Pot) | half_line(Pot) | stretch(Stretch) | twin(Pair)

// The pot that the question is about, as it's first shown.
pub fn Question.pot(self) -> Pot {
  claim if self is :capacity(shown) | :half_line(shown) { result == shown }
  claim if self is :stretch(stretch) { result == stretch.start }
  claim if self is :twin(pair) { result == pair.twin }

  match self {
    :capacity(shown) | :half_line(shown) => shown
    :stretch(stretch) => stretch.start
    :twin(pair) => pair.twin
  }
}

// Whether each of the question's pots is within its form's limits.
pub fn Question.is_within_limits(self) -> Bool {
  if self is :twin(pair) and not pair.known.is_within_limits() { return false }
  @pot().is_within_limits()
}

// Whether the answer is an amount, and not a place that something is dragged to.
pub fn Question.is_typed(self) -> Bool { self is :capacity(_) | :twin(_) }

// The least and the most that can be answered.
pub fn Question.limits(self) -> (Int, Int) {
  match self {
    :capacity(_) | :twin(_) => (1, most_millilitres)
    :half_line(shown) => ((shown.height - shown.wall) / 10, shown.height - shown.wall)
    :stretch(stretch) => pot.limits(stretch.start.form, stretch.pull.feature)
  }
}

pub fn Question.accepts(self, answer: Int) -> Bool {
  (least, most) = @limits()
  least <= answer <= most
}

// Where the answer stands before the potter has touched it.
pub fn Question.starting_point(self) -> Int {
  if self is :stretch(stretch) { stretch.start.size_of(stretch.pull.feature) } else { @limits().0 }
}

// The pot as an answer leaves it. Only a stretch changes it.
pub fn Question.pot_after(self, answer: Int) -> Pot {
  claim if @accepts(answer) {
    result == match self {
      :stretch(stretch) if stretch.pull == :up => Pot { ..stretch.start, height: answer }
      :stretch(stretch) => Pot { ..stretch.start, belly: answer }
      else => @pot()
    }
  }

  if self is :stretch(stretch) { stretch.pulled_to(answer) } else { @pot() }
}

pub fn Question.best_answer(self) -> Int {
  claim if self is :capacity(_) | :twin(_) { result == @pot().capacity() }
  claim if self is :half_line(shown) { result == profile.half_full(shown.inside()) }
  claim if self is :stretch(_) { @accepts(result) }

  match self {
    :capacity(_) | :twin(_) => @pot().capacity()
    :half_line(shown) => profile.half_full(shown.inside())
    :stretch(stretch) => stretch.best_size()
  }
}

pub fn Stretch.pulled_to(self, size: Int) -> Pot { @start.resized(@pull.feature, size) }

// The size whose capacity is nearest the target. A pot only gains room as it's stretched, so this
// searches by halves.
fn Stretch.best_size(self) -> Int {
  (least, most) = pot.limits(@start.form, @pull.feature)
  sizes = List.filled_by(most - least, step => least + step)
  enough = least + sizes.partition_point(size => @pulled_to(size).capacity() < @target)
  too_small = max(least, enough - 1)
  if @gap_at(too_small) < @gap_at(enough) { too_small } else { enough }
}

fn Stretch.gap_at(self, size: Int) -> Int { (@pulled_to(size).capacity() - @target).abs() }

// Every answer comes down to the same thing: the potter took some space to hold `judged`
// millilitres, and it really holds `actual`.
pub data Mark { judged: Int, actual: Int }

pub fn Question.mark(self, answer: Int) -> Mark {
  require @accepts(answer)
  claim match self {
    :capacity(shown) => result.judged == answer and result.actual == shown.capacity()
    :twin(pair) => result.judged == answer and result.actual == pair.twin.capacity()
    :half_line(shown) => 0 <= 2 * result.judged - shown.capacity() <= 1
      and result.actual == profile.spec_millilitres(shown.inside()[..answer], 100 - shown.shrinkage)
    :stretch(stretch) =>
      result.judged == stretch.target and result.actual == @pot_after(answer).capacity()
  }

  match self {
    :capacity(_) | :twin(_) => Mark { judged: answer, actual: @pot().capacity() }
    :half_line(shown) => Mark {
      judged: (shown.capacity() + 1) / 2,
      actual: profile.millilitres(shown.inside()[..answer], shown.fired_scale()),
    }
    :stretch(stretch) => Mark {
      judged: stretch.target,
      actual: stretch.pulled_to(answer).capacity(),
    }
  }
}

// Whether the answer is so far out that it may be a slip of the finger, such as 3000 for 300.
pub fn Question.is_slip(self, answer: Int) -> Bool {
  claim result == spec_is_slip(self, answer)

  mark = @mark(answer)
  @is_typed()
    and (mark.judged >= slip_factor * mark.actual or slip_factor * mark.judged <= mark.actual)
}

const slip_factor = 5

// A slip is a typed amount that's at least five times what the pot holds, or at most a fifth of it.
pub spec fn spec_is_slip(asked: Question, answer: Int) -> Bool {
  match asked {
    :capacity(shown) => not (shown.capacity() < 5 * answer < 25 * shown.capacity())
    :twin(pair) => not (pair.twin.capacity() < 5 * answer < 25 * pair.twin.capacity())
    :half_line(_) | :stretch(_) => false
  }
}

// Less than a millilitre, as in the very point of a bowl, counts as one.
pub fn Mark.ratio(self) -> F64 { F64(max(1, @judged)) / F64(max(1, @actual)) }

// The miss as a percentage of the truth. It's positive if the potter saw more room than there is.
pub fn Mark.percent(self) -> Int {
  // It's the nearest whole percentage.
  spec truth = max(1, @actual)
  claim -truth <= 2 * (result * truth - 100 * (@judged - truth)) <= truth

  volume.percent_above(@judged, base: @actual)
}

pub table Grade | label: Str {
  spot_on       | "Spot on"
  close         | "Close"
  wide          | "Some way off"
  fooled        | "Fooled"
}

pub fn Mark.grade(self) -> Grade {
  claim (result == :spot_on) == spec_is_within(self, 5)
  claim (result is :spot_on | :close) == spec_is_within(self, 15)
  claim (result == :fooled) == not spec_is_within(self, 30)

  grade_of(@percent().abs())
}

// Whether the miss rounds to `percent` or less, on either side.
pub spec fn spec_is_within(mark: Mark, percent: Int) -> Bool {
  truth = max(1, mark.actual)
  (199 - 2 * percent) * truth < 200 * mark.judged < (201 + 2 * percent) * truth
}

// The grade of a miss that has no sign.
pub table grade_of(miss: Int) -> Grade {
  0..=5   => :spot_on
  6..=15  => :close
  16..=30 => :wide
  else    => :fooled
}
