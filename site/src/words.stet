// The sentences in which a question is put and answered.
import ./rules/drill { Attempt }
import ./rules/pair { Pair }
import ./rules/pot { Feature, Pot }
import ./rules/question { Mark, Pull, Question }
import ./rules/unit { Unit }
import ./rules/volume

// The space can't break, so a figure is never parted from its unit.
pub fn ml(millilitres: Int) -> Text { "{millilitres.with_commas()}\u{a0}ml" }

// An amount in millilitres, and in ounces too if they've been chosen.
pub fn amount(millilitres: Int, chosen: Unit) -> Text {
  in_units(millilitres, unit.tenths_in(millilitres), chosen)
}

// The same for the most that can be ordered, where the nearest tenth of an ounce may be too much.
pub fn most(millilitres: Int, chosen: Unit) -> Text {
  in_units(millilitres, unit.tenths_within(millilitres), chosen)
}

fn in_units(millilitres: Int, tenths: Int, chosen: Unit) -> Text {
  if chosen == :ml { return ml(millilitres) }
  "{ml(millilitres)}, or {tenths / 10}.{tenths % 10}\u{a0}oz"
}

pub fn cm(millimetres: Int) -> Text { "{millimetres / 10}.{millimetres % 10}\u{a0}cm" }

pub fn mm(millimetres: Int) -> Text { "{millimetres}\u{a0}mm" }

pub fn grams(weight: Int) -> Text { "{weight.with_commas()}\u{a0}g" }

pub fn size(feature: Feature, figure: Int) -> Text {
  match feature {
    :height | :belly => cm(figure)
    :wall => mm(figure)
    :shrinkage => "{figure}%"
  }
}

pub fn measurements(shown: Pot) -> Text {
  "{cm(shown.height)} tall and {cm(shown.belly)} wide, with {size(:wall, shown.wall)} walls"
}

pub fn prompt(asked: Question) -> Text {
  form = asked.pot().form.label
  match asked {
    :capacity(_) => "How much will this {form} hold once it’s fired?"
    :half_line(_) => "Where will this {form} be half full?"
    :stretch(stretch) => match stretch.pull {
      :up => "Pull this {form} taller, so that it will hold {ml(stretch.target)}."
      :out => "Widen this {form}, so that it will hold {ml(stretch.target)}."
    }
    :twin(pair) =>
      "The first {form} will hold {ml(pair.known.capacity())}. How much will its twin hold?"
  }
}

pub fn hint(asked: Question) -> Text {
  shrinks = "This clay shrinks {asked.pot().shrinkage}%."
  match asked {
    :capacity(_) => "It’s wet from the wheel, and cut open to show the wall. Judge the whole pot, full to the brim. {shrinks}"
    :half_line(_) => "Drag the line until there’s as much room below it as above."
    :stretch(_) => "Drag the pot until it would hold that once fired, full to the brim. {shrinks}"
    :twin(pair) => "The twin {difference(pair)}. Everything else is the same."
  }
}

fn difference(pair: Pair) -> Str {
  describe_difference(
    pair.feature,
    pair.twin.size_of(pair.feature) > pair.known.size_of(pair.feature),
  )
}

table describe_difference(feature: Feature, is_more: Bool) -> Str {
  :height    | true  => "is taller"
  :height    | false => "is shorter"
  :belly     | true  => "has a wider belly"
  :belly     | false => "has a narrower belly"
  :wall      | true  => "has thicker walls"
  :wall      | false => "has thinner walls"
  :shrinkage | true  => "is of a clay that shrinks more"
  :shrinkage | false => "is of a clay that shrinks less"
}

pub fn truth(attempt: Attempt) -> Text {
  actual = ml(attempt.mark().actual)
  match attempt.question {
    :capacity(_) => "It holds {actual}."
    :twin(_) => "The twin holds {actual}."
    :stretch(_) => "Yours holds {actual}."
    :half_line(shown) =>
      "It’s half full {way_up(shown, attempt.question.best_answer())}% of the way up."
  }
}

// A line's height as a percentage of the pot's depth.
fn way_up(shown: Pot, line: Int) -> Int { percent_of(line, shown.height - shown.wall) }

fn percent_of(part: Int, whole: Int) -> Int { (part * 200 + whole) / (2 * whole) }

pub fn explanation(attempt: Attempt) -> Text {
  mark = attempt.mark()
  given = match attempt.question {
    :capacity(_) => "You said {ml(mark.judged)}."
    :twin(pair) => "{effect_of_difference(pair)} You said {ml(mark.judged)}."
    :half_line(_) =>
      "Half of it is {ml(mark.judged)}, and there’s {ml(mark.actual)} below your line."
    :stretch(stretch) => {
      needed = "{cm(attempt.question.best_answer())} {dimension(stretch.pull)}"
      "For {ml(mark.judged)} it had to be {needed}, and you made it {cm(attempt.answer)}."
    }
  }

  if attempt.is_slip() { "{given} {miss(mark)} {slip_notice}" } else { "{given} {miss(mark)}" }
}

const slip_notice = "That’s so far out that it may be a slip, so it doesn’t count toward a bias."

table dimension(pull: Pull) -> Str {
  :up  => "tall"
  :out => "wide"
}

fn effect_of_difference(pair: Pair) -> Text {
  (from, to) = (pair.known.size_of(pair.feature), pair.twin.size_of(pair.feature))
  change = volume.percent_above(pair.twin.capacity(), base: pair.known.capacity())
  verb = if change < 0 { "took away" } else { "added" }
  "{pair.feature.label} went from {size(pair.feature, from)} to {size(pair.feature, to)}, which {verb} {change.abs()}%."
}

fn miss(mark: Mark) -> Text {
  percent = mark.percent()
  if percent == 0 { return "You couldn’t have done better." }
  if percent >= 200 {
    return "You saw {mark.ratio().to_fixed(1)} times as much room as there is."
  }

  "You saw {percent.abs()}% {if percent > 0 { "more" } else { "less" }} room than there is."
}

// A miss in a few characters, for a label.
pub fn signed_miss(mark: Mark) -> Text {
  percent = mark.percent()
  if percent >= 200 { "×{mark.ratio().to_fixed(1)}" } else { signed(percent) }
}

fn signed(percent: Int) -> Text {
  if percent > 0 { "+{percent}%" } else if percent < 0 { "−{-percent}%" } else { "0%" }
}
