// Throws the pots for a question: ordinary ones, or ones with a feature exaggerated.
import random { Rng }
import ./form { Form }
import ./pair { Pair }
import ./pot { Feature, OwnClay, Pot, least_clay_gap }
import ./question { Pull, Stretch }
import ./volume { Millilitres }

// The sizes that a feature is drawn from. An ordinary pot is anywhere from small to large.
pub type Band = small | large | ordinary | exaggerated

// Height and belly are percentages of what's usual for the form.
table band_ends(feature: Feature, band: Band) -> (Int, Int) {
  :height    | :small       => (75, 92)
  :height    | :large       => (118, 130)
  :height    | :ordinary    => (75, 130)
  :height    | :exaggerated => (150, 170)
  :belly     | :small       => (82, 94)
  :belly     | :large       => (112, 120)
  :belly     | :ordinary    => (82, 120)
  :belly     | :exaggerated => (136, 150)
  :wall      | :small       => (3, 4)
  :wall      | :large       => (8, 9)
  :wall      | :ordinary    => (3, 9)
  :wall      | :exaggerated => (11, 12)
  :shrinkage | :small       => (7, 9)
  :shrinkage | :large       => (14, 16)
  :shrinkage | :ordinary    => (7, 16)
  :shrinkage | :exaggerated => (18, 20)
}

fn draw_size(edit rng: Rng, form: Form, feature: Feature, band: Band) -> Int {
  (least, most) = band_ends(feature, band)
  drawn = rng.between(least, most)
  match feature {
    :height => form.usual_height * drawn / 100
    :belly => form.usual_belly * drawn / 100
    :wall | :shrinkage => drawn
  }
}

fn redraw(edit rng: Rng, thrown: Pot, feature: Feature, band: Band) -> Pot {
  thrown.resized(feature, draw_size(edit rng, thrown.form, feature, band))
}

// Whether the feature is well beyond what's usual for the form.
pub fn is_exaggerated(thrown: Pot, feature: Feature) -> Bool {
  match feature {
    :height => thrown.height * 100 >= thrown.form.usual_height * 145
    :belly => thrown.belly * 100 >= thrown.form.usual_belly * 130
    :wall => thrown.wall >= 11
    :shrinkage => thrown.shrinkage >= 18
  }
}

// The pot is in the potter's own clay, if they have one, unless it's to exaggerate shrinkage.
pub fn single(edit rng: Rng, form: Form, exaggerate: Feature?, chosen_clay: OwnClay?) -> Pot {
  claim result.form == form and result.is_within_limits()
  claim every feature in Feature.all { is_exaggerated(result, feature) == (exaggerate == feature) }
  claim if chosen_clay is some(own) and exaggerate != :shrinkage { result.shrinkage == own }

  var thrown = Pot.usual(form)
  for feature in Feature.all {
    thrown = redraw(
      edit rng,
      thrown,
      feature,
      if exaggerate == feature { :exaggerated } else { :ordinary },
    )
  }

  // Shrinkage is drawn even when it's replaced here, so that the choice of clay doesn't shift the
  // draws that follow, such as a stretch's size.
  if chosen_clay is some(own) and exaggerate != :shrinkage { thrown.shrinkage = own }
  thrown
}

// A wider belly over much the same foot and neck makes the taper sharper. So does a thick wall,
// which takes the most from where a pot is narrow, and this is the thickest that isn't exaggerated.
pub fn sharply_tapered(edit rng: Rng, form: Form, chosen_clay: OwnClay?) -> Pot {
  claim result.form == form and result.wall == 10 and result.is_within_limits()
  claim every feature in Feature.all { is_exaggerated(result, feature) == (feature == :belly) }

  Pot { ..single(edit rng, form, :belly, chosen_clay), wall: 10 }
}

pub fn twins(
  edit rng: Rng,
  form: Form,
  feature: Feature,
  should_exaggerate: Bool,
  chosen_clay: OwnClay?,
) -> Pair {
  claim result.feature == feature and result.twin.form == form
  claim every other in Feature.all {
    is_exaggerated(result.twin, other) == (should_exaggerate and other == feature)
  }

  claim every other in Feature.all { not is_exaggerated(result.known, other) }
  claim spec_differs_enough(result)
  claim result.known.is_within_limits() and result.twin.is_within_limits()

  if feature == :shrinkage and chosen_clay is some(own) and can_start_in(own, should_exaggerate) {
    twins_from_own_clay(edit rng, form, own, should_exaggerate)
  } else {
    twins_from_bands(edit rng, form, feature, should_exaggerate, chosen_clay)
  }
}

// The first pot has its size of the feature from one band, and the twin from another.
fn twins_from_bands(
  edit rng: Rng,
  form: Form,
  feature: Feature,
  should_exaggerate: Bool,
  chosen_clay: OwnClay?,
) -> Pair {
  // Nearly as often, the twin has less of the feature, so that "a bit more" isn't always the
  // answer.
  (from, to): (Band, Band) = if should_exaggerate {
    (:small, :exaggerated)
  } else if rng.chance(0.45) {
    (:large, :small)
  } else {
    (:small, :large)
  }

  ordinary = single(edit rng, form, none, chosen_clay)
  known = redraw(edit rng, ordinary, feature, from)
  Pair.of(known, feature, draw_size(edit rng, form, feature, to)) else panic("the bands overlap")
}

// Only one pot of a pair that differs in shrinkage can be in the potter's own clay, and that's the
// first.
fn twins_from_own_clay(edit rng: Rng, form: Form, own: OwnClay, should_exaggerate: Bool) -> Pair {
  proved require can_start_in(own, should_exaggerate)

  (least, most) = if should_exaggerate {
    clays_above(own, :exaggerated)
  } else if reaches_above(own, :large) {
    clays_above(own, :large)
  } else {
    clays_below(own, :small)
  }

  known = single(edit rng, form, none, own)
  Pair.of(known, :shrinkage, rng.between(least, most)) else panic("the clays are the same")
}

// Whether a twin's clay can be far enough from this one. An ordinary twin can shrink more or less,
// but an exaggerated one has to shrink more.
fn can_start_in(own: OwnClay, should_exaggerate: Bool) -> Bool {
  not should_exaggerate or reaches_above(own, :exaggerated)
}

fn reaches_above(own: OwnClay, band: Band) -> Bool {
  (least, most) = clays_above(own, band)
  least <= most
}

// The least and the most of the band's clays that are far enough above this one.
fn clays_above(own: OwnClay, band: Band) -> (Int, Int) {
  (least, most) = band_ends(:shrinkage, band)
  (max(least, own + least_clay_gap), most)
}

fn clays_below(own: OwnClay, band: Band) -> (Int, Int) {
  (least, most) = band_ends(:shrinkage, band)
  (least, min(most, own - least_clay_gap))
}

// Whether a pair's one difference is large enough to see.
pub spec fn spec_differs_enough(pair: Pair) -> Bool {
  (known, twin) = (pair.known, pair.twin)
  100 * max(known.height, twin.height) >= 125 * min(known.height, twin.height)
    or 100 * max(known.belly, twin.belly) >= 115 * min(known.belly, twin.belly)
    or (known.wall - twin.wall).abs() >= 4
    or (known.shrinkage - twin.shrinkage).abs() >= 5
}

// The pot starts small in the direction that it's pulled, and the target is about what a large one
// holds. An exaggerated feature is never the one that's pulled, so it's there from the start.
pub fn stretch(edit rng: Rng, form: Form, exaggerate: Feature?, chosen_clay: OwnClay?) -> Stretch {
  claim result.start.form == form and exaggerate != result.pull.feature
  claim every feature in Feature.all {
    is_exaggerated(result.start, feature) == (exaggerate == feature)
  }

  claim result.start.is_within_limits()

  pull: Pull = match exaggerate {
    some(:height) => :out
    some(:belly) => :up
    else => if rng.chance(0.5) { :up } else { :out }
  }

  thrown = single(edit rng, form, exaggerate, chosen_clay)
  start = redraw(edit rng, thrown, pull.feature, :small)
  least = start.size_of(pull.feature) * 115 / 100
  most = draw_size(edit rng, form, pull.feature, :large) * 105 / 100
  goal = start.resized(pull.feature, rng.between(least, most))
  Stretch { start, pull, target: round_figure(goal.capacity()) }
}

// A size that a customer might ask for.
fn round_figure(millilitres: Int) -> Millilitres {
  unit = if millilitres < 300 { 10 } else if millilitres < 1000 { 25 } else { 100 }
  (millilitres + unit / 2) / unit * unit
}
