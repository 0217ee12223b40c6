// These tests play whole sessions as imaginary potters, each with a known fault.

import json { Json }
import ./drill { Drill }
import ./pot { any_clay }
import ./profile
import ./question { Stretch }
import ./reading { Lean }

// What a potter takes a pot to hold.
type Eye =
  | sharp
  | halves_the_height
  | generous
  | generous_even_with_twins
  | blind_to(Feature)
  | over_on_two_forms(one: Form, other: Form, factor: F64)

fn Eye.sees(self, shown: Pot) -> F64 {
  truth = F64(shown.capacity())
  match self {
    :sharp | :halves_the_height => truth
    :generous | :generous_even_with_twins => truth * 1.4
    :over_on_two_forms(one, other, factor) if [one, other].has(shown.form) => truth * factor
    :over_on_two_forms(_, _, _) => truth
    :blind_to(feature) =>
      F64(shown.resized(feature, Pot.usual(shown.form).size_of(feature)).capacity())
  }
}

// `wander` is the factor by which the potter happens to be out this time.
fn Eye.answer(self, question: Question, wander: F64) -> Int {
  (least, most) = question.limits()
  answer = match question {
    :capacity(shown) => @sees(shown) * wander
    :twin(pair) if self == :generous_even_with_twins => @sees(pair.twin) * wander
    :twin(pair) => F64(pair.known.capacity()) * @sees(pair.twin) / @sees(pair.known) * wander
    :half_line(_) if self == :halves_the_height => F64(most) / 2.0
    :half_line(_) => F64(question.best_answer()) * wander.sqrt()
    :stretch(stretch) => {
      ideal = question.pot_after(question.best_answer())
      aimed = F64(stretch.target) * F64(ideal.capacity()) / (@sees(ideal) * wander)
      F64(
        Question.stretch(Stretch { ..stretch, target: aimed.to_int_clamped(1, 20_000) })
          .best_answer()
      )
    }
  }

  answer.round().to_int_clamped(least, most)
}

// This reads each answer just once, which makes it several times as quick as playing a Drill.
// A slip has no reading.
data Session { deals: List<Deal> = [], readings: List<Reading?> = [] }

// What the drill fits once this many pots have been answered.
fn Session.fitted(self, pots: Size) -> List<Reading> {
  @readings[max(0, pots - 40)..pots].filter_map(it => it)
}

fn Session.forms(self) -> List<Form> { @deals.map(it => it.question.pot().form) }

fn play(eye: Eye, pots: Size, seed: Int, clay: OwnClay?, scatter: F64 = 0.1) -> Session {
  var rng = random.new(seed), session = Session {}
  for index in 0..pots {
    dealt = if index == 0 {
      first(clay)
    } else {
      deal(index, session.fitted(index), session.forms(), rng.below(1_000_000), clay)
    }

    answer = eye.answer(dealt.question, (scatter * rng.normal()).exp())
    is_slip = dealt.question.is_slip(answer)
    session.readings.push(if is_slip { none } else { Reading.of(dealt.question, answer, clay) })
    session.deals.push(dealt)
  }

  session
}

fn Session.reported(self) -> List<(Cue, Lean)> {
  bias.find_all(@fitted(@deals.size)).map(found => (found.cue, found.lean))
}

test "the first load is ordinary, and has a pair for each feature" (seed: Int, clay: OwnClay?) {
  questions = play(:blind_to(:belly), load_size, seed, clay).deals.map(it => it.question)
  for feature in Feature.all {
    expect questions.count(it => it is :twin(pair) and pair.feature == feature) == 1
    expect not questions.any(it => throwing.is_exaggerated(it.pot(), feature))
  }
}

test "a potter who's blind to one feature is told so, and gets pots that exaggerate it" {
  set_time_limit(120s)
  faults: [(Feature, Lean)] = [
    (:height, :under), (:belly, :under), (:wall, :over), (:shrinkage, :over),
  ]
  for (feature, lean) in faults {
    for seed in 0..5 {
      session = play(:blind_to(feature), 30, seed, any_clay)
      expect session.reported() == [(reading.cue_of(feature), lean)]
      later = session.deals[load_size..]
      expect later.count(it => throwing.is_exaggerated(it.question.pot(), feature)) >= 5
    }
  }
}

test "a potter who sees more room in everything hears about it within two loads" {
  for seed in 0..5 {
    expect play(:generous, 20, seed, any_clay).reported() == [(:overall, :over)]
  }
}

test "a potter who overrates every twin, whatever its difference, has no feature blamed for it" {
  for seed in 0..5 {
    expect play(:generous_even_with_twins, 40, seed, any_clay).reported() == [(:overall, :over)]
  }
}

test "a potter who draws every line half way up is told so within two loads" {
  for seed in 0..5 {
    expect play(:halves_the_height, 20, seed, any_clay).reported() == [(:taper, :over)]
  }
}

test "a potter who's always right has no biases and gets no exaggerated pots" {
  session = play(:sharp, 30, 1, any_clay, scatter: 0.0)
  expect session.reported().is_empty()
  for feature in Feature.all {
    expect not session.deals.any(it => throwing.is_exaggerated(it.question.pot(), feature))
  }
}

// Two forms are one too few for a bias. This tries a large fault and an unsteady eye, and looks
// only at how each drill ends.
test "chance misses, and a fault on just two forms, seldom pass for a bias" {
  set_time_limit(120s)
  for eye in [Eye.sharp, :over_on_two_forms(:bottle, :jar, 1.8)] {
    sessions = List.filled_by(30, seed => play(eye, 30, seed, any_clay, scatter: 0.2))
    expect sessions.count(session => not session.reported().is_empty()) <= 4
  }
}

// In how many of 400 drills of 50 pots the potter is told of a bias at some point.
fn drills_with_a_report(eye: Eye) -> Int {
  List
    .filled_by(400, seed => play(eye, 50, seed, any_clay, scatter: 0.15))
    .count(
      session => List
        .filled_by(50, at => at + 1)
        .any(pots => not bias.find_all(session.fitted(pots)).is_empty())
    )
}

// This is the milder potter whose figure README.md gives. A report counts even if it's taken back.
test "a potter who's 60% over on just two forms is told of a bias in at most 12% of drills" {
  set_time_limit(3m)
  expect drills_with_a_report(:over_on_two_forms(:bottle, :vase, 1.6)) <= 48
}

test "a potter with no fault is told of a bias in at most 5% of drills" {
  set_time_limit(3m)
  expect drills_with_a_report(:sharp) <= 20
}

test "a potter who ignores shrinkage is being told so at pot 40 in at least 85% of drills" {
  set_time_limit(3m)
  sessions =
    List.filled_by(400, seed => play(:blind_to(:shrinkage), 40, seed, any_clay, scatter: 0.15))
  expect sessions.count(session => session.reported().has((:shrinkage, :over))) >= 340
}

test "a deal names its aim only after that bias has been reported" {
  session = play(:blind_to(:wall), 40, 7, any_clay)
  expect session.deals.any(it => it.aimed_at == :wall)
  for index, dealt in session.deals {
    if dealt.aimed_at is some(cue) {
      expect bias.find_all(session.fitted(index)).any(found => found.cue == cue)
    }
  }
}

// Deals a pot to someone who has made no slips.
fn deal_after(index: Size, readings: [Reading], seed: Int, clay: OwnClay?) -> Deal {
  deal(index, readings, readings.map(it => it.form), seed, clay)
}

// One answer on each form, which misses by a lot in a question where only `cue` stood out.
fn fooled_by(cue: Cue) -> List<Reading> {
  var steps = [0.0; 6]
  steps[Int(cue)] = 1.0
  Form.all.map(form => Reading { form, miss: 0.4, lean: :over, steps })
}

// The claims of `deal` would allow a dealer that never exaggerated anything.
test "a reported bias gets five pots of each later load, or two for taper, and each is labelled" (
  cue: Cue,
  seed: Int,
  loads_done: u8,
  clay: OwnClay?,
) {
  start = (Int(loads_done) + 1) * 10
  labels =
    List.filled_by(10, place => deal_after(start + place, fooled_by(cue), seed, clay).aimed_at)
  places: List<Int> = match cue {
    :overall => []
    :taper => [1, 6]
    else => [0, 2, 3, 7, 9]
  }

  for place, label in labels {
    expect label == if places.has(place) { some(cue) } else { none }
  }
}

test "of two biases, neither crowds out the other" {
  readings = fooled_by(:wall) + fooled_by(:height).map(it => Reading { ..it, miss: 0.2 })
  labels = List.filled_by(60, seed => deal_after(10, readings, seed, any_clay).aimed_at)
  expect labels.count(it => it == :wall) >= 15 and labels.count(it => it == :height) >= 15
}

// How far the half-full line is from the middle, as a share of the depth.
fn off_centre(shown: Pot) -> F64 {
  inside = shown.inside()
  (profile.depth_at(inside, 0.5) / F64(inside.size) - 0.5).abs()
}

// It's proved that such a pot has a wide belly, and this is why that counts as more taper.
test "a pot that exaggerates taper is half full farther from its middle than an ordinary one" (
  seed: Int,
) {
  dealt = deal_after(11, fooled_by(:taper), seed, any_clay)
  shown = dealt.question.pot()
  widest_ordinary = shown.resized(:belly, shown.form.usual_belly * 120 / 100)
  expect dealt.aimed_at == :taper and off_centre(shown) > off_centre(widest_ordinary)
  expect Reading.of(dealt.question, dealt.question.best_answer(), any_clay).tests(:taper)
}

test "a bottle that's said to exaggerate taper has more of it than the usual bottle" {
  // The dealer avoids the last four forms, so this puts the bottle first.
  readings = fooled_by(:taper).sorted_by(it => it.form != :bottle)
  deals = List.filled_by(40, seed => deal_after(11, readings, seed, any_clay))
  bottles = deals.filter(it => it.aimed_at == :taper and it.question.pot().form == :bottle)
  expect not bottles.is_empty()
  for dealt in bottles {
    expect off_centre(dealt.question.pot()) > off_centre(Pot.usual(:bottle))
  }
}

test "on every form, a pot that exaggerates taper has more than nine in ten ordinary ones" {
  set_time_limit(120s)
  var rng = random.new(1), readings = fooled_by(:taper), labelled = List<Pot>()
  for seed in 0..300 {
    rng.shuffle(edit readings)
    dealt = deal_after(11, readings, seed, any_clay)
    expect dealt.aimed_at == :taper
    labelled.push(dealt.question.pot())
  }

  for form in tapered {
    var ordinary = List<F64>()
    for _ in 0..200 {
      ordinary.push(off_centre(throwing.single(edit rng, form, none, any_clay)))
    }

    least =
      labelled.filter(it => it.form == form).map(off_centre).min() else panic("none was dealt")
    expect least > ordinary.sorted()[180]
  }
}

// This is the tip that drill/panel.stet gives.
test "a dealt pot's half-full line is found by going from half way up toward its widest part" (
  seed: Int,
) {
  var rng = random.new(seed)
  for form in tapered {
    for shown in [
      throwing.single(edit rng, form, none, any_clay),
      throwing.sharply_tapered(edit rng, form, any_clay),
    ] {
      inside = shown.inside()
      widest = inside.find(inside.max() else 0) else panic("a pot has a widest part")
      expect (profile.half_full(inside) - inside.size / 2) * (widest - inside.size / 2) > 0
    }
  }
}

// The claims are about calls that return, and a panic here would leave the drill stuck.
test "a pot is dealt after any answers, however wild, and can be got right" (
  seed: Int,
  choices: List<u8>,
  clay: OwnClay?,
) {
  set_time_limit(120s)
  var rng = random.new(seed), readings = List<Reading>()
  for at, choice in choices[..min(choices.size, 20)] {
    asked = deal_after(at + 10, readings, rng.below(1_000_000), clay).question
    (least, most) = asked.limits()
    expect asked.mark(asked.best_answer()).grade() == :spot_on
    answer = [least, most, asked.best_answer(), rng.between(least, most)][Int(choice) % 4]
    readings.push(Reading.of(asked, answer, clay))
    fit = Fit.of(readings)
    expect Cue.all.all(cue => fit.of_cue(cue).effect.is_finite() and fit.of_cue(cue).doubt > 0.0)
  }
}

test "no form comes up again within four pots" (seed: Int) {
  forms = play(:blind_to(:wall), 20, seed, any_clay).forms()
  for at, form in forms { expect not forms[max(0, at - 4)..at].has(form) }
}

test "a session is dealt and fitted just as a real drill is, slips and all" (
  seed: Int,
  clay: OwnClay?,
) {
  set_time_limit(120s)

  // An eye that wanders this far makes a few slips.
  session = play(:blind_to(:wall), 45, seed, clay, scatter: 1.0)
  var rng = random.new(seed), course = Drill(clay)
  for index, dealt in session.deals {
    if course.ends_a_load() { course.advance(:marked, 0, any_clay) }
    if index > 0 { course.advance(course.stage, rng.below(1_000_000), clay) }

    expect course.deal == dealt
    course.answer(dealt.question, Eye.blind_to(:wall).answer(dealt.question, rng.normal().exp()))
  }

  expect course.readings(clay) == session.fitted(45)
}

// One number for every figure of a session's questions, and for their labels.
fn Session.fingerprint(self) -> Int {
  var print = 0
  for byte in json.encode(Deals { all: @deals }).bytes {
    print = (print * 31 + Int(byte)) % 1_000_003
  }

  print
}

data Deals { all: List<Deal> }
Deals is Json

// These figures were recorded from the program.
test "with Any, a seed deals the pots that were recorded" {
  eyes = [Eye.sharp, :halves_the_height] + Feature.all.map(feature => Eye.blind_to(feature))
  expect eyes.map(eye => play(eye, 60, 1, any_clay).fingerprint())
    == [718368, 365161, 599321, 110362, 1285, 372978]
}

// The first potter gets pots that exaggerate shrinkage, and the second ordinary pairs that differ
// in it. The figures were recorded from the program, for each clay from 5% to 16%.
test "in each clay, a seed deals the pots that were recorded" {
  set_time_limit(120s)
  clays = List.filled_by(12, at => at + 5)
  expect clays.map(clay => play(:blind_to(:shrinkage), 60, 1, clay).fingerprint()) == [
    995986, 338583, 685503, 783613, 141666, 265343, 71178, 138664, 838104, 824696, 866245, 850407,
  ]
  expect clays.map(clay => play(:blind_to(:wall), 60, 1, clay).fingerprint()) == [
    586768, 281465, 371919, 425836, 448809, 874755, 431278, 110908, 191138, 66258, 217146, 267026,
  ]
}

// The places in a load, counting from 1, that have a pot in some other clay.
fn places_out_of(clay: OwnClay, deals: [Deal]) -> List<Int> {
  List.filled_by(deals.size, at => at + 1).filter(place => {
    asked = deals[place - 1].question
    asked.pot().shrinkage != clay or (asked is :twin(pair) and pair.known.shrinkage != clay)
  })
}

test "the first load is all in the chosen clay, but for one twin that differs in shrinkage" (
  seed: Int,
  clay: OwnClay,
) {
  deals = play(:blind_to(:shrinkage), load_size, seed, clay).deals
  [place] = places_out_of(clay, deals) else panic("there should be just one")
  expect deals[place - 1].question is :twin(pair)
    and pair.feature == :shrinkage
    and pair.known.shrinkage == clay
}

test "a pot that's exaggerated is in the chosen clay, unless it's shrinkage that's exaggerated" (
  cue: Cue,
  seed: Int,
  clay: OwnClay,
) {
  deals = List.filled_by(10, place => deal_after(10 + place, fooled_by(cue), seed, clay))
  aimed = deals.filter(it => it.aimed_at is not none)
  if cue == :shrinkage {
    expect aimed.size == 5 and aimed.all(it => it.question.pot().shrinkage >= 18)
  } else {
    expect places_out_of(clay, aimed) == []
  }
}

// In how many of 100 drills the potter is being told of this bias at pot 40.
fn drills_telling(eye: Eye, found: (Cue, Lean), clay: OwnClay) -> Int {
  List
    .filled_by(100, seed => play(eye, 40, seed, clay, scatter: 0.15))
    .count(session => session.reported().has(found))
}

// This is what the pots in other clays are for. Without them, it would be none at 5% or 16%.
test "in their own clay, a potter who sees more room in everything is told so" {
  set_time_limit(3m)
  for clay in [5, 12, 16] {
    expect drills_telling(:generous, (:overall, :over), clay) >= 90
  }
}

test "in their own clay, a potter who ignores shrinkage can be told so" {
  set_time_limit(3m)

  // It's hardest at 15%, which is the nearest to the clays that exaggerate.
  for clay in [5, 12, 15, 16] {
    expect drills_telling(:blind_to(:shrinkage), (:shrinkage, :over), clay) >= 30
  }
}

test "a clay far from the usual doesn't make a miss on every pot pass for one on shrinkage" {
  set_time_limit(3m)
  for clay in [5, 16] {
    for lean in [Lean.over, :under] {
      expect drills_telling(:generous, (:shrinkage, lean), clay) <= 5
    }
  }
}
