import random

// The misses follow `effects` exactly, and height and belly tend to go together.
fn exact_readings(effects: [F64], seed: Int) -> List<Reading> {
  var rng = random.new(seed), readings = List<Reading>()
  for _ in 0..200 {
    height = rng.normal()
    steps = [1.0, height, height + rng.normal(), rng.normal(), rng.normal(), rng.normal()]
    readings.push(Reading { form: :mug, miss: math.dot(steps, effects), lean: none, steps })
  }

  readings
}

test "the fit finds each cue's own effect, even when two go together" (seed: Int) {
  effects = [0.3, 0.0, -0.2, 0.1, 0.05, -0.4]
  readings = exact_readings(effects, seed)
  fit = Fit.of(readings)
  for cue in Cue.all {
    expect fit.of_cue(cue).effect.is_near(effects[Int(cue)], 0.002)
  }

  first = readings[0]
  expect fit.miss_due_to(:belly, first).is_near(-0.2 * first.step(:belly), 0.01)
}

test "with no answers, nothing has any effect" {
  for cue in Cue.all { expect Fit.of([]).of_cue(cue).strength() == 0.0 }
}

test "the doubt about a mean is the usual standard error" {
  // A hundred misses of 0.2 ± 0.3 have a standard error of 0.3 / √100.
  readings = List.filled_by(100, at => Reading {
    form: :mug,
    miss: if at % 2 == 0 { 0.5 } else { -0.1 },
    lean: none,
    steps: [1.0, 0.0, 0.0, 0.0, 0.0, 0.0],
  })

  overall = Fit.of(readings).of_cue(:overall)
  expect overall.effect.is_near(0.2, 0.001) and overall.doubt.is_near(0.03, 0.001)

  // It's a little more, since seven of the answers went into fitting the seven terms.
  expect overall.doubt.is_near(0.0307, 0.0001)
}

test "a few answers that happen to agree leave the doubt of an eye that wanders by 15%" {
  readings = List.filled(4, Reading {
    form: :mug,
    miss: 0.1,
    lean: :over,
    steps: [1.0, 0.0, 0.0, 0.0, 0.0, 0.0],
  })

  // That's 0.15 / √4.1, with the ridge.
  expect Fit.of(readings).of_cue(:overall).doubt.is_near(0.074, 0.001)
}
