// Fits a potter's misses against every cue at once, by least squares.
import math
import ./reading { Cue, Reading }

// `effect` is the miss that one step of the cue brings, and `doubt` is its standard error.
pub data Estimate { effect: F64, doubt: F64 }

// How many standard errors the effect is from nothing.
pub fn Estimate.strength(self) -> F64 { @effect.abs() / @doubt }

pub type Fit { estimates: List<Estimate> }

pub fn Fit.of_cue(self, cue: Cue) -> Estimate { @estimates[Int(cue)] }

// A slight pull toward no effect, so that there's an answer even for a cue that was never tested.
const ridge = 0.1

// Until there are answers enough to tell, an eye is taken to wander by about 15%.
const assumed_scatter = 0.15
const assumed_readings = 3.0

// There's a term for each cue, and a last one that's never reported. That takes up a miss which is
// the same on every twin, as when someone ignores the known pot, so no feature is blamed for it.
const term_count = 7

fn terms(reading: Reading) -> List<F64> {
  reading.steps + [if reading.is_twin { 1.0 } else { 0.0 }]
}

pub fn Fit.of(readings: [Reading]) -> Fit {
  columns = List.filled_by(term_count, term => readings.map(it => terms(it)[term]))
  inverse = inverted(overlaps(columns))
  pulls = columns.map(column => math.dot(column, readings.map(it => it.miss)))
  effects = inverse.map(row => math.dot(row, pulls))
  variance = scatter(readings, effects)
  estimates = List.filled_by(effects.size, at => Estimate {
    effect: effects[at],
    doubt: (variance * inverse[at][at]).sqrt(),
  })

  Fit { estimates }
}

// What's left of a miss when the other cues' shares are taken out of it.
pub fn Fit.miss_due_to(self, cue: Cue, reading: Reading) -> F64 {
  predicted = math.dot(terms(reading), @estimates.map(it => it.effect))
  reading.miss - predicted + @of_cue(cue).effect * reading.step(cue)
}

fn overlaps(columns: [List<F64>]) -> List<List<F64>> {
  var rows = columns.map(one => columns.map(other => math.dot(one, other)))
  for at, edit row in rows { row[at] += ridge }
  rows
}

// The variance of the misses that the effects don't explain.
fn scatter(readings: [Reading], effects: [F64]) -> F64 {
  unexplained = readings.sum(it => (it.miss - math.dot(terms(it), effects)).powi(2))
  spare_readings = F64(max(0, readings.size - effects.size))
  (unexplained + assumed_readings * assumed_scatter.powi(2)) / (spare_readings + assumed_readings)
}

// Gauss-Jordan elimination in place. The ridge keeps every pivot above zero.
fn inverted(take matrix: List<List<F64>>) -> List<List<F64>> {
  var rows = matrix
  for at in 0..rows.size {
    pivot = replace(edit rows[at][at], 1.0)
    for edit cell in rows[at] { cell /= pivot }
    for other in 0..rows.size {
      if other == at { continue }
      factor = replace(edit rows[other][at], 0.0)
      for column in 0..rows.size { rows[other][column] -= factor * rows[at][column] }
    }
  }

  rows
}
