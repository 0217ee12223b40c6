// How far out a potter typically is.
import ./drill { Attempt }

// The median miss, as a percentage with no sign.
pub fn typical_miss(attempts: [Attempt]) -> Int? {
  median(attempts.map(it => it.mark().percent().abs()))
}

fn median(misses: [Int]) -> Int? {
  claim (result is none) == misses.is_empty()

  // No more than half of the misses are below it, and no more than half above.
  claim if result is some(middle) { 2 * misses.count(it => it < middle) <= misses.size }
  claim if result is some(middle) { 2 * misses.count(it => it > middle) <= misses.size }

  sorted = misses.sorted()
  if sorted.is_empty() { return none }
  (low, high) = (sorted[(sorted.size - 1) / 2], sorted[sorted.size / 2])
  low + (high - low + 1) / 2
}
