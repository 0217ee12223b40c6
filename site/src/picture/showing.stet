// How far the showing of the truth has got: first the pot is fired, and then water is poured in.
import math

const firing_seconds = 1.1
const pouring_seconds = 1.6

pub const seconds = firing_seconds + pouring_seconds

// Each runs from 0 to 1.
pub data Showing { fired: F64, poured: F64 }

pub fn Showing.after(elapsed: F64) -> Showing {
  if elapsed >= seconds { return Showing { fired: 1.0, poured: 1.0 } }
  firing = min(elapsed / firing_seconds, 1.0)
  Showing {
    fired: firing * firing * (3.0 - 2.0 * firing),
    poured: max(0.0, (elapsed - firing_seconds) / pouring_seconds),
  }
}

// The kiln is hottest half way through the firing.
pub fn Showing.heat(self) -> F64 { (@fired * math.pi).sin().round_to(3) }

pub fn Showing.is_pouring(self) -> Bool { 0.0 < @poured < 1.0 }

// The millilitres that have been poured so far, out of `total`. The pour is paced so that the pot
// is seen to fill, even if many times too much is coming.
pub fn Showing.poured_of(self, total: Int, capacity: Int) -> Int {
  paced = min(F64(total), F64(capacity) * 1.4)
  if @poured == 1.0 { total } else { (paced * @poured).round().to_int_clamped(0, total) }
}
