// An amount of water, and how one compares with another.

pub const most_millilitres = 20_000

pub type Millilitres = Int
  where 1 <= it <= most_millilitres, "Give a whole number of millilitres, from 1 to 20,000."

// How far `amount` is above `base`, as a percentage of that. A base of nothing counts as one.
pub fn percent_above(amount: Int, base: Int) -> Int {
  // It's the nearest whole percentage.
  spec counted = max(1, base)
  claim -counted <= 2 * (result * counted - 100 * (amount - counted)) <= counted

  whole = max(1, base)
  gap = amount - whole
  size = ((gap * 200).abs() + whole) / (2 * whole)
  if gap < 0 { -size } else { size }
}
