// The units that an order comes in, and how an amount in each is typed.
import unicode
import ./volume { Millilitres }

pub table Unit | label: Str {
  ml           | "ml"
  oz           | "US fl oz"
}

// A tenth of a US fluid ounce is 2.95735 ml.
const tenth_numerator = 295_735
const tenth_denominator = 100_000

fn millilitres_in(tenths: u32) -> Int {
  // It's the nearest millilitre, at 29.5735 to the ounce.
  claim -50_000 < 100_000 * result - 295_735 * tenths <= 50_000

  (Int(tenths) * tenth_numerator + tenth_denominator / 2) / tenth_denominator
}

// The nearest number of tenths of an ounce.
pub fn tenths_in(millilitres: Int) -> Int {
  require millilitres >= 0
  claim 2 * (295_735 * result - 100_000 * millilitres).abs() <= 295_735

  (2 * millilitres * tenth_denominator + tenth_numerator) / (2 * tenth_numerator)
}

// The most tenths of an ounce that can be ordered without asking for more than this.
pub fn tenths_within(millilitres: Int) -> Int {
  require millilitres >= 0
  claim result >= 0
  claim every tenths: u32 {
    (tenths <= result) == (millilitres_in(tenths) <= millilitres)
  }

  (millilitres * tenth_denominator + tenth_denominator / 2 - 1) / tenth_numerator
}

// A plan keeps its amount in millilitres, and that loses nothing of an order in ounces.
pub proof fn ounces_come_back(tenths: u32) { claim tenths_in(millilitres_in(tenths)) == tenths }

// The amount that was typed, to the nearest millilitre, unless it isn't one that can be wanted.
pub fn Unit.read(self, typed: Str) -> Millilitres? {
  figure = unicode.trim(typed)
  Millilitres.of(match self {
    :ml => try read_whole(figure)
    :oz => millilitres_in(try read_tenths(figure))
  })
}

// The page writes a thousand as 1,000, so it can be typed in that way too.
fn read_whole(figure: Str) -> Int? {
  number = try figure.replace(",", "").parse_digits(10)
  if figure.has(',') and figure != number.with_commas() { none } else { number }
}

fn read_tenths(figure: Str) -> u32? {
  (whole, fraction) = figure.cut('.')
  decimal = fraction else "0"
  if decimal.size != 1 { return none }
  u32.of(try "{whole}{decimal}".parse_digits(10))
}

// An amount as it would be typed.
pub fn Unit.write(self, amount: Millilitres) -> Text {
  if self == :ml { return "{amount}" }
  tenths = tenths_in(amount)
  if tenths % 10 == 0 { "{tenths / 10}" } else { "{tenths / 10}.{tenths % 10}" }
}
