// The whole numbers that all of the arithmetic is done in. Marks on the common scale and weights
// are written with two decimal places, and held as counts of hundredths.

// A mark times a weight is at most a billion, so a weighted total fits in a 32-bit vector lane.
pub const max_mark = 100_000
pub const full_weight = 10_000

// A mark on the common scale, in hundredths.
pub type Mark = Int where 0 <= it <= max_mark

// A share of a course, in hundredths of a percent.
pub type Weight = Int where 1 <= it <= full_weight

// A mark as the marker gave it.
pub type Raw = u16

type TwoPlaces = Decimal(2)

// Reads "12.5" as 1250. It refuses a third decimal place, and never rounds.
pub fn parse_hundredths(text: Str) -> Int? {
  number = try TwoPlaces.read(text)
  number.units
}

pub fn parse_raw(text: Str) -> Raw? { Raw.of(try text.parse_digits(10)) }

// A count of hundredths, written with two decimal places.
pub spec fn shown(hundredths: Int) -> [u8] { fixed_point_text(hundredths, 2) }

pub fn show(hundredths: Int) -> Text {
  claim result.bytes == shown(hundredths)

  TwoPlaces.units(hundredths).text()
}

// The whole number that's nearest to a quotient. A tie goes up, in the student's favour. This is
// the only rounding that the rules use.
pub spec fn nearest(total: Int, divisor: Int) -> Int {
  require divisor > 0
  claim 2 * total - divisor < 2 * result * divisor <= 2 * total + divisor

  (2 * total + divisor).floor_div(2 * divisor)
}

pub fn divide_rounded(total: Int, divisor: Int) -> Int {
  require divisor > 0
  claim result == nearest(total, divisor)

  (total + divisor / 2).floor_div(divisor)
}
