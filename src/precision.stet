// How a final mark is printed: to two places, or as a whole number for a certificate.
import ./plain { Policy }
import ./rules { is_in_band }
import ./units { Mark, divide_rounded, nearest, show, shown }

pub type Precision = two_places | whole

// One whole mark, in hundredths.
pub const one = 100

// The number is on the scale, and in this band.
spec fn fits(policy: Policy, band: Int, number: Int) -> Bool {
  0 <= number <= policy.top and is_in_band(policy.cutoffs, number, band)
}

// README.md's "Whole marks", as a definition for claims.
spec fn whole_of(policy: Policy, mark: Mark, band: Size) -> Mark {
  opaque
  first = one * nearest(mark, one)
  second = if first > mark { first - one } else { first + one }
  if fits(policy, band, first) { first } else if fits(policy, band, second) { second } else { mark }
}

// The nearest whole number that's in the mark's band and isn't above the top mark, in hundredths.
// If the band has none, it's the mark itself.
fn whole_mark(policy: Policy, mark: Mark, band: Size) -> Mark {
  claim result == whole_of(policy, mark, band)

  // A certificate never shows a mark that's in another band, off the scale, or a whole mark away.
  claim if fits(policy, band, mark) { fits(policy, band, result) and (result - mark).abs() < one }

  // It's whole if any whole number fits, and none that fits is nearer.
  claim every other: Mark {
    if fits(policy, band, mark) and fits(policy, band, other) and other % one == 0 {
      result % one == 0 and (result - mark).abs() <= (other - mark).abs()
    }
  }

  lowest = policy.cutoffs[band]
  highest = if policy.cutoffs.get(band + 1) is some(next) {
    min(next - 1, policy.top)
  } else {
    policy.top
  }

  near = one * divide_rounded(mark, one)
  if lowest <= near <= highest { return near }
  far = if near > mark { near - one } else { near + one }
  if lowest <= far <= highest { far } else { mark }
}

// Rounding never puts a student behind one who had a lower mark.
pub proof fn keeps_order(policy: Policy, low: Mark, low_band: Size, high: Mark, high_band: Size) {
  require low <= high, fits(policy, low_band, low), fits(policy, high_band, high)
  claim whole_mark(policy, low, low_band) <= whole_mark(policy, high, high_band)
}

pub spec fn Precision.rounded(self, policy: Policy, mark: Mark, band: Size) -> Mark {
  if self is :whole { whole_of(policy, mark, band) } else { mark }
}

// The number that's printed for a final mark.
pub inline fn Precision.round(self, policy: Policy, mark: Mark, band: Size) -> Mark {
  claim result == @rounded(policy, mark, band)

  if self is :whole { whole_mark(policy, mark, band) } else { mark }
}

// How that number is written.
pub spec fn Precision.written(self, number: Mark) -> [u8] {
  if self is :whole and number % one == 0 { decimal(number / one) } else { shown(number) }
}

pub fn Precision.text(self, policy: Policy, mark: Mark, band: Size) -> Text {
  claim result.bytes == @written(@rounded(policy, mark, band))

  number = @round(policy, mark, band)
  if self is :whole and number % one == 0 { "{number / one}" } else { show(number) }
}
