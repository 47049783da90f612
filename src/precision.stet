// How a final mark is printed: to two places, or as a whole number for a certificate.
import ./plain { Policy }
import ./units { Mark, divide_rounded, show, shown }

pub type Precision = two_places | whole

// One whole mark, in hundredths.
pub const one = 100

// The nearest whole number that's in the mark's band and isn't above the top mark, in hundredths.
// If the band has none, it's the mark itself.
fn whole_mark(policy: Policy, mark: Mark, band: Size) -> Mark {
  lowest = policy.cutoffs[band]
  highest = if policy.cutoffs.get(band + 1) is some(next) { next - 1 } else { policy.top }
  near = one * divide_rounded(mark, one)
  if lowest <= near <= highest { return near }
  far = if near > mark { near - one } else { near + one }
  if lowest <= far <= highest { far } else { mark }
}

// The number that's printed for a final mark.
pub inline fn Precision.round(self, policy: Policy, mark: Mark, band: Size) -> Mark {
  if self is :whole { whole_mark(policy, mark, band) } else { mark }
}

// How that number is written.
pub spec fn Precision.written(self, number: Mark) -> [u8] {
  if self is :whole and number % one == 0 { decimal(number / one) } else { shown(number) }
}

pub fn Precision.text(self, policy: Policy, mark: Mark, band: Size) -> Text {
  number = @round(policy, mark, band)
  if self is :whole and number % one == 0 { "{number / one}" } else { show(number) }
}
