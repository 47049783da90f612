// How a final mark is printed: to two places, or as a whole number for a certificate.
import ./panel { Issued }
import ./plain { Policy }
import ./units { Mark, divide_rounded, show }

pub type Precision = two_places | whole

// One whole mark, in hundredths.
const one = 100

// The nearest whole number that's in the mark's band and isn't above the top mark, in hundredths.
// If the band has none, it's the mark itself.
pub fn whole_mark(policy: Policy, issued: Issued) -> Mark {
  Issued { mark, band } = issued
  lowest = policy.cutoffs[band]
  highest = if policy.cutoffs.get(band + 1) is some(next) { next - 1 } else { policy.top }
  near = one * divide_rounded(mark, one)
  if lowest <= near <= highest { return near }
  far = if near > mark { near - one } else { near + one }
  if lowest <= far <= highest { far } else { mark }
}

pub fn Precision.text(self, policy: Policy, issued: Issued) -> Text {
  mark = if self is :whole { whole_mark(policy, issued) } else { issued.mark }
  if self is :whole and mark % one == 0 { "{mark / one}" } else { show(mark) }
}
