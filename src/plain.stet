// The grading rules, written plainly for one student in one course. The vector code has to agree
// with this module, so the two share no arithmetic.
import ./units { Mark, Weight, divide_rounded, full_weight }

// How an excused absence is estimated.
pub type Estimator = own_average | cohort_adjusted

// What the department has decided for a course.
pub data Policy {
  top: Mark,  // The highest mark on the common scale.
  estimator: Estimator,
  min_completed: Weight,
  margin: Mark,           // A mark is borderline if it misses a band by this much or less.
  weights: List<Weight>,  // One for each component.
  cutoffs: List<Mark>,    // The lowest mark in each band, from the bottom band up.
}
  where weights.sum() == full_weight,
    cutoffs.size > 0 and cutoffs[0] == 0,
    every at in 1..cutoffs.size { cutoffs[at - 1] < cutoffs[at] }

// What a student did in one component. It's missing if the marks say nothing about it.
pub type Work = sat(Mark) | excused | absent | missing

// One component of a student's course. `baseline` is what its marks are measured from in an
// estimate, and is none if the course's rule needs a cohort mean and nobody sat it.
pub data Part { weight: Weight, work: Work, baseline: Mark? }

// Why a result is sent to review, with no mark or band.
pub table Reason | text: Str {
  missing_mark   | "a mark is missing"
  too_little     | "too little completed work"
  no_estimate    | "an excused absence can't be estimated"
}

// `band` is a position in the policy's cutoffs.
pub data Grade { mark: Mark, band: Size, is_estimated: Bool, is_borderline: Bool }

pub type Outcome = graded(Grade) | review(Reason)

// `sat` has the scaled mark of everyone who sat the component.
pub fn baseline(estimator: Estimator, sat: [Mark]) -> Mark? {
  match estimator {
    :own_average => 0
    :cohort_adjusted if sat.is_empty() => none
    :cohort_adjusted => divide_rounded(sat.sum(), sat.size)
  }
}

pub fn completed_weight(parts: [Part]) -> Int {
  parts.sum(part => if part.work is :sat(_) { part.weight } else { 0 })
}

// How far the student's completed work is above its baselines, as a weighted average.
pub fn lead(parts: [Part]) -> Int {
  require completed_weight(parts) > 0

  divide_rounded(parts.sum(weighted_lead), completed_weight(parts))
}

fn weighted_lead(part: Part) -> Int {
  :sat(mark) = part.work else return 0
  from = part.baseline else panic("a component that was sat has a baseline")
  part.weight * (mark - from)
}

// An estimate of zero or less is no estimate, since it would treat the absence as zero.
pub fn estimate(part: Part, student_lead: Int, top: Mark) -> Mark? {
  mark = (try part.baseline) + student_lead
  if mark > 0 { min(mark, top) } else { none }
}

// The mark that goes into the weighted total.
pub fn counted(part: Part, student_lead: Int, top: Mark) -> Mark? {
  match part.work {
    :sat(mark) => mark
    :excused => estimate(part, student_lead, top)
    :absent => 0
    :missing => none
  }
}

pub fn band_of(cutoffs: [Mark], mark: Mark) -> Size {
  cutoffs.find_last_where(cutoff => cutoff <= mark) else panic("the bottom band starts at 0")
}

pub fn grade(policy: Policy, parts: [Part]) -> Outcome {
  require parts.map(part => part.weight) == policy.weights

  if parts.any(part => part.work is :missing) { return :review(:missing_mark) }
  if completed_weight(parts) < policy.min_completed { return :review(:too_little) }

  student_lead = lead(parts)
  var total = 0
  for part in parts {
    mark = counted(part, student_lead, policy.top) else return :review(:no_estimate)
    total += part.weight * mark
  }

  mark: Mark = divide_rounded(total, full_weight)
  band = band_of(policy.cutoffs, mark)
  :graded(Grade {
    mark,
    band,
    is_estimated: parts.any(part => part.work is :excused),
    is_borderline: policy.cutoffs.get(band + 1) is some(next) and next - mark <= policy.margin,
  })
}
