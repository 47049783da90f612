// The grading rules, written plainly for one student in one course. The vector code has to agree
// with this module, so the two share no arithmetic.
import ./rules
import ./units { Mark, Weight, divide_rounded, full_weight, nearest }

// How an excused absence is estimated.
pub type Estimator = own_average | cohort_adjusted

// What the department has decided for a course.
pub data Policy {
  top: Mark,  // The highest mark on the common scale.
  estimator: Estimator,
  min_completed: Weight,
  margin: Mark,           // A mark is borderline if it misses a band by this much or less.
  weights: List<Weight>,  // One for each component.
  cutoffs: List<Mark>,    // The lowest mark in each band, from the bottom band up.
}
  where top > 0,
    weights.sum() == full_weight,
    cutoffs.size > 0 and cutoffs[0] == 0,
    every at in 1..cutoffs.size { cutoffs[at - 1] < cutoffs[at] }

// What a student did in one component. It's missing if the marks say nothing about it.
pub type Work = sat(Mark) | excused | absent | missing

// One component of a student's course. `baseline` is what its marks are measured from in an
// estimate, and is none if the course's rule needs a cohort mean and nobody sat it. `floor` is the
// most that a raw 0 scales to on any of its papers.
pub data Part { weight: Weight, work: Work, baseline: Mark?, floor: Mark }
  where work is not :sat(_) or baseline is not none

// Why a result is sent to review, with no mark or band.
pub table Reason | text: Str {
  missing_mark   | "a mark is missing"
  too_little     | "too little completed work"
  no_estimate    | "an excused absence can't be estimated"
}

// `band` is a position in the policy's cutoffs.
pub data Grade { mark: Mark, band: Size, is_estimated: Bool, is_borderline: Bool }

pub type Outcome = graded(Grade) | review(Reason)

// `sat` has the scaled mark of everyone who sat the component.
pub fn baseline(estimator: Estimator, sat: [Mark]) -> Mark? {
  claim if estimator is :own_average { result == 0 }
  claim if estimator is :cohort_adjusted {
    if sat.is_empty() { result is none } else { result == nearest(sat.sum(), sat.size) }
  }

  match estimator {
    :own_average => 0
    :cohort_adjusted if sat.is_empty() => none
    :cohort_adjusted => divide_rounded(sat.sum(), sat.size)
  }
}

pub fn completed_weight(parts: [Part]) -> Int {
  claim result == rules.completed(parts)

  parts.sum(part => if part.work is :sat(_) { part.weight } else { 0 })
}

// How far the student's completed work is above its baselines, as a weighted average.
pub fn lead(parts: [Part]) -> Int {
  require completed_weight(parts) > 0
  claim result == rules.lead(parts)

  divide_rounded(parts.sum(weighted_lead), completed_weight(parts))
}

fn weighted_lead(part: Part) -> Int {
  :sat(mark) = part.work else return 0
  from = part.baseline else panic("a component that was sat has a baseline")
  part.weight * (mark - from)
}

// An estimate at or below the floor is no estimate, since it's no better than scoring zero.
pub fn estimate(part: Part, student_lead: Int, top: Mark) -> Mark? {
  claim (result else 0) == rules.estimate(part, student_lead, top)
  claim if result is some(mark) { mark > part.floor }

  mark = min((try part.baseline) + student_lead, top)
  if mark > part.floor { mark } else { none }
}

// Skipped work doesn't lower an estimate as a poor mark would, so such a student gets none.
pub fn has_both_absences(parts: [Part]) -> Bool {
  claim result == (rules.has_excused(parts) and rules.has_absent(parts))

  parts.any(part => part.work is :excused) and parts.any(part => part.work is :absent)
}

// The mark that goes into the weighted total.
pub fn counted(part: Part, student_lead: Int, top: Mark) -> Mark? {
  claim if part.work is :sat(mark) { result == mark }
  claim if part.work is :absent { result == 0 }

  match part.work {
    :sat(mark) => mark
    :excused => estimate(part, student_lead, top)
    :absent => 0
    :missing => none
  }
}

pub fn band_of(cutoffs: [Mark], mark: Mark) -> Size {
  cutoffs.find_last_where(cutoff => cutoff <= mark) else panic("the bottom band starts at 0")
}

pub fn grade(policy: Policy, parts: [Part]) -> Outcome {
  require parts.map(part => part.weight) == policy.weights
  claim rules.is_outcome(policy, parts, result)

  // In a result that's graded, each excused absence counts for more than a raw 0 could.
  claim if result is :graded(_) {
    every part in parts {
      if part.work is :excused {
        counted(part, lead(parts), policy.top) is some(mark) and mark > part.floor
      }
    }
  }

  if parts.any(part => part.work is :missing) { return :review(:missing_mark) }
  if completed_weight(parts) < policy.min_completed { return :review(:too_little) }
  if has_both_absences(parts) { return :review(:no_estimate) }

  student_lead = lead(parts)
  var total = 0
  for at, part in parts {
    invariant total == rules.total(parts[..at], student_lead, policy.top)
    invariant every done in parts[..at] { counted(done, student_lead, policy.top) is not none }

    mark = counted(part, student_lead, policy.top) else return :review(:no_estimate)
    total += part.weight * mark
  }

  mark: Mark = divide_rounded(total, full_weight)
  band = band_of(policy.cutoffs, mark)
  :graded(Grade {
    mark,
    band,
    is_estimated: parts.any(part => part.work is :excused),
    is_borderline: policy.cutoffs.get(band + 1) is some(next) and next - mark <= policy.margin,
  })
}

// By the student's own average, being excused can't drag them below the lowest mark that they
// earned.
pub proof fn excused_absence_does_no_harm(
  policy: Policy,
  parts: [Part],
  lowest: Mark,
  found: Grade,
) {
  require parts.map(part => part.weight) == policy.weights, lowest <= policy.top
  require every part in parts {
    part.baseline == 0 and (part.work is :excused or (part.work is :sat(mark) and mark >= lowest))
  }

  require grade(policy, parts) == :graded(found)
  claim found.mark >= lowest

  lead_at_least(parts, lowest)
  same_weights(parts, policy.weights)
  prove lead(parts) >= lowest
  total_at_least(parts, lead(parts), policy.top, lowest)
}

proof fn lead_at_least(parts: [Part], lowest: Mark) {
  require every part in parts {
    part.baseline == 0 and (if part.work is :sat(mark) { mark >= lowest })
  }

  claim parts.sum(weighted_lead)
    >= lowest * parts.sum(part => if part.work is :sat(_) { part.weight } else { 0 })

  if parts.size > 0 { lead_at_least(parts[..parts.size - 1], lowest) }
}

proof fn total_at_least(parts: [Part], student_lead: Int, top: Mark, lowest: Mark) {
  require every part in parts { rules.counted(part, student_lead, top) >= lowest }
  claim rules.total(parts, student_lead, top) >= lowest * parts.sum(part => part.weight)

  if parts.size > 0 {
    total_at_least(parts[..parts.size - 1], student_lead, top, lowest)
  }
}

proof fn same_weights(parts: [Part], weights: [Weight]) {
  require parts.map(part => part.weight) == weights
  claim parts.sum(part => part.weight) == weights.sum()

  if parts.size > 0 {
    same_weights(parts[..parts.size - 1], weights[..parts.size - 1])
  }
}
