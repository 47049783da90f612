// What the vector code stores for each student, and why that's the outcome that the rules give.
part of vector_grade

// A student's mark, band and flags.
type Stored = (i32, i32, i32)

spec fn Grades.stored(self, student: Int) -> Stored {
  (@marks.get(student) else 0, @bands.get(student) else 0, @flags.get(student) else 0)
}

// The two differ only in these flags.
spec fn differ_in(one: i32, other: i32, bits: i32) -> Bool { (one & ~bits) == (other & ~bits) }

// A lane of `find_bands`, once it has looked at `done` cutoffs above the bottom one.
spec fn is_placed(
  policy: Policy,
  done: Int,
  mark: Int,
  band: Int,
  before: i32,
  flags: i32,
) -> Bool {
  opaque
  0 <= done < policy.cutoffs.size
    and differ_in(flags, before, is_borderline)
    and (mark < 0
      or (rules.is_in_band(policy.cutoffs[..done + 1], mark, band)
        and has(flags, is_borderline)
          == (has(before, is_borderline)
            or rules.is_borderline(policy.cutoffs[..done + 1], policy.margin, mark))))
}

spec fn are_placed(
  policy: Policy,
  done: Int,
  next: Int,
  mark: Lanes,
  band: Lanes,
  before: Lanes,
  flags: Lanes,
) -> Bool {
  every k in 0..lanes {
    is_placed(policy, done + Int(k < next), mark[k], band[k], before[k], flags[k])
  }
}

proof fn cutoffs_rise(policy: Policy, last: Int) {
  require 0 <= last < policy.cutoffs.size
  claim policy.cutoffs[last] >= last
  claim every at in 0..last { policy.cutoffs[at] < policy.cutoffs[last] }

  if last > 0 { cutoffs_rise(policy, last - 1) }
}

proof fn places_next(policy: Policy, done: Int, mark: i32, band: i32, before: i32, flags: i32) {
  require 0 <= done < policy.cutoffs.size - 1, is_placed(policy, done, mark, band, before, flags)

  spec cutoff = policy.cutoffs[done + 1]
  spec next_band = band +% if mark >= cutoff { 1 } else { 0 }
  spec next_flags = flags | if cutoff - policy.margin <= mark < cutoff { is_borderline } else { 0 }
  claim is_placed(policy, done + 1, mark, next_band, before, next_flags)

  cutoffs_rise(policy, done + 1)
}

// What `finish_block` makes of a lane's total and flags.
spec fn is_finished(policy: Policy, total: i32, before: i32, stored: Stored) -> Bool {
  opaque
  (mark, band, flags) = stored
  differ_in(flags, before, is_borderline)
    and (if has(flags, goes_to_review) {
      band == no_band
    } else if 0 <= total <= max_mark * full_weight {
      mark == nearest(total, full_weight)
        and rules.is_in_band(policy.cutoffs, mark, band)
        and has(flags, is_borderline)
          == (has(before, is_borderline)
            or rules.is_borderline(policy.cutoffs, policy.margin, mark))
    } else {
      true
    })
}

proof fn finishes(policy: Policy, total: i32, before: i32, mark: i32, band: i32, flags: i32) {
  require mark == (total +% full_weight / 2) / full_weight
  require is_placed(policy, policy.cutoffs.size - 1, mark, band, before, flags)
  claim is_finished(
    policy,
    total,
    before,
    (mark, if has(flags, goes_to_review) { no_band } else { band }, flags),
  )
}

// What's stored is the outcome that the rules give, and a result that goes to review has no band.
spec fn is_graded(policy: Policy, parts: [Part], stored: Stored) -> Bool {
  opaque
  (mark, band, flags) = stored
  reason = rules.reason_for_review(policy, parts)
  reason_in(flags) == reason
    and has(flags, has_excused) == rules.has_excused(parts)
    and if reason is none {
      mark == nearest(rules.total(parts, rules.lead(parts), policy.top), full_weight)
        and rules.is_in_band(policy.cutoffs, mark, band)
        and has(flags, is_borderline) == rules.is_borderline(policy.cutoffs, policy.margin, mark)
    } else {
      band == no_band
    }
}

spec fn reason_in(flags: i32) -> Reason? {
  if has(flags, has_missing) { return :missing_mark }
  if has(flags, has_too_little) { return :too_little }
  if has(flags, has_no_estimate) { :no_estimate } else { none }
}

proof fn keeps_flags(flags: i32, before: i32) {
  require differ_in(flags, before, is_borderline)
  claim has(flags, has_missing) == has(before, has_missing),
    has(flags, has_too_little) == has(before, has_too_little)
  claim has(flags, has_no_estimate) == has(before, has_no_estimate),
    has(flags, has_excused) == has(before, has_excused)
  claim has(flags, goes_to_review) == (reason_in(flags) is not none)
}

proof fn grades_lane(policy: Policy, parts: [Part], total: i32, before: i32, stored: Stored) {
  require is_summed(policy, parts, total, before), is_finished(policy, total, before, stored)
  claim is_graded(policy, parts, stored)
}

// After the first pass, a student either has their grade, or is flagged as needing an estimate.
spec fn is_graded_or_excused(policy: Policy, parts: [Part], stored: Stored) -> Bool {
  has(stored.2, has_excused) or is_graded(policy, parts, stored)
}

proof fn grades_lane_unestimated(policy: Policy, parts: [Part], lane: Lane, stored: Stored) {
  require weight_of(parts) == full_weight
  require is_weighed(parts, false, lane, lane.1 < policy.min_completed)
  require is_finished(policy, lane.0, lane.3, stored)
  claim is_graded_or_excused(policy, parts, stored)

  unfold is_weighed(parts, false, lane, lane.1 < policy.min_completed)
  unfold is_finished(policy, lane.0, lane.3, stored)
  keeps_flags(stored.2, lane.3)
  if not rules.has_excused(parts) {
    sums_fit(parts)
    prove rules.total(parts, rules.lead(parts), policy.top) == earned_total(parts)
    prove is_summed(policy, parts, lane.0, lane.3)
    grades_lane(policy, parts, lane.0, lane.3, stored)
  }
}

spec fn Grades.has_sizes_of(self, other: Grades) -> Bool {
  @marks.size == other.marks.size
    and @bands.size == other.bands.size
    and @flags.size == other.flags.size
}

pub spec fn Grader.has_graded(self, group: [Page], student: Int, grades: Grades) -> Bool {
  is_graded(@policy, parts_of(@columns, group, student), grades.stored(student))
}

proof fn reads_outcome(policy: Policy, parts: [Part], grades: Grades, student: Int) {
  require weight_of(parts) == full_weight, is_graded(policy, parts, grades.stored(student))
  claim grades.is_readable(student) and rules.is_outcome(policy, parts, grades.says(student))

  total_fits(parts, rules.lead(parts), policy.top)
}
