// Fills in, weights and grades a cohort with one student in each 32-bit lane.
//
// The wrapping operators here only save the overflow checks. The weights add up to 10,000 and
// nothing that's weighted is above 200,000, so no sum passes 2,000,005,000, which fits an i32.
import ./marks { Cohort }
import ./plain { Estimator, Grade, Outcome, Policy }
import ./plain_cohort
import ./scheme { Course }
import ./units { full_weight, max_mark }
import ./vector_scale { Scaled, excused, lanes, missing }

type Lanes = [i32; lanes]

// A student's lead over the baselines can be negative, so it's divided with this added.
const lead_bias: i32 = max_mark
const biased_lead_bits = 18

// No lead can lift this above zero, so an estimate from it always goes to review.
const no_baseline: i32 = -max_mark

// What was found about a student, as bits of a lane.
const has_missing: i32 = 1
const has_too_little: i32 = 2
const has_no_estimate: i32 = 4
const has_excused: i32 = 8
const is_borderline: i32 = 16

type Column { marks: List<i32>, weight: i32, baseline: i32 }

// The running sums for a block of students. `lead` is weighted and biased.
type Sums { total: Lanes, completed: Lanes, lead: Lanes, flags: Lanes }

pub fn outcomes(course: Course, cohort: Cohort) -> List<Outcome> {
  tested claim same as plain_cohort.outcomes

  columns = List.filled_by(course.components.size, at => {
    scaled = vector_scale.scale(course.components[at], cohort.columns[at])
    from = baseline(course.policy.estimator, scaled)
    Column { marks: take scaled.marks, weight: i32(course.policy.weights[at]), baseline: from }
  })

  grade_blocks(course.policy, columns, cohort.students.size)
}

fn baseline(estimator: Estimator, scaled: Scaled) -> i32 {
  match estimator {
    :own_average => 0
    :cohort_adjusted if scaled.count == 0 => no_baseline
    :cohort_adjusted => i32((scaled.total + scaled.count / 2) / scaled.count)
  }
}

simd fn grade_blocks(policy: Policy, columns: [Column], students: Size) -> List<Outcome> {
  var graded = List<Outcome>()
  graded.reserve(students)
  for at in 0..students by lanes {
    var sums = weigh_completed(columns, at, i32(policy.min_completed))
    if any_has(sums.flags, has_excused) { fill_in(edit sums, columns, at, i32(policy.top)) }

    var mark = [i32(0); lanes]
    for k in 0..lanes { mark[k] = (sums.total[k] +% full_weight / 2) / full_weight }

    band = find_bands(policy, mark, edit sums.flags)
    for k in 0..min(lanes, students - at) { graded.push(outcome(mark[k], band[k], sums.flags[k])) }
  }

  graded
}

inline fn load(column: Column, at: Size) -> Lanes {
  block = column.marks[at..at + lanes]
  var marks = [i32(0); lanes]
  for k in 0..lanes { marks[k] = block[k] }

  marks
}

inline fn any_has(flags: Lanes, flag: i32) -> Bool {
  var merged: i32 = 0
  for k in 0..lanes { merged |= flags[k] }

  (merged & flag) != 0
}

inline fn weigh_completed(columns: [Column], at: Size, min_completed: i32) -> Sums {
  var total = [i32(0); lanes], completed = [i32(0); lanes]
  var lead = [i32(0); lanes], flags = [i32(0); lanes]
  for column in columns {
    marks = load(column, at)
    offset = lead_bias - column.baseline
    for k in 0..lanes {
      weight = if marks[k] >= 0 { column.weight } else { 0 }
      completed[k] +%= weight
      total[k] +%= weight *% marks[k]
      lead[k] +%= weight *% (marks[k] +% offset)
      flags[k] |= if marks[k] == missing { has_missing } else { 0 }
      flags[k] |= if marks[k] == excused { has_excused } else { 0 }
    }
  }

  for k in 0..lanes {
    flags[k] |= if completed[k] < min_completed { has_too_little } else { 0 }
  }

  Sums { total, completed, lead, flags }
}

inline fn fill_in(edit sums: Sums, columns: [Column], at: Size, top: i32) {
  biased_lead = divide_rounded(sums.lead, sums.completed)
  for column in columns {
    marks = load(column, at)
    offset = column.baseline - lead_bias
    for k in 0..lanes {
      estimate = min(biased_lead[k] +% offset, top)
      is_excused = marks[k] == excused
      sums.total[k] +%= if is_excused & (estimate > 0) { column.weight *% estimate } else { 0 }
      sums.flags[k] |= if is_excused & (estimate <= 0) { has_no_estimate } else { 0 }
    }
  }
}

// Long division, a bit at a time, since no vector instruction divides whole numbers. A lane whose
// divisor is 0 gets nonsense, but its student has completed nothing and goes to review.
inline fn divide_rounded(total: Lanes, divisor: Lanes) -> Lanes {
  var rest = [i32(0); lanes], step = [i32(0); lanes], quotient = [i32(0); lanes]
  for k in 0..lanes {
    rest[k] = total[k] +% (divisor[k] >> 1)
    step[k] = divisor[k] <<% (biased_lead_bits - 1)
  }

  for _ in 0..biased_lead_bits {
    for k in 0..lanes {
      fits = rest[k] >= step[k]
      rest[k] -%= if fits { step[k] } else { 0 }
      quotient[k] = (quotient[k] <<% 1) | if fits { 1 } else { 0 }
      step[k] >>= 1
    }
  }

  quotient
}

// A student's band is the number of cutoffs above the bottom one that they reach.
inline fn find_bands(policy: Policy, mark: Lanes, edit flags: Lanes) -> Lanes {
  var band = [i32(0); lanes]
  for wide_cutoff in policy.cutoffs[1..] {
    (cutoff, near) = (i32(wide_cutoff), i32(wide_cutoff - policy.margin))
    for k in 0..lanes {
      band[k] +%= if mark[k] >= cutoff { 1 } else { 0 }
      flags[k] |= if (mark[k] >= near) & (mark[k] < cutoff) { is_borderline } else { 0 }
    }
  }

  band
}

fn outcome(mark: i32, band: i32, flags: i32) -> Outcome {
  if (flags & has_missing) != 0 { return :review(:missing_mark) }
  if (flags & has_too_little) != 0 { return :review(:too_little) }
  if (flags & has_no_estimate) != 0 { return :review(:no_estimate) }

  :graded(Grade {
    mark,
    band,
    is_estimated: (flags & has_excused) != 0,
    is_borderline: (flags & is_borderline) != 0,
  })
}
