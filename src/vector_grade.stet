// Fills in, weights and grades a cohort with one student in each 32-bit lane.
//
// The wrapping operators here only save the overflow checks. The weights add up to 10,000 and
// nothing that's weighted is above 200,000, so no sum passes 2,000,005,000, which fits an i32.
part proofs/weighing
part proofs/dividing
part proofs/estimating
part proofs/grading
part proofs/selecting
part proofs/cohort

import masks
import parallel
import cpu/simd
import ./plain { Grade, Outcome, Part, Policy, Reason }
import ./plain_cohort
import ./roll { Page, Roll, finds_slot, joined_item, joined_size, locate, locates, word_at }
import ./rules
import ./scheme { Component, Course }
import ./units { Mark, Weight, full_weight, max_mark, nearest }
import ./vector_scale { Lanes, Scale, absent, excused, lanes, missing, work_of }

// A student's lead over the baselines can be negative, so it's divided with this added.
const lead_bias: i32 = max_mark
const biased_lead_bits = 18

// No lead can lift this above zero, so an estimate from it always goes to review.
const no_baseline = -max_mark

// What was found about a student, as bits of a lane.
const has_missing: i32 = 1
const has_too_little: i32 = 2
const has_no_estimate: i32 = 4
const has_excused: i32 = 8
const is_borderline: i32 = 16
const goes_to_review = has_missing | has_too_little | has_no_estimate

// The band of a result that goes to review.
pub const no_band: i32 = -1

type Column { scale: Scale, weight: Weight, baseline: Mark?, floor: Mark }

// A student's work, as the rules take it.
spec fn parts_of(columns: [Column], group: [Page], student: Int) -> [Part] {
  columns.map(column => column.part(word_at(group, column.scale.field.word, student)))
}

spec fn Column.part(self, word: u64) -> Part {
  rules.part_of(@weight, work_of(@scale.mark(word)), @baseline, @floor)
}

// The running sums for a block of students. `lead` is weighted and biased.
type Sums { total: Lanes, completed: Lanes, lead: Lanes, flags: Lanes }

// All that's needed to grade any group of a course's students.
pub type Grader { policy: Policy, columns: List<Column> }
  claim has_full_weight(@columns)

// What was found for each student in a group, padded to a whole number of blocks.
pub data Grades { marks: List<i32>, bands: List<i32>, flags: List<i32> }

// The outcome that's stored for a student.
pub spec fn Grades.says(self, student: Int) -> Outcome {
  (mark, band, flags) = @stored(student)
  if reason_in(flags) is some(reason) { return :review(reason) }
  :graded(Grade {
    mark: Mark.of(mark) else 0,
    band: Size.of(band) else 0,
    is_estimated: has(flags, has_excused),
    is_borderline: has(flags, is_borderline),
  })
}

// The mark and the band can be read straight from their columns, and no band means review.
pub spec fn Grades.is_readable(self, student: Int) -> Bool {
  (mark, band, flags) = @stored(student)
  if @says(student) is :graded(grade) {
    mark == grade.mark and band == grade.band and is_estimated(flags) == grade.is_estimated
  } else {
    band == no_band
  }
}

// Each student in this group of the roll has the outcome that the rules give them.
pub spec fn Grades.follow_rules(self, course: Course, roll: Roll, group: Int) -> Bool {
  0 <= group < roll.group_count() and every student in 0..roll.page(group, 0).size {
    parts = rules.parts_of(course, roll.all_columns(), roll.sizes()[..group].sum() + student)
    @is_readable(student) and rules.is_outcome(course.policy, parts, @says(student))
  }
}

pub fn Grader.new(course: Course, roll: Roll) -> Grader {
  claim result.is_for(course, roll)
  claim if result.outcomes(roll) returns found
      and plain_cohort.outcomes(course, roll.columns()) returns expected {
    found == expected
  } by {
    if result.outcomes(roll) returns found
        and plain_cohort.outcomes(course, roll.columns()) returns expected {
      agree(result, course, roll, found, expected)
    }
  }

  if not roll.has_level_pages() { panic("a group's pages are the same size") }
  scales = List.filled_by(course.components.size, at => {
    Scale.new(course.components[at], roll.packing.fields[at])
  })

  baselines: List<Mark?> = match course.policy.estimator {
    :own_average => scales.map(_ => 0)
    :cohort_adjusted => cohort_means(scales, roll)
  }

  spec all = scales
  prove every at, scale in scales {
    baselines[at] == rules.baseline(
      course.policy.estimator,
      course.components[at].papers,
      roll.column(scale.field),
    )
  } by {
    means_are_the_rules(scale, course.components[at], roll)
  }

  var columns = List<Column>()
  for at, scale in take scales {
    invariant columns.size == at
    invariant every i, column in columns {
      column.scale == all[i]
        and column.weight == course.policy.weights[i]
        and column.baseline == baselines[i]
        and column.floor == rules.floor_of(course.components[i].papers)
    }

    invariant columns.sum(column => column.weight) == course.policy.weights[..at].sum()

    columns.push(Column {
      scale,
      weight: course.policy.weights[at],
      baseline: baselines[at],
      floor: course.components[at].floor(),
    })
  }

  Grader { policy: course.policy, columns }
}

fn cohort_means(scales: [Scale], roll: Roll) -> List<Mark?> {
  claim result.size == scales.size
  claim every at, scale in scales { is_mean(scale, roll, result[at]) }

  sums = parallel.filled_by(roll.group_count(), number => {
    scales.map(scale => scale.add_up_sat(roll.group(number)))
  })

  prove every number, group in sums {
    group.size == scales.size
      and every at, scale in scales { group[at] == page_sums(scale, roll, number) }
  }

  List.filled_by(scales.size, at => {
    (total, count) = (sums.sum(group => group[at].0), sums.sum(group => group[at].1))
    prove total == roll_total(scales[at], roll) and count == roll_count(scales[at], roll)
    mean(total, count)
  })
}

fn mean(total: Int, count: Int) -> Mark? {
  require total >= 0, count >= 0
  claim if count > 0 { result == nearest(total, count) } else { result is none }

  if count == 0 { none } else { Mark((total + count / 2) / count) }
}

// Estimates are slow, and few students need one. So it grades everyone without them, and then
// grades those students again in blocks of their own, along with any after the last whole block.
pub fn Grader.grade(self, group: [Page]) -> Grades {
  claim every student in 0..group[0].size { @has_graded(group, student, result) }

  size = group[0].size
  var grades = Grades.new(size.round_up(lanes))
  @grade_unestimated(group, edit grades)

  again = grades.flagged(has_excused, size - size % lanes)
    + List.filled_by(size % lanes, k => size - 1 - k)
  prove every student in 0..size { @has_graded(group, student, grades) or again.has(student) } by {
    if student >= size - size % lanes { prove again[again.size - 1 - student % lanes] == student }
  }

  few = regroup(group, again)
  var found = Grades.new(few[0].size)
  @grade_fully(few, edit found)
  for at, student in again {
    invariant every other in 0..size {
      @has_graded(group, other, grades) or any later in at..again.size { again[later] == other }
    }

    prove parts_of(@columns, few, at) == parts_of(@columns, group, student)
    grades.marks[student] = found.marks[at]
    grades.bands[student] = found.bands[at]
    grades.flags[student] = found.flags[at]
  }

  grades
}

// Makes a group of just these students, padded to a whole number of blocks.
fn regroup(group: [Page], students: [Size]) -> List<Page> {
  claim result.size == group.size and every page in result { page.size >= students.size }
  claim every number: Size {
    every at, student in students {
      word_at(result, number, at) == word_at(group, number, student)
    }
  }

  group.map(page => {
    var words = students.map(student => page[student])
    words.grow_to(students.size.round_up(lanes), 0)
    words
  })
}

fn Grades.new(size: Size) -> Grades {
  Grades {
    marks: List.filled(size, i32(0)),
    bands: List.filled(size, i32(0)),
    flags: List.filled(size, i32(0)),
  }
}

fn Grader.outcomes(self, roll: Roll) -> List<Outcome> {
  claim result.size == roll.sizes().sum()
  claim every at, outcome in result { @gives(roll, locate(roll.sizes(), at), outcome) }

  pieces = List.filled_by(roll.group_count(), number => @outcomes_in(roll.group(number)))

  proof joined_size(pieces, roll.sizes())
  all = pieces.flatten()
  prove every at, outcome in all { @gives(roll, locate(roll.sizes(), at), outcome) } by {
    joined_item(pieces, roll.sizes(), at)
  }

  all
}

fn Grader.outcomes_in(self, group: [Page]) -> List<Outcome> {
  claim result.size == group[0].size
  claim every student, outcome in result {
    rules.is_outcome(@policy, parts_of(@columns, group, student), outcome)
  }

  grades = @grade(group)
  List.filled_by(group[0].size, student => {
    proof reads_outcome(@policy, parts_of(@columns, group, student), grades, student)
    grades.outcome(student)
  })
}

simd fn Grader.grade_unestimated(self, group: [Page], edit grades: Grades) {
  claim grades.has_sizes_of(old grades)
  claim every student in 0..group[0].size / lanes * lanes {
    is_graded_or_excused(@policy, parts_of(@columns, group, student), grades.stored(student))
  }

  simd.enable_gathers()
  for block in 0..group[0].size / lanes {
    sums = weigh_completed(@columns, group, block * lanes, i32(@policy.min_completed), false)
    finish_block(@policy, sums, edit grades, block * lanes)
    prove every student in block * lanes..(block + 1) * lanes {
      is_graded_or_excused(@policy, parts_of(@columns, group, student), grades.stored(student))
    } by {
      k = student - block * lanes
      grades_lane_unestimated(
        @policy,
        parts_of(@columns, group, student),
        sums.lane(k),
        grades.stored(student),
      )
    }
  }
}

simd fn Grader.grade_fully(self, group: [Page], edit grades: Grades) {
  claim every student in 0..group[0].size { @has_graded(group, student, grades) }

  simd.enable_gathers()
  for at in 0..group[0].size by lanes {
    var sums = weigh_completed(@columns, group, at, i32(@policy.min_completed), true)
    fill_in(edit sums, @columns, group, at, @policy)
    finish_block(@policy, sums, edit grades, at)
    prove every student in at..at + lanes { @has_graded(group, student, grades) } by {
      k = student - at
      grades_lane(
        @policy,
        parts_of(@columns, group, student),
        sums.total[k],
        sums.flags[k],
        grades.stored(student),
      )
    }
  }
}

inline fn finish_block(policy: Policy, sums: Sums, edit grades: Grades, at: Size) {
  claim grades.has_sizes_of(old grades)
  claim every student in 0..at { grades.stored(student) == (old grades).stored(student) }
  claim every student in at..at + lanes {
    is_finished(policy, sums.total[student - at], sums.flags[student - at], grades.stored(student))
  }

  var mark = [i32(0); lanes], flags = sums.flags
  for k in 0..lanes { mark[k] = (sums.total[k] +% full_weight / 2) / full_weight }

  var band = find_bands(policy, mark, edit flags)
  spec reached = band
  for k in 0..lanes {
    band[k] = if (flags[k] & goes_to_review) != 0 { no_band } else { band[k] }
  }

  prove every k in 0..lanes {
    is_finished(policy, sums.total[k], sums.flags[k], (mark[k], band[k], flags[k]))
  } by {
    finishes(policy, sums.total[k], sums.flags[k], mark[k], reached[k], flags[k])
  }

  store(edit grades.marks, at, mark)
  store(edit grades.bands, at, band)
  store(edit grades.flags, at, flags)
}

inline fn store(edit column: [i32], at: Size, values: Lanes) {
  claim column.size == old column.size and at + lanes <= column.size
  claim every i in 0..column.size {
    column[i] == if at <= i < at + lanes { values[i - at] } else { (old column)[i] }
  }

  edit block = column[at..at + lanes]
  for k in 0..lanes { block[k] = values[k] }
}

inline fn load(column: [i32], at: Size) -> Lanes {
  claim at + lanes <= column.size and every k in 0..lanes { result[k] == column[at + k] }

  block = column[at..at + lanes]
  var marks = [i32(0); lanes]
  for k in 0..lanes { marks[k] = block[k] }

  marks
}

inline fn weigh_completed(
  columns: [Column],
  group: [Page],
  at: Size,
  min_completed: i32,
  with_lead: Bool,
) -> Sums {
  spec block = block_of(columns, group, at)
  proved require has_full_weight(columns)
  claim result.are_checked(block, with_lead, min_completed, lanes)

  var total = [i32(0); lanes], completed = [i32(0); lanes]
  var lead = [i32(0); lanes], flags = [i32(0); lanes]
  for done, column in columns {
    invariant Sums { total, completed, lead, flags }.are_weighed(block, with_lead, done, 0)

    marks = column.scale.marks(group, at)
    (full, offset) = (i32(column.weight), lead_bias - i32(column.baseline else 0))
    for k in 0..lanes {
      invariant Sums { total, completed, lead, flags }.are_weighed(block, with_lead, done, k)

      spec before = (total[k], completed[k], lead[k], flags[k])
      weight = if marks[k] >= 0 { full } else { 0 }
      completed[k] +%= weight
      total[k] +%= weight *% marks[k]
      if with_lead { lead[k] +%= weight *% (marks[k] +% offset) }
      flags[k] |= if marks[k] == missing { has_missing } else { 0 }
      flags[k] |= if marks[k] == excused { has_excused } else { 0 }
      spec after = (total[k], completed[k], lead[k], flags[k])
      proof weighs_next(block[k], done, marks[k], column.baseline else 0, with_lead, before, after)
    }
  }

  for k in 0..lanes {
    spec sums = Sums { total, completed, lead, flags }
    proof checks_completed(block[k], with_lead, sums.lane(k), completed[k] < min_completed)
    flags[k] |= if completed[k] < min_completed { has_too_little } else { 0 }
  }

  Sums { total, completed, lead, flags }
}

inline fn fill_in(edit sums: Sums, columns: [Column], group: [Page], at: Size, policy: Policy) {
  spec block = block_of(columns, group, at)
  proved require has_full_weight(columns)
  proved require sums.are_checked(block, true, policy.min_completed, lanes)
  claim every k in 0..lanes { is_summed(policy, block[k], sums.total[k], sums.flags[k]) }

  proof can_divide(policy, block, sums)
  (biased_lead, top) = (divide_rounded(sums.lead, sums.completed), i32(policy.top))
  proof start_filling(policy, block, sums, biased_lead)
  for done, column in columns {
    invariant sums.are_filled(policy, block, biased_lead, done, 0)

    marks = column.scale.marks(group, at)
    (weight, offset) = (i32(column.weight), i32(column.baseline else no_baseline) - lead_bias)
    floor = i32(column.floor)
    for k in 0..lanes {
      invariant sums.are_filled(policy, block, biased_lead, done, k)

      spec before = (sums.total[k], sums.flags[k])
      estimate = min(biased_lead[k] +% offset, top)
      is_excused = marks[k] == excused
      also_skipped = (marks[k] == absent) & ((sums.flags[k] & has_excused) != 0)
      sums.total[k] +%= if is_excused & (estimate > floor) { weight *% estimate } else { 0 }
      sums.flags[k] |= if is_excused & (estimate <= floor) { has_no_estimate } else { 0 }
      sums.flags[k] |= if also_skipped { has_no_estimate } else { 0 }
      spec after = (sums.total[k], sums.flags[k])
      proof fills_next(policy, block[k], done, biased_lead[k], estimate, before, after)
    }
  }

  proof end_filling(policy, block, sums, biased_lead, columns.size)
}

// Long division, a bit at a time, since no vector instruction divides whole numbers. A lane whose
// divisor is 0 gets nonsense, but its student has completed nothing and goes to review.
inline fn divide_rounded(total: Lanes, divisor: Lanes) -> Lanes {
  proved require are_divisible(total, divisor)
  claim are_quotients(total, divisor, result)

  var rest = [i32(0); lanes], step = [i32(0); lanes], quotient = [i32(0); lanes]
  for k in 0..lanes {
    rest[k] = total[k] +% (divisor[k] >> 1)
    step[k] = divisor[k] <<% (biased_lead_bits - 1)
  }

  for bits in 0..biased_lead_bits {
    for k in 0..lanes {
      invariant are_divided(total, divisor, (rest, step, quotient), bits, k)

      proof divides_next(total[k], divisor[k], bits, rest[k], step[k], quotient[k])
      fits = rest[k] >= step[k]
      rest[k] -%= if fits { step[k] } else { 0 }
      quotient[k] = (quotient[k] <<% 1) | if fits { 1 } else { 0 }
      step[k] >>= 1
    }
  }

  quotient
}

// A student's band is the number of cutoffs above the bottom one that they reach.
inline fn find_bands(policy: Policy, mark: Lanes, edit flags: Lanes) -> Lanes {
  claim are_placed(policy, policy.cutoffs.size - 1, 0, mark, result, old flags, flags)

  var band = [i32(0); lanes]
  for done, wide_cutoff in policy.cutoffs[1..] {
    (cutoff, near) = (i32(wide_cutoff), i32(wide_cutoff - policy.margin))
    for k in 0..lanes {
      invariant are_placed(policy, done, k, mark, band, old flags, flags)

      proof places_next(policy, done, mark[k], band[k], (old flags)[k], flags[k])
      band[k] +%= if mark[k] >= cutoff { 1 } else { 0 }
      flags[k] |= if (mark[k] >= near) & (mark[k] < cutoff) { is_borderline } else { 0 }
    }
  }

  band
}

pub inline fn is_estimated(flags: i32) -> Bool { (flags & has_excused) != 0 }

// Of the first `size` students, returns those who are borderline or have no mark.
pub fn Grades.listed_for_review(self, size: Size) -> List<Size> {
  claim lists_just(result, size, student => rules.needs_review(@says(student)))

  @flagged(goes_to_review | is_borderline, size)
}

simd fn Grades.flagged(self, wanted: i32, size: Size) -> List<Size> {
  claim lists_just(result, size, student => has(@stored(student).2, wanted))

  select(size, :has_any(@flags, wanted))
}

// Of the first `size` students, returns those with another band in `revised`.
pub simd fn Grades.changed_in(self, revised: Grades, size: Size) -> List<Size> {
  proved require every student in 0..size { @is_readable(student) and revised.is_readable(student) }
  claim lists_just(
    result,
    size,
    student => rules.changes_band(@says(student), revised.says(student)),
  )

  select(size, :differ(@bands, revised.bands))
}

// What to look for in columns that have an item for each student.
type Test = has_any(column: [i32], bits: i32) | differ([i32], [i32])

// Returns a bit for each student in a block.
inline fn Test.block(self, at: Size) -> u16 {
  claim every k in 0..lanes { has_bit(result, k) == @passes(at + k) }

  match self {
    :has_any(column, bits) => {
      flags = load(column, at)
      masks.bitmask_x16(k => (flags[k] & bits) != 0)
    }
    :differ(one, other) => {
      (before, after) = (load(one, at), load(other, at))
      masks.bitmask_x16(k => before[k] != after[k])
    }
  }
}

inline fn select(size: Size, test: Test) -> List<Size> {
  spec end = (size + lanes - 1) / lanes * lanes
  claim lists_just(result, size, student => test.passes(student))

  var chosen = List<Size>()
  for first in 0..size by 64 {
    var bits: u64 = 0, at = first
    while at < min(first + 64, size) {
      invariant first <= at <= min(first + 64, end) and at % lanes == 0
      invariant has_bits(bits, test, first, first, at)

      block = test.block(at)
      proof adds_block(bits, block, at - first)
      bits |= u64(block) << (at - first)
      at += lanes
    }

    spec var from = first
    while bits != 0 {
      invariant first <= from <= first + 64
      invariant has_chosen(chosen, test, end, from) and has_bits(bits, test, first, from, end)

      spec from = first + bits.trailing_zeros() + 1
      chosen.push(first + bits.trailing_zeros())
      bits &= bits - 1
    }
  }

  chosen.truncate(chosen.partition_point(student => student < size))
  chosen
}

pub inline fn Grades.outcome(self, student: Size) -> Outcome {
  claim result == @says(student)

  flags = @flags[student]
  if (flags & has_missing) != 0 { return :review(:missing_mark) }
  if (flags & has_too_little) != 0 { return :review(:too_little) }
  if (flags & has_no_estimate) != 0 { return :review(:no_estimate) }

  :graded(Grade {
    mark: @marks[student],
    band: @bands[student],
    is_estimated: is_estimated(flags),
    is_borderline: (flags & is_borderline) != 0,
  })
}
