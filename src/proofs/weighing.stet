// What `weigh_completed` leaves in each student's lane, and why none of its sums wraps.
part of vector_grade

spec fn has(flags: i32, bit: i32) -> Bool { (flags & bit) != 0 }

spec fn weight_of(parts: [Part]) -> Int { parts.sum(part => part.weight) }

spec fn earned_total(parts: [Part]) -> Int {
  parts.sum(part => part.weight * rules.earned(part.work))
}

// One student's total, completed weight, lead and flags.
type Lane = (i32, i32, i32, i32)

spec fn Sums.lane(self, k: Int) -> Lane {
  require 0 <= k < lanes

  (@total[k], @completed[k], @lead[k], @flags[k])
}

// The sums over some of a student's parts, before any estimates.
spec fn is_weighed(parts: [Part], with_lead: Bool, lane: Lane, is_too_little: Bool) -> Bool {
  opaque
  (total, completed, lead, flags) = lane
  total == earned_total(parts)
    and completed == rules.completed(parts)
    and (not with_lead or lead == biased_lead_total(parts))
    and has(flags, has_missing) == rules.has_missing(parts)
    and has(flags, has_excused) == rules.has_excused(parts)
    and has(flags, has_too_little) == is_too_little
    and not has(flags, has_no_estimate)
    and not has(flags, is_borderline)
}

spec fn biased_lead_total(parts: [Part]) -> Int {
  rules.lead_total(parts) + lead_bias * rules.completed(parts)
}

// No sum can wrap, since each is limited by the weights in it.
proof fn sums_fit(parts: [Part]) {
  claim 0 <= rules.completed(parts) <= weight_of(parts)
  claim 0 <= earned_total(parts) <= max_mark * weight_of(parts)
  claim 0 <= biased_lead_total(parts) <= 2 * max_mark * rules.completed(parts)

  if parts.size > 0 { sums_fit(parts[..parts.size - 1]) }
}

spec fn has_full_weight(columns: [Column]) -> Bool {
  columns.sum(column => column.weight) == full_weight
}

proof fn keeps_weights(columns: [Column], group: [Page], student: Int) {
  claim weight_of(parts_of(columns, group, student)) == columns.sum(column => column.weight)
}

// The parts of each student in the block that starts at `at`.
spec fn block_of(columns: [Column], group: [Page], at: Int) -> [[Part]] {
  claim result.size == lanes
  claim every k in 0..lanes { result[k] == parts_of(columns, group, at + k) }
  claim if has_full_weight(columns) { is_block(result) } by {
    prove every k in 0..lanes { weight_of(parts_of(columns, group, at + k)) == full_weight } by {
      keeps_weights(columns, group, at + k)
    }
  }

  range_list(0, lanes).map(k => parts_of(columns, group, at + k))
}

spec fn is_block(block: [[Part]]) -> Bool {
  block.size == lanes and every k in 0..lanes { weight_of(block[k]) == full_weight }
}

// The first `done` columns are weighed, and so is the next for the lanes before `next`.
spec fn Sums.are_weighed(self, block: [[Part]], with_lead: Bool, done: Int, next: Int) -> Bool {
  block.size == lanes and every k in 0..lanes {
    count = if k < next { done + 1 } else { done }
    0 <= count <= block[k].size and is_weighed(block[k][..count], with_lead, @lane(k), false)
  }
}

// Every column is weighed, and the lanes before `next` say whether too little was completed.
spec fn Sums.are_checked(self, block: [[Part]], with_lead: Bool, least: Int, next: Int) -> Bool {
  block.size == lanes and every k in 0..lanes {
    is_weighed(block[k], with_lead, @lane(k), k < next and @completed[k] < least)
  }
}

// One column's step of `weigh_completed`.
proof fn weighs_next(
  parts: [Part],
  at: Int,
  mark: i32,
  baseline: Mark,
  with_lead: Bool,
  before: Lane,
  after: Lane,
) {
  require 0 <= at < parts.size, weight_of(parts) == full_weight, absent <= mark <= max_mark
  require parts[at].work == work_of(mark), mark < 0 or parts[at].baseline == baseline
  require is_weighed(parts[..at], with_lead, before, false)

  spec weight = i32(if mark >= 0 { parts[at].weight } else { 0 })

  require after.0 == before.0 +% weight *% mark, after.1 == before.1 +% weight
  require not with_lead or after.2 == before.2 +% weight *% (mark +% i32(lead_bias - baseline))
  require after.3
    == (before.3
      | (if mark == missing { has_missing } else { 0 })
      | if mark == excused { has_excused } else { 0 })

  claim is_weighed(parts[..at + 1], with_lead, after, false)

  adds_next(parts, at, mark, baseline)
}

proof fn adds_next(parts: [Part], at: Int, mark: i32, baseline: Mark) {
  require 0 <= at < parts.size, weight_of(parts) == full_weight, absent <= mark <= max_mark
  require parts[at].work == work_of(mark), mark < 0 or parts[at].baseline == baseline

  spec before = parts[..at]
  spec after = parts[..at + 1]
  spec weight = if mark >= 0 { parts[at].weight } else { 0 }
  claim rules.completed(after) == rules.completed(before) + weight
  claim earned_total(after) == earned_total(before) + weight * mark
  claim biased_lead_total(after)
    == biased_lead_total(before) + weight * (mark + lead_bias - baseline)
  claim rules.has_missing(after) == (rules.has_missing(before) or mark == missing)
  claim rules.has_excused(after) == (rules.has_excused(before) or mark == excused)
  claim 0 <= rules.completed(after) <= full_weight
  claim 0 <= earned_total(after) <= max_mark * full_weight
  claim 0 <= biased_lead_total(after) <= 2 * max_mark * full_weight
  claim 0 <= weight * mark <= max_mark * full_weight
  claim 0 <= weight * (mark + lead_bias - baseline) <= 2 * max_mark * full_weight

  sums_fit(after)
  prove weight_of(after) <= weight_of(parts)
}

proof fn checks_completed(parts: [Part], with_lead: Bool, lane: Lane, is_too_little: Bool) {
  require is_weighed(parts, with_lead, lane, false)

  spec flags = lane.3 | if is_too_little { has_too_little } else { 0 }
  claim is_weighed(parts, with_lead, (lane.0, lane.1, lane.2, flags), is_too_little)
}
