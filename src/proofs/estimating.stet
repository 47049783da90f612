// What `fill_in` leaves in each student's lane.
part of vector_grade

// The flags that estimates don't change.
spec fn is_flagged(policy: Policy, parts: [Part], flags: i32) -> Bool {
  has(flags, has_missing) == rules.has_missing(parts)
    and has(flags, has_excused) == rules.has_excused(parts)
    and has(flags, has_too_little) == (rules.completed(parts) < policy.min_completed)
}

// Whether one of the first `done` parts keeps an excused absence from being estimated.
spec fn bars_estimate(parts: [Part], done: Int, lead: Int, top: Int) -> Bool {
  require 0 <= done <= parts.size

  rules.lacks_estimate(parts[..done], lead, top)
    or (rules.has_excused(parts) and rules.has_absent(parts[..done]))
}

// The sums, once the first `done` parts have their estimates.
spec fn is_filled(
  policy: Policy,
  parts: [Part],
  done: Int,
  biased_lead: Int,
  total: Int,
  flags: i32,
) -> Bool {
  opaque
  lead = biased_lead - lead_bias
  0 <= done <= parts.size
    and is_flagged(policy, parts, flags)
    and not has(flags, is_borderline)
    and (rules.completed(parts) == 0
      or (lead == rules.lead(parts)
        and lead <= max_mark
        and total == rules.total(parts[..done], lead, policy.top) + earned_total(parts[done..])
        and has(flags, has_no_estimate) == bars_estimate(parts, done, lead, policy.top)))
}

// The sums with every estimate. They mean nothing for a student who has completed nothing.
spec fn is_summed(policy: Policy, parts: [Part], total: Int, flags: i32) -> Bool {
  opaque
  is_flagged(policy, parts, flags)
    and not has(flags, is_borderline)
    and (rules.completed(parts) == 0
      or (0 <= total <= max_mark * full_weight
        and total == rules.total(parts, rules.lead(parts), policy.top)
        and has(flags, has_no_estimate)
          == bars_estimate(parts, parts.size, rules.lead(parts), policy.top)))
}

spec fn Sums.are_filled(
  self,
  policy: Policy,
  block: [[Part]],
  leads: Lanes,
  done: Int,
  next: Int,
) -> Bool {
  block.size == lanes and every k in 0..lanes {
    is_filled(
      policy,
      block[k],
      if k < next { done + 1 } else { done },
      leads[k],
      @total[k],
      @flags[k],
    )
  }
}

proof fn can_divide(policy: Policy, block: [[Part]], sums: Sums) {
  require is_block(block), sums.are_checked(block, true, policy.min_completed, lanes)
  claim are_divisible(sums.lead, sums.completed)

  prove every k in 0..lanes {
    0 <= sums.completed[k] <= full_weight and 0 <= sums.lead[k] <= 2 * max_mark * sums.completed[k]
  }
}

proof fn start_filling(policy: Policy, block: [[Part]], sums: Sums, leads: Lanes) {
  require sums.are_checked(block, true, policy.min_completed, lanes)
  require are_divisible(sums.lead, sums.completed), are_quotients(sums.lead, sums.completed, leads)
  claim sums.are_filled(policy, block, leads, 0, 0)

  prove every k in 0..lanes {
    is_filled(policy, block[k], 0, leads[k], sums.total[k], sums.flags[k])
  } by {
    starts_lane(policy, block[k], sums.lane(k), leads[k])
  }
}

proof fn end_filling(policy: Policy, block: [[Part]], sums: Sums, leads: Lanes, done: Int) {
  require is_block(block), every parts in block { parts.size == done }
  require sums.are_filled(policy, block, leads, done, 0)
  claim every k in 0..lanes { is_summed(policy, block[k], sums.total[k], sums.flags[k]) } by {
    ends_lane(policy, block[k], leads[k], sums.total[k], sums.flags[k])
  }
}

proof fn starts_lane(policy: Policy, parts: [Part], lane: Lane, biased_lead: Int) {
  require is_weighed(parts, true, lane, lane.1 < policy.min_completed)
  require lane.1 == 0 or (lane.1 > 0 and biased_lead == nearest(lane.2, lane.1))
  claim is_filled(policy, parts, 0, biased_lead, lane.0, lane.3)

  sums_fit(parts)
}

proof fn total_fits(parts: [Part], lead: Int, top: Mark) {
  claim 0 <= rules.total(parts, lead, top) <= max_mark * weight_of(parts)

  if parts.size > 0 { total_fits(parts[..parts.size - 1], lead, top) }
}

// One column's step of `fill_in`. `before` and `after` have the total and the flags.
proof fn fills_next(
  policy: Policy,
  parts: [Part],
  at: Int,
  biased_lead: Int,
  estimate: i32,
  before: (i32, i32),
  after: (i32, i32),
) {
  require 0 <= at < parts.size, weight_of(parts) == full_weight
  require is_filled(policy, parts, at, biased_lead, before.0, before.1)

  spec part = parts[at]
  spec is_excused = part.work is :excused
  spec also_skipped = part.work is :absent and has(before.1, has_excused)

  require not is_excused
    or estimate == min(biased_lead - lead_bias + (part.baseline else no_baseline), policy.top)
  require after.0
    == before.0
      +% if is_excused and estimate > part.floor { i32(part.weight) *% estimate } else { 0 }
  require after.1
    == (before.1
      | (if is_excused and estimate <= part.floor { has_no_estimate } else { 0 })
      | if also_skipped { has_no_estimate } else { 0 })

  claim is_filled(policy, parts, at + 1, biased_lead, after.0, after.1)

  lead = biased_lead - lead_bias
  total_fits(parts[..at + 1], lead, policy.top)
  sums_fit(parts[at + 1..])
  prove weight_of(parts[..at + 1]) + weight_of(parts[at + 1..]) == full_weight
  prove rules.total(parts[..at + 1], lead, policy.top)
    == rules.total(parts[..at], lead, policy.top)
      + part.weight * rules.counted(part, lead, policy.top)
  if rules.completed(parts) != 0 {
    prove after.0 == rules.total(parts[..at + 1], lead, policy.top) + earned_total(parts[at + 1..])
  }
}

proof fn ends_lane(policy: Policy, parts: [Part], biased_lead: Int, total: Int, flags: i32) {
  require weight_of(parts) == full_weight
  require is_filled(policy, parts, parts.size, biased_lead, total, flags)
  claim is_summed(policy, parts, total, flags)

  total_fits(parts, biased_lead - lead_bias, policy.top)
}
