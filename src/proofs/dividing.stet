// Why the long division in each lane gives the nearest whole number.
part of vector_grade

// Long division, once it has found this many of the quotient's bits.
spec fn is_divided(
  total: Int,
  divisor: Int,
  bits: Int,
  rest: Int,
  step: Int,
  quotient: Int,
) -> Bool {
  0 <= bits <= biased_lead_bits
    and 0 <= quotient < 1 << bits
    and step == (divisor << (biased_lead_bits - bits)) / 2
    and rest >= 0
    and total + divisor / 2 == rest + quotient * (divisor << (biased_lead_bits - bits))
    and (divisor == 0 or rest < divisor << (biased_lead_bits - bits))
}

proof fn divides_next(total: i32, divisor: i32, bits: Int, rest: i32, step: i32, quotient: i32) {
  require 0 <= divisor <= full_weight, 0 <= bits < biased_lead_bits
  require is_divided(total, divisor, bits, rest, step, quotient)

  spec fits = rest >= step
  claim is_divided(
    total,
    divisor,
    bits + 1,
    rest -% if fits { step } else { 0 },
    step >> 1,
    (quotient <<% 1) | if fits { 1 } else { 0 },
  ) by {
    cases bits
  }
}

spec fn are_divisible(total: Lanes, divisor: Lanes) -> Bool {
  every k in 0..lanes {
    0 <= divisor[k] <= full_weight and 0 <= total[k] <= 2 * max_mark * divisor[k]
  }
}

spec fn are_quotients(total: Lanes, divisor: Lanes, quotient: Lanes) -> Bool {
  every k in 0..lanes {
    0 <= quotient[k] < 1 << biased_lead_bits
      and (divisor[k] <= 0 or quotient[k] == nearest(total[k], divisor[k]))
  }
}

// The rests, the steps and the quotients.
type Division = (Lanes, Lanes, Lanes)

// The lanes before `next` have one more bit than the others.
spec fn are_divided(total: Lanes, divisor: Lanes, state: Division, bits: Int, next: Int) -> Bool {
  every k in 0..lanes {
    is_divided(total[k], divisor[k], bits + Int(k < next), state.0[k], state.1[k], state.2[k])
  }
}
