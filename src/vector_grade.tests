import ./fixtures { any_cohort, any_course, register_of }

fn expect_same_as_plain(size: Size) {
  course = any_course()
  cohort = any_cohort(course, List.filled_by(size, at => "{at}"))
  roll = register_of([course], [cohort]).rolls[0]
  expect Grader.new(course, roll).outcomes(roll) == plain_cohort.outcomes(course, cohort.columns)
}

test "every outcome is the plain version's" (seed: u8) { expect_same_as_plain(Int(seed) % 50) }

test "a mean covers every group of a roll" { expect_same_as_plain(roll.page_size + 20) }

test "long division is exact for every weight, around ties and at the largest sums" {
  quotients = [0, 131_071, 131_072, 199_999]
  for divisor in 1..=full_weight {
    rests = [0, (divisor - 1) / 2, (divisor + 1) / 2, divisor]
    var totals = [i32(0); lanes]
    for k in 0..lanes { totals[k] = i32(quotients[k / 4] * divisor + rests[k % 4]) }

    found = divide_rounded(totals, [i32(divisor); lanes])
    for k in 0..lanes { expect found[k] == units.divide_rounded(totals[k], divisor) }
  }
}
