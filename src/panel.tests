import ./fixtures { course_out_of }
import ./plain { Work }

// Two equal components, on which a raw mark is a hundredth. A pass is 50.00, with a margin of 5.00.
fn halves() -> Course { course_out_of([[10_000], [10_000]]) }

fn effect_on(works: [Work], action: Action, course: Course = halves()) -> Effect {
  own: List<Slot> = works.map(work => match work {
    :sat(mark) => slots.of_mark(course.components[0], 0, u16(mark))
    :excused => slots.excused
    :absent => slots.absent
    :missing => slots.missing
  })

  action.effect(course, own, plain_cohort.outcomes(course, own.map(slot => [slot]))[0])
}

fn both(mark: Mark) -> List<Work> { [:sat(mark), :sat(mark)] }

fn failing(mark: Int) -> Seen { Seen { mark, band: "fail" } }

fn expect_least_award(works: [Work], least: Mark, course: Course = halves()) {
  expect effect_on(works, :award(least), course) is :issued(:awarded, _)
  if least > 0 {
    expect effect_on(works, :award(least - 1), course) == :lapsed
  }
}

test "a borderline mark is confirmed as it is, or raised to the next band's lowest" {
  mark: Mark = each(4500, 4999)
  expect effect_on(both(mark), :confirm(failing(mark)))
    == :issued(:confirmed, Issued { mark, band: 0 })
  expect effect_on(both(mark), :raise(failing(mark)))
    == :issued(:raised, Issued { mark: 5000, band: 1 })
}

test "a raise goes up one band, even if two are within the margin" {
  policy = plain.Policy { ..halves().policy, cutoffs: [0, 5000, 5001] }
  course = Course { ..halves(), policy, bands: ["fail", "pass", "merit"] }
  expect effect_on(both(4999), :raise(failing(4999)), course)
    == :issued(:raised, Issued { mark: 5000, band: 1 })
}

test "a decision on a mark lapses unless the result is that mark and band, and is borderline" {
  cases: List<(List<Work>, Seen)> = [
    (both(4901), failing(4900)),
    (both(4899), failing(4900)),
    (both(4900), Seen { mark: 4900, band: "pass" }),
    (both(4900), Seen { mark: 4900, band: "Fail" }),
    (both(4900), failing(490_000)),
    (both(4499), failing(4499)),
    (both(10_000), Seen { mark: 10_000, band: "pass" }),
    ([:sat(9800), :missing], failing(4900)),
  ]
  for (works, seen) in cases {
    expect effect_on(works, :confirm(seen)) == :lapsed
    expect effect_on(works, :raise(seen)) == :lapsed
  }
}

test "a decision on a result with no mark lapses once it has one" {
  expect effect_on(both(each(0, 4900, 7000)), each(Action.award(9000), Action.withhold)) == :lapsed
}

test "a result with no mark is awarded one or withheld, whatever the reason" {
  cases: List<List<Work>> = [[:sat(100), :missing], [:absent, :excused], [:sat(100), :excused]]
  for works in cases {
    expect effect_on(works, :withhold) == :withheld
    expect effect_on(works, :award(4999)) == :issued(:awarded, Issued { mark: 4999, band: 0 })
    expect effect_on(works, :award(5000)) == :issued(:awarded, Issued { mark: 5000, band: 1 })
  }
}

test "an award is at least the rounded total that was earned" {
  expect_least_award([:sat(6000), :missing], 3000)
  expect_least_award([:sat(6001), :missing], 3001)
  expect_least_award([:absent, :absent], 0)
}

test "with an excused absence an award is above what was earned, unless it's the top mark" {
  expect_least_award([:sat(6000), :excused], 3001)
  expect_least_award([:missing, :excused], 1)

  // The top mark is 1.00 here, and 99.99% of that rounds up to it.
  var course = halves()
  course.policy = plain.Policy { ..course.policy, top: 100, weights: [9999, 1], cutoffs: [0, 50] }
  expect_least_award([:sat(100), :excused], 100, course)
}
