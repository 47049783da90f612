import sim
import ./curve { Anchor, Curve }
import ./fixtures { any_slot, up_to }
import ./scheme { Component, Paper }
import ./units { Mark, Weight }

fn any_curve(top: Mark) -> Curve {
  scaled = List.filled_by(2 + Sim.below(3), _ => up_to(top)).sorted()
  var anchors = List<Anchor>(), raw = 0
  for mark in scaled {
    anchors.push(Anchor { raw: u16(raw), scaled: mark })
    raw += 1 + Sim.below(9)
  }

  Curve.new(anchors)
}

fn any_weights() -> List<Weight> {
  var weights = List<Weight>(), left = full_weight
  for _ in 0..Sim.below(6) {
    if left == 1 { break }
    weight = 1 + sim.one_of([up_to(left - 2), (left - 2) / 3])
    weights.push(weight)
    left -= weight
  }

  weights + [left]
}

fn any_course() -> Course {
  top: Mark = sim.one_of([3, 10_000, max_mark])
  weights = any_weights()
  var cutoffs: List<Mark> = [0]
  for _ in 0..Sim.below(6) { cutoffs.push_unique(up_to(top)) }

  Course {
    name: "any",
    components: weights.map(_ => Component {
      name: "any",
      papers: List.filled_by(1 + Sim.below(3), _ => Paper {
        version: "any",
        curve: any_curve(top),
      }),
    }),
    bands: cutoffs.map(cutoff => "{cutoff}"),
    policy: Policy {
      top,
      estimator: sim.one_of(Estimator.all),
      min_completed: sim.one_of([1, weights[0], 1 + up_to(full_weight - 1)]),
      margin: up_to(top / 3),
      weights,
      cutoffs: cutoffs.sorted(),
    },
  }
}

test "every outcome is the plain version's" (seed: u8) {
  course = any_course()
  size = Int(seed) % 50
  cohort = Cohort {
    students: List.filled_by(size, at => "{at}"),
    columns: course.components.map(component => {
      odds = sim.one_of([1, 3, 3, 8, 8, 100])
      List.filled_by(size, _ => any_slot(component, odds))
    }),
  }

  expect outcomes(course, cohort) == plain_cohort.outcomes(course, cohort)
}

test "long division is exact for every weight, around ties and at the largest sums" {
  quotients = [0, 131_071, 131_072, 199_999]
  for divisor in 1..=full_weight {
    rests = [0, (divisor - 1) / 2, (divisor + 1) / 2, divisor]
    var totals = [i32(0); lanes]
    for k in 0..lanes { totals[k] = i32(quotients[k / 4] * divisor + rests[k % 4]) }

    found = divide_rounded(totals, [i32(divisor); lanes])
    for k in 0..lanes { expect found[k] == units.divide_rounded(totals[k], divisor) }
  }
}
