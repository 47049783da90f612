// Three components, worth 50%, 30% and 20%, with bands from 0, 50 and 80.
const policy = Policy {
  top: 10_000,
  estimator: :own_average,
  min_completed: 5000,
  margin: 100,
  weights: [5000, 3000, 2000],
  cutoffs: [0, 5000, 8000],
}

fn outcome(works: [Work], baselines: [Mark?] = [0, 0, 0], floor: Mark = 0) -> Outcome {
  parts = List.filled_by(3, at => {
    Part { weight: policy.weights[at], work: works[at], baseline: baselines[at], floor }
  })

  grade(policy, parts)
}

fn grade_for_all(mark: Mark) -> Grade {
  :graded(found) = outcome([:sat(mark), :sat(mark), :sat(mark)]) else panic("all was sat")
  found
}

test "marks are weighted" {
  expect outcome([:sat(8000), :sat(6000), :sat(4000)])
    == :graded(Grade { mark: 6600, band: 1, is_estimated: false, is_borderline: false })
}

test "a band starts at its cutoff, and the margin below that is borderline" {
  marks: List<Mark> = [0, 4899, 4900, 4999, 5000, 7999, 8000, 10_000]
  expect marks.map(mark => grade_for_all(mark).band) == [0, 0, 0, 0, 1, 1, 2, 2]
  expect marks.filter(mark => grade_for_all(mark).is_borderline) == [4900, 4999, 7999]
}

test "the band goes by the rounded mark" {
  expect outcome([:sat(4999), :sat(5000), :sat(5000)]) is :graded(Grade { mark: 5000, band: 1, .. })
}

test "an excused absence gets the average of what was sat, and another absence gets zero" {
  expect outcome([:sat(8000), :sat(6000), :excused])
    is :graded(Grade { mark: 7250, is_estimated: true, .. })
  expect outcome([:sat(8000), :sat(6000), :absent])
    is :graded(Grade { mark: 5800, is_estimated: false, .. })
}

test "there's no estimate for a student who also skipped work" {
  expect outcome([:sat(8000), :excused, :absent]) == :review(:no_estimate)
  expect outcome([:sat(8000), :absent, :excused], [6000, 6000, 4000]) == :review(:no_estimate)
  expect outcome([:missing, :excused, :absent]) == :review(:missing_mark)
}

test "an adjusted estimate keeps the student's lead over the cohort, up to the top of the scale" {
  expect outcome([:sat(7000), :sat(7000), :excused], [6000, 6000, 4000])
    is :graded(Grade { mark: 6600, .. })
  expect outcome([:sat(9000), :sat(9000), :excused], [5000, 5000, 9000])
    is :graded(Grade { mark: 9200, .. })
}

test "an absence that can't be estimated above zero goes to review" {
  expect outcome([:sat(0), :sat(0), :excused]) == :review(:no_estimate)
  expect outcome([:sat(1000), :sat(1000), :excused], [6000, 6000, 4000]) == :review(:no_estimate)
  expect outcome([:sat(7000), :sat(7000), :excused], [6000, 6000, none]) == :review(:no_estimate)
}

test "an estimate has to be above the floor, after its cap" {
  works: [Work; 3] = [:sat(3000), :sat(3000), :excused]
  expect outcome(works, floor: 2999) is :graded(Grade { mark: 3000, .. })
  expect outcome(works, floor: 3000) == :review(:no_estimate)
  expect outcome(works, [0, 0, 9000], 9999) is :graded(Grade { mark: 4400, .. })
  expect outcome(works, [0, 0, 9000], 10_000) == :review(:no_estimate)
}

test "the minimum of completed work is enough, and less goes to review" {
  expect outcome([:excused, :sat(7000), :sat(7000)]) is :graded(Grade { mark: 7000, .. })
  expect outcome([:excused, :sat(7000), each(Work.excused, Work.absent)]) == :review(:too_little)
  expect outcome([:excused, :excused, :excused]) == :review(:too_little)
}

expect outcome([:sat(9000), :sat(9000), :missing]) == :review(:missing_mark)

expect baseline(:own_average, [7000]) == 0
expect baseline(:cohort_adjusted, [7000, 6001]) == 6501
expect baseline(:cohort_adjusted, []) is none
