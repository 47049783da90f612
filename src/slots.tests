import ./fixtures { sample_courses }

test "every mark on every paper has a slot of its own" {
  exam = sample_courses()[0].components[0]
  for at, paper in exam.papers {
    for raw in 0..=paper.curve.full_marks() {
      expect entry(exam, of_mark(exam, at, raw)) == :sat(at, raw)
    }
  }

  expect [missing, excused, absent].map(slot => entry(exam, slot)) == [:missing, :excused, :absent]
}
