import ./fixtures { sample_courses }

test "each student gets their own paper's mark, in whole blocks and after them" {
  exam = sample_courses()[0].components[0]
  size = each(0, 1, 15, 16, 17, 32, 71)
  column = List.filled_by(size, at => slots.of_mark(exam, at % 2, u16(at)))
  expected = List.filled_by(size, at => i32(exam.papers[at % 2].curve.scale(u16(at))))
  scaled = scale(exam, column)
  expect scaled.marks.size % lanes == 0
  expect scaled.marks[..size] == expected
  expect scaled.marks[size..].all(mark => mark == missing)
  expect (scaled.total, scaled.count) == (expected.sum(mark => Int(mark)), size)
}

test "only those who sat count towards the mean" {
  exam = sample_courses()[0].components[0]
  sat = [slots.of_mark(exam, 0, 0), slots.of_mark(exam, 1, 30)]
  scaled = scale(exam, [slots.excused, slots.absent, slots.missing, sat[0], sat[1]])
  expect scaled.marks[..5] == [excused, absent, missing, 0, 5000]
  expect (scaled.total, scaled.count) == (5000, 2)
}
