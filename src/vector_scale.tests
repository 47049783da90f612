import ./fixtures { sample_courses }
import ./slots { Slot }

const field = Field { word: 1, shift: 40, mask: 255 }

// The words have other bits on both sides of the field.
fn group_of(column: [Slot]) -> List<Page> {
  [[], column.map(slot => field.pack(12_345_678, slot) | 0xffff_00ff_0000_0000)]
}

test "each student gets their own paper's mark, in whole blocks and after them" {
  exam = sample_courses()[0].components[0]
  size = each(0, 1, 15, 16, 17, 32, 71)
  column = List.filled_by(size, at => slots.of_mark(exam, at % 2, u16(at)))
  expected = List.filled_by(size, at => i32(exam.papers[at % 2].curve.scale(u16(at))))
  scale = Scale.new(exam, field)
  marks = scale.marks(group_of(column))
  expect marks.size % lanes == 0
  expect marks[..size] == expected
  expect marks[size..].all(mark => mark == missing)
  expect scale.add_up_sat(group_of(column)) == (expected.sum(mark => Int(mark)), size)
}

test "only those who sat count towards the mean" {
  exam = sample_courses()[0].components[0]
  sat = [slots.of_mark(exam, 0, 0), slots.of_mark(exam, 1, 30)]
  scale = Scale.new(exam, field)
  group = group_of([slots.excused, slots.absent, slots.missing, sat[0], sat[1]])
  expect scale.marks(group)[..5] == [excused, absent, missing, 0, 5000]
  expect scale.add_up_sat(group) == (5000, 2)
}
