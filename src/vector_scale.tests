import ./fixtures { sample_courses }
import ./slots { Slot }

const field = Field { word: 1, shift: 40, mask: 255 }

// The words have other bits on both sides of the field.
fn group_of(column: [Slot]) -> List<Page> {
  [[], column.map(slot => field.pack(12_345_678, slot) | 0xffff_00ff_0000_0000)]
}

// The last block is made up with missing marks, as the grader does.
fn marks_of(scale: Scale, column: [Slot]) -> List<i32> {
  var padded = copy column
  padded.grow_to(column.size.round_up(lanes), slots.missing)
  group = group_of(padded)
  List.filled_by(padded.size / lanes, block => scale.marks(group, block * lanes).list()).flatten()
}

test "each student gets their own paper's mark, in whole blocks and after them" {
  exam = sample_courses()[0].components[0]
  size = each(0, 1, 15, 16, 17, 32, 71)
  column = List.filled_by(size, at => slots.of_mark(exam, at % 2, u16(at)))
  expected = List.filled_by(size, at => i32(exam.papers[at % 2].curve.scale(u16(at))))
  scale = Scale.new(exam, field)
  marks = marks_of(scale, column)
  expect marks[..size] == expected
  expect marks[size..].all(mark => mark == missing)
  expect scale.add_up_sat(group_of(column)) == (expected.sum(mark => Int(mark)), size)
}

test "only those who sat count towards the mean" {
  exam = sample_courses()[0].components[0]
  sat = [slots.of_mark(exam, 0, 0), slots.of_mark(exam, 1, 30)]
  scale = Scale.new(exam, field)
  column = [slots.excused, slots.absent, slots.missing, sat[0], sat[1]]
  expect marks_of(scale, column)[..5] == [excused, absent, missing, 0, 5000]
  expect scale.add_up_sat(group_of(column)) == (5000, 2)
}
