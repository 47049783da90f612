import sim
import ./fixtures { any_slot, course_out_of }

test "four components of three papers out of 100 take one word" {
  expect Packing.of(course_out_of(List.filled(4, [100, 100, 100])))?.width == 1
  expect Packing.of(course_out_of(List.filled(5, [100, 100, 100])))?.width == 2
}

test "slots and keys read back, however many words they take" (key: Key, components: u8) {
  course = course_out_of(List.filled_by(1 + Int(components) % 40, _ => {
    List.filled_by(1 + Sim.below(3), _ => sim.one_of([1, 4, 5, 100, 65_535]))
  }))

  packing = Packing.of(course) else panic("the course fits")
  expected = course.components.map(component => any_slot(component, 4))
  var words = List.filled_by(packing.width, number => blank_word(key, number))
  for at, field in packing.fields {
    row = field.pack(key, expected[at])
    expect (row & packing.tag_mask()) == blank_word(key, field.word)
    words[packing.number_of(row)] |= row
  }

  expect packing.slots(words) == expected
  expect words.all(word => key_of(word) == key)
}

test "a slot that would spill out of its word is refused" {
  expect fit([30], 6) is not none
  expect fit([30], 7) is none
  expect fit([33], 0) is none
}
