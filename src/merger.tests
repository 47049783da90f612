import sim
import ./fixtures { any_slot, course_out_of }
import ./keys { Key, Names }
import ./marks { Cohort }
import ./roll { Roll }
import ./slots { Slot }

// Shuffles the rows of some students, and merges the first of them at once and the rest in pieces.
fn expect_merged(keys: [Key], components: Size, piece_size: Size) {
  course = course_out_of(List.filled(components, [100, 100, 100]))
  packing = Packing.of(course) else panic("the course fits")
  var rows = List<(Key, Size, Slot)>()
  for key in Set.of(keys) {
    for at, component in course.components {
      slot = any_slot(component, 4)
      if slot == slots.missing { continue }
      rows.push((key, at, slot))
      rows.swap(rows.size - 1, Sim.below(rows.size))
    }
  }

  var model = Map<Key, List<Slot>>()
  for (key, at, slot) in rows {
    model.get_or_insert(key, List.filled(components, slots.missing))[at] = slot
  }

  words = rows.map(((key, at, slot)) => packing.fields[at].pack(key, slot))
  first = words.first_items(piece_size)
  var merger = Merger.of(packing, first.chunks(3).map(page => copy page))
  for piece in words[first.size..].chunks(piece_size) { merger.add(piece) }

  roll = Roll { packing, pages: merger.finish() }
  names = Names.new()
  expect roll.count_marks() == rows.size
  expect roll.unpack(names) == Cohort {
    students: model.map((key, _) => names.id(key)),
    columns: List.filled_by(components, at => model.map((_, found) => found[at])),
  }
}

test "students keep the order of their first rows" (ids: List<u16>, components: u8, size: u8) {
  expect_merged(ids.map(id => Key(id)), 1 + Int(components) % 12, 1 + Int(size))
}

test "a roll of several groups, from one hand or several" {
  expect_merged(
    List.filled_by(2 * page_size + 5, at => Key(at * 7919)),
    each(1, 5),
    each(500, 20_000),
  )
}

test "students who want the same place are told apart, even at the end of the table" {
  var keys = List<Key>(), key = 0
  while keys.size < 40 {
    if hash(u64(key)) >> 20 == 4095 { keys.push(key) }
    key += 1
  }

  expect_merged(keys, 3, each(1, 10))
}

test "a second mark leaves the roll with too few" {
  packing = Packing.of(course_out_of([[10], [10]])) else panic("the course fits")
  words = [5, each(5, 6, slots.excused)].map(slot => packing.fields[0].pack(7, slot))
  expect Roll { packing, pages: Merger.of(packing, [words]).finish() }.count_marks() == 1
}
