import sim
import ./fixtures { any_slot, course_out_of }
import ./keys { Key, Names }
import ./marks { Cohort }
import ./roll { Roll }
import ./slots { Slot }

// Shuffles the rows of some students, and merges the first of them at once and the rest in pieces.
fn expect_merged(keys: [Key], components: Size, piece_size: Size) {
  course = course_out_of(List.filled(components, [100, 100, 100]))
  packing = Packing.of(course) else panic("the course fits")
  var rows = List<(Key, Size, Slot)>()
  for key in Set.of(keys) {
    for at, component in course.components {
      slot = any_slot(component, 4)
      if slot == slots.missing { continue }
      rows.push((key, at, slot))
      rows.swap(rows.size - 1, Sim.below(rows.size))
    }
  }

  var model = Map<Key, List<Slot>>()
  for (key, at, slot) in rows {
    model.get_or_insert(key, List.filled(components, slots.missing))[at] = slot
  }

  words = rows.map(((key, at, slot)) => packing.fields[at].pack(key, slot))
  first = words.first_items(piece_size)
  var merger = Merger.of(packing, first.chunks(3).map(page => copy page))
  for piece in words[first.size..].chunks(piece_size) { merger.add(piece) }

  roll = Roll { packing, pages: merger.finish() }
  names = Names.new()
  expect roll.count_marks() == rows.size
  expect roll.unpack(names) == Cohort {
    students: model.map((key, _) => names.id(key)),
    columns: List.filled_by(components, at => model.map((_, found) => found[at])),
  }
}

test "students keep the order of their first rows" (ids: List<u16>, components: u8, size: u8) {
  expect_merged(ids.map(id => Key(id)), 1 + Int(components) % 12, 1 + Int(size))
}

test "a roll of several groups, whose buckets have grown" {
  expect_merged(List.filled_by(2 * page_size + 5, at => Key(at * 7919)), each(1, 5), 500)
}

// Returns keys that belong in a new merger's last bucket.
fn keys_in_last_bucket(count: Size) -> List<Key> {
  merger = Merger.of(Packing.of(course_out_of([[10]])) else panic("the course fits"), [])
  var hashes = Hashes { homes: [0; batch_size + lookahead], prints: [0; batch_size] }
  var keys = List<Key>(), first = 0
  while keys.size < count {
    words = List.filled_by(batch_size, at => u64(first + at))
    hashes.fill(words, u32(merger.buckets.size), merger.position_mask)
    for at in 0..batch_size {
      if hashes.homes[at] == merger.buckets.size - 1 { keys.push(first + at) }
    }

    first += batch_size
  }

  keys
}

test "a full bucket overflows, and the last one into the first" {
  expect_merged(keys_in_last_bucket(40), 3, each(1, 10))
}

test "students with the same bucket and fingerprint are told apart" {
  packing = Packing.of(course_out_of([[10], [10]])) else panic("the course fits")
  var merger = Merger { packing, buckets: [[0; bucket_size]], position_mask: u32.max_value() }
  (first, second) = (packing.fields[0], packing.fields[1])
  merger.add([1, 2, 3].map(key => first.pack(key, 5)))
  merger.expects_new = each(false, true)
  merger.add([3, 4, 1].map(key => second.pack(key, 6)))
  expect merger.finish()[0].map(word => (key_of(word), first.slot(word), second.slot(word)))
    == [(1, 5, 6), (2, 5, 0), (3, 5, 6), (4, 0, 6)]
}

test "a second mark leaves the roll with too few" {
  packing = Packing.of(course_out_of([[10], [10]])) else panic("the course fits")
  words = [5, each(5, 6, slots.excused)].map(slot => packing.fields[0].pack(7, slot))
  expect Roll { packing, pages: Merger.of(packing, [words]).finish() }.count_marks() == 1
}
