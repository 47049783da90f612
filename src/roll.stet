// A course's students and their marks, packed. It holds what a Cohort does, in 8 bytes a student.
part proofs/roll

import ./keys { Key, Names }
import ./marks { Cohort }
import ./packing { Field, Packing, key_of }
import ./slots { Slot }

// Words are kept in pages, so that they're never copied to make room.
pub type Page = List<u64>
pub const page_size = 4096

pub spec fn word_at(group: [Page], number: Int, student: Int) -> u64 {
  if 0 <= number < group.size and 0 <= student < group[number].size {
    group[number][student]
  } else {
    0
  }
}

// The students are in the order that they first appear, in groups of up to `page_size`. A group has
// a page for each of a student's words.
pub data Roll { packing: Packing, pages: List<Page> }

// One of a group's pages.
pub spec fn Roll.page(self, group: Int, number: Int) -> Page {
  @pages.get(group * @packing.width + number) else []
}

pub spec fn Roll.pages_of(self, group: Int) -> [Page] {
  range_list(0, @packing.width).map(number => @page(group, number))
}

// How many students each group has.
pub spec fn Roll.sizes(self) -> [Int] {
  range_list(0, @group_count()).map(group => @page(group, 0).size)
}

pub spec fn Roll.is_level(self) -> Bool {
  every group in 0..@group_count() {
    every number in 0..@packing.width { @page(group, number).size == @page(group, 0).size }
  }
}

// Whether each of a group's pages has a word for each of its students.
pub fn Roll.has_level_pages(self) -> Bool {
  claim if result { @is_level() }

  for number in 0..@group_count() {
    group = @group(number)
    if group.any(page => page.size != group[0].size) { return false }
  }

  true
}

// Each group's slots in one field.
pub spec fn Roll.pieces(self, field: Field) -> [List<Slot>] {
  range_list(0, @group_count()).map(group => @page(group, field.word).map(word => field.slot(word)))
}

// Each student's slot in one field.
pub spec fn Roll.column(self, field: Field) -> List<Slot> {
  @pieces(field).flat_map(piece => piece)
}

pub spec fn Roll.all_columns(self) -> [List<Slot>] { @packing.fields.map(field => @column(field)) }

// All of marks.csv. There's a roll for each course.
pub data Register { rolls: List<Roll>, names: Names }

pub fn Roll.group_count(self) -> Size { @pages.size / @packing.width }

pub fn Roll.group(self, number: Size) -> [Page] {
  claim number < @group_count() and result == @pages_of(number)
  claim every at in 0..@packing.width { result[at] == @page(number, at) }

  @pages.chunk(number, @packing.width)
}

pub fn Roll.slots(self, group: [Page], student: Size) -> List<Slot> {
  claim result == @packing.fields.map(field => field.slot(word_at(group, field.word, student)))

  @packing.slots(group.map(page => page[student]))
}

// Returns a student's group, and their position in it.
pub fn Roll.find(self, key: Key) -> (Size, Size)? {
  claim if result is some((group, student)) {
    group < @group_count()
      and student < @page(group, 0).size
      and key_of(@page(group, 0)[student]) == key
  } else {
    every group in 0..@group_count() {
      every word in @page(group, 0) { key_of(word) != key }
    }
  }

  for number in 0..@group_count() {
    if find_key(@group(number)[0], key) is some(student) { return (number, student) }
  }

  none
}

simd fn find_key(words: [u64], key: Key) -> Size? {
  for student, word in words {
    if key_of(word) == key { return student }
  }

  none
}

// Returns the position of the first id that isn't on a course's roll.
pub fn Register.find_stranger(self, course: Size, ids: [Text]) -> Size? {
  roll = @rolls[course]
  wanted = ids.map(id => @names.find(id))
  var unseen = Set.of(wanted.filter_map(key => key))
  for number in 0..roll.group_count() {
    for word in roll.group(number)[0] { unseen.swap_remove(key_of(word)) }
  }

  wanted.find_where(found => if found is some(key) { unseen.has(key) } else { true })
}

// Returns how many students have each of a component's slots.
pub fn Roll.tally(self, component: Size, slot_count: Size) -> List<Int> {
  claim is_tally(result, @column(@packing.fields[component]))

  field = @packing.fields[component]
  spec pieces = @pieces(field)
  var students = List.filled(slot_count, 0)
  for number in 0..@group_count() {
    spec earlier = pieces[..number].flat_map(piece => piece)

    invariant is_tally(students, earlier)

    for at, word in @group(number)[field.word] {
      invariant is_tally(students, earlier + pieces[number][..at])

      students[Int(field.slot(word))] += 1
    }
  }

  students
}

pub spec fn is_tally(students: [Int], column: [Slot]) -> Bool {
  (every slot in column { slot < students.size })
    and every slot, count in students { count == column.count(found => found == slot) }
}

// Counts the slots that aren't missing.
pub fn Roll.count_marks(self) -> Int {
  claim result == @mark_count()

  var count = 0
  for number in 0..@group_count() {
    invariant count == @packing.fields.sum(field => @marks_before(number, field))

    for at, field in @packing.fields {
      invariant count
        == @packing.fields.sum(own => @marks_before(number, own))
          + @packing.fields[..at].sum(own => marks_in(@pieces(own)[number]))

      proof has_bits_if_marked(field, @page(number, field.word))
      count += count_with_any(@group(number)[field.word], u64(field.mask) << field.shift)
    }

    proof counts_next_group(self, @packing.fields, number)
  }

  count
}

pub spec fn marks_in(column: [Slot]) -> Int { column.count(slot => slot != slots.missing) }

pub spec fn Roll.mark_count(self) -> Int { @packing.fields.sum(field => marks_in(@column(field))) }

simd fn count_with_any(words: [u64], bits: u64) -> Int {
  claim result == words.count(word => (word & bits) != 0)

  var count = 0
  for word in words { count += Int((word & bits) != 0) }

  count
}

pub fn Roll.columns(self) -> List<List<Slot>> {
  claim result == @all_columns()

  @packing.fields.map(field => @slots_in(field))
}

fn Roll.slots_in(self, field: Field) -> List<Slot> {
  claim result == @column(field)

  pieces = List.filled_by(@group_count(), number => {
    @group(number)[field.word].map(word => field.slot(word))
  })

  prove pieces == @pieces(field)
  pieces.flatten()
}

pub fn Roll.unpack(self, names: Names) -> Cohort {
  students = List.filled_by(@group_count(), number => {
    @group(number)[0].map(word => names.id(key_of(word)))
  })

  Cohort { students: students.flatten(), columns: @columns() }
}

pub fn Register.unpack(self) -> List<Cohort> { @rolls.map(roll => roll.unpack(@names)) }
