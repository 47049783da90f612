// How a course's marks are packed into 64-bit words. From the lowest bit up, a word has a student's
// key, the word's number, and a field for the slot of each of several components:
//
//     | oral: 9 | project: 9 | trial: 9 | exam: 9 | number: 0 | key: 28 |
//
// Most courses need just one word for each student, and so no bits for its number. A slot is 0 if
// the mark is missing, so a row of marks.csv is a word too, and `|` adds it to the student's word.
import ./keys { Key, first_name, key_bits, key_mask }
import ./scheme { Course }
import ./slots { Slot }

type Shift = Int where 0 <= it < 64

// Where a component's slot is. `mask` applies after the shift.
pub data Field { word: Size, shift: Shift, mask: u32 }

// `width` is the number of words for each student, and `number_mask` applies after the key.
pub type Packing {
  pub readonly fields: List<Field>,
  pub readonly width: Size,
  pub readonly number_mask: u64,
}

// Returns none if one of the slots doesn't fit beside a key and a word's number. That takes over a
// billion slots in all.
pub fn Packing.of(course: Course) -> Packing? {
  sizes = course.components.map(component => (slots.count(component) - 1).bit_width())
  var number_bits = 0
  loop {
    packing = try fit(sizes, number_bits)
    if packing.width <= 1 << number_bits { return packing }
    number_bits += 1
  }
}

fn fit(sizes: [Int], number_bits: Int) -> Packing? {
  first_shift = key_bits + number_bits
  var fields = List<Field>(), word: Size = 0, shift = first_shift
  for size in sizes {
    if first_shift + size > 64 { return none }
    if shift + size > 64 { (word, shift) = (word + 1, first_shift) }
    fields.push(Field { word, shift, mask: try u32.of((1 << size) - 1) })
    shift += size
  }

  Packing { fields, width: word + 1, number_mask: (u64(1) << number_bits) - 1 }
}

pub fn key_of(word: u64) -> Key { Key(word & key_mask) }

// `new_keys` replace the names' keys, from `first_name` up.
pub fn replace_keys(edit words: [u64], new_keys: [Key]) {
  for edit word in words {
    key = key_of(word)
    if key >= first_name { word ^= u64(key ^ new_keys[key - first_name]) }
  }
}

pub fn Packing.number_of(self, word: u64) -> Size { Size((word >> key_bits) & @number_mask) }

// The bits that say whose word it is, and which of theirs.
pub fn Packing.tag_mask(self) -> u64 { (@number_mask << key_bits) | key_mask }

// A student's word before it has any marks.
pub fn blank_word(key: Key, number: Size) -> u64 { u64(key) | (u64(number) << key_bits) }

pub fn Field.pack(self, key: Key, slot: Slot) -> u64 {
  require slot <= @mask

  blank_word(key, @word) | (u64(slot) << @shift)
}

pub inline fn Field.slot(self, word: u64) -> Slot { u32.wrap(word >> @shift) & @mask }

// Whether two words have a mark for the same component.
pub fn Packing.share_a_field(self, word: u64, other: u64) -> Bool {
  number = @number_of(word)
  number == @number_of(other) and @fields.any(field => {
    field.word == number
      and field.slot(word) != slots.missing
      and field.slot(other) != slots.missing
  })
}

// `words` are one student's.
pub fn Packing.slots(self, words: [u64]) -> List<Slot> {
  @fields.map(field => field.slot(words[field.word]))
}
