// How a course's marks are packed into 64-bit words. From the lowest bit up, a word has a student's
// key, the word's number, and a field for the slot of each of several components:
//
//     | oral: 9 | project: 9 | trial: 9 | exam: 9 | number: 0 | key: 28 |
//
// Most courses need just one word for each student, and so no bits for its number. A slot is 0 if
// the mark is missing, so a row of marks.csv is a word too, and `|` adds it to the student's word.
part proofs/packing

import ./keys { Key, first_name, key_bits, key_mask }
import ./scheme { Course }
import ./slots { Slot }

type Shift = Int where 0 <= it < 64

// Where a component's slot is. `mask` applies after the shift.
pub data Field { word: Size, shift: Shift, mask: u32 }

spec fn Field.bits(self) -> u64 { u64(@mask) <<% @shift }

// The field is a run of bits that ends within the word, and starts above the key and the number.
spec fn Field.fits(self, number_mask: u64) -> Bool {
  (@mask & (@mask +% 1)) == 0
    and @bits() >> @shift == @mask
    and (@bits() & ((number_mask <<% key_bits) | key_mask)) == 0
}

spec fn Field.word_of(self, key: u64, number: u64, slot: Slot) -> u64 {
  key | (number <<% key_bits) | (u64(slot) <<% @shift)
}

spec fn are_apart(fields: [Field]) -> Bool {
  every j in 0..fields.size {
    every i in 0..j {
      fields[i].word != fields[j].word or (fields[i].bits() & fields[j].bits()) == 0
    }
  }
}

// `width` is the number of words for each student, and `number_mask` applies after the key.
pub type Packing {
  pub readonly fields: List<Field>,
  pub readonly width: Size,
  pub readonly number_mask: u64,
}
  claim (@number_mask & (@number_mask +% 1)) == 0 and @number_mask < 1 << (64 - key_bits)
  claim @width > 0
  claim every field in @fields { field.word < @width and field.fits(@number_mask) }
  claim are_apart(@fields)

// Returns none if one of the slots doesn't fit beside a key and a word's number. That takes over a
// billion slots in all.
pub fn Packing.of(course: Course) -> Packing? {
  // Each word can be numbered, and each component has a field with room for all of its slots.
  claim if result is some(packing) {
    packing.width <= packing.number_mask + 1
      and packing.fields.size == course.components.size
      and every at, field in packing.fields {
        slots.after(course.components[at].papers) <= field.mask + 1
      }
  }

  sizes = course.components.map(component => (slots.count(component) - 1).bit_width())
  var number_bits = 0
  loop {
    packing = try fit(sizes, number_bits)
    if packing.width <= 1 << number_bits { return packing }
    number_bits += 1
  }
}

fn fit(sizes: [Int], number_bits: Int) -> Packing? {
  require 0 <= number_bits < 64 - key_bits, every size in sizes { size >= 0 }
  claim if result is some(packing) {
    packing.number_mask + 1 == 1 << number_bits
      and packing.fields.size == sizes.size
      and every at, field in packing.fields { field.mask + 1 == 1 << sizes[at] }
  }

  spec number_mask = (u64(1) << number_bits) - 1
  first_shift = key_bits + number_bits
  var fields = List<Field>(), word: Size = 0, shift = first_shift
  for size in sizes {
    invariant every field in fields { field.word <= word and field.fits(number_mask) }
    invariant every field in fields { field.word < word or field.bits() < 1 << shift }

    if first_shift + size > 64 { return none }
    if shift + size > 64 { (word, shift) = (word + 1, first_shift) }
    field = Field { word, shift, mask: try u32.of((1 << size) - 1) }
    proof is_laid_out(field, size, number_bits)
    prove every other in fields { other.word < word or (other.bits() & field.bits()) == 0 } by {
      is_above(field, other.bits())
    }

    fields.push(field)
    shift += size
  }

  Packing { fields, width: word + 1, number_mask: (u64(1) << number_bits) - 1 }
}

pub fn key_of(word: u64) -> Key { Key(word & key_mask) }

// `new_keys` replace the names' keys, from `first_name` up.
pub fn replace_keys(edit words: [u64], new_keys: [Key]) {
  claim words.size == old words.size
  claim every at, word in words {
    was = key_of((old words)[at])
    word >> key_bits == (old words)[at] >> key_bits
      and key_of(word) == if was < first_name { was } else { new_keys.get(was - first_name) else 0 }
  }

  for edit word in words {
    key = key_of(word)
    if key >= first_name { word ^= u64(key ^ new_keys[key - first_name]) }
  }
}

pub fn Packing.number_of(self, word: u64) -> Size { Size((word >> key_bits) & @number_mask) }

// The bits that say whose word it is, and which of theirs.
pub fn Packing.tag_mask(self) -> u64 { (@number_mask << key_bits) | key_mask }

// A student's word before it has any marks.
pub fn blank_word(key: Key, number: Size) -> u64 { u64(key) | (u64(number) << key_bits) }

pub fn Field.pack(self, key: Key, slot: Slot) -> u64 {
  require slot <= @mask
  claim result == @word_of(u64(key), u64(@word), slot)

  blank_word(key, @word) | (u64(slot) << @shift)
}

pub inline fn Field.slot(self, word: u64) -> Slot { u32.wrap(word >> @shift) & @mask }

// Whether two words have a mark for the same component.
pub fn Packing.share_a_field(self, word: u64, other: u64) -> Bool {
  number = @number_of(word)
  number == @number_of(other) and @fields.any(field => {
    field.word == number
      and field.slot(word) != slots.missing
      and field.slot(other) != slots.missing
  })
}

// `words` are one student's.
pub fn Packing.slots(self, words: [u64]) -> List<Slot> {
  @fields.map(field => field.slot(words[field.word]))
}

// A row's word gives back its key and its slot, and says which of the student's words it is. It has
// no mark for any other component.
pub proof fn reads_back(packing: Packing, component: Size, key: Key, slot: Slot) {
  require packing.width <= packing.number_mask + 1, component < packing.fields.size
  require slot <= packing.fields[component].mask

  spec field = packing.fields[component]
  spec word = field.pack(key, slot)
  claim key_of(word) == key, packing.number_of(word) == field.word, field.slot(word) == slot
  claim every at, other in packing.fields {
    if at != component and other.word == field.word { other.slot(word) == slots.missing }
  } by {
    is_found(field, other, packing.number_mask, u64(key), u64(field.word), slot)
  }

  is_found(field, field, packing.number_mask, u64(key), u64(field.word), slot)
}

// Joining two words keeps each mark that only one of them has.
pub proof fn join_keeps_marks(field: Field, word: u64, other: u64) {
  require field.slot(other) == slots.missing
  claim field.slot(word | other) == field.slot(word), field.slot(other | word) == field.slot(word)
}
