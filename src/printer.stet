// Prints the cells of a report straight into a buffer. It quotes nothing, so it's only for cells
// that a csv.Writer would leave as they are.
part proofs/printer

import ./digits { are_zero_padded, digits }
import ./keys { Key, Names, first_name, first_short }
import ./precision { Precision, one }
import ./units { Mark, shown }

// The first `size` bytes are in use. The rest are room, and may be scribbled on.
pub data Printer { buffer: List<u8> = [], size: Size = 0 }

pub spec fn Printer.text(self) -> [u8] { @buffer[..min(@size, @buffer.size)] }

pub spec fn Printer.is_sound(self) -> Bool { @size <= @buffer.size }

// It has gained just this since `earlier`.
pub spec fn Printer.has_added(self, earlier: Printer, added: [u8]) -> Bool {
  not earlier.is_sound() or (@is_sound() and @text() == earlier.text() + added)
}

pub fn Printer.bytes(self) -> [u8] {
  claim result == @text()

  @buffer[..@size]
}

pub inline fn Printer.make_room(edit self, more: Size) {
  claim @has_added(old self, []) and @size == old @size and @size + more <= @buffer.size

  if @size + more > @buffer.size { @buffer.grow_to((@size + more) * 9 / 8, 0) }
}

pub inline fn Printer.add(edit self, text: [u8]) {
  claim @has_added(old self, text)

  @make_room(text.size)
  @buffer[@size..][..text.size].copy_from(text)
  @size += text.size
}

// Adds the lowest `size` bytes of a word.
inline fn Printer.add_word(edit self, word: u64, size: Size) {
  proved require size <= 8
  claim @has_added(old self, bytes_of(word)[..size])

  @make_room(8)
  @buffer.store_le64(@size, word)
  @size += size
}

pub inline fn Printer.add_comma(edit self) {
  claim @has_added(old self, ",")

  @add_word(',', 1)
}

// Adds a comma, and then the cell.
pub inline fn Printer.add_cell(edit self, cell: Str) {
  claim @has_added(old self, "," + cell.bytes)

  @add_comma()
  @add(cell)
}

pub inline fn Printer.add_mark_cell(edit self, precision: Precision, mark: Mark) {
  claim @has_added(old self, "," + precision.written(mark))

  @add_comma()
  text = mark_text(precision, mark)
  @add_word(text, Size(text >> 56))
}

pub inline fn Printer.end_row(edit self) {
  claim @has_added(old self, "\n")

  @add_word('\n', 1)
}

pub fn Printer.add_id(edit self, key: Key, names: Names) {
  claim @has_added(old self, names.id_of(key))

  if key < first_short {
    @add_word(eight_digits(u32(key)), 8)
  } else if key < first_name {
    all = eight_digits(u32(key - first_short))
    skipped = (all ^ zeros).trailing_zeros() / 8 + 1  // The zeros, and the 1 after them.
    proof if skipped < 8 { skips_to_id(key - first_short, all, skipped) }
    @add_word(all >> (8 * skipped), 8 - skipped)
  } else {
    @add(names.name(key))
  }
}

const zeros: u64 = 0x3030_3030_3030_3030

// Returns a byte for each digit, with the first in the lowest. A number below 10,000 can't wrap.
inline fn four_digits(number: u32) -> u32 {
  claim if number < 10_000 { result == four_bytes(number) }

  hundreds = (number *% 5243) >> 19
  pairs = hundreds | ((number -% 100 *% hundreds) <<% 16)
  tens = ((pairs *% 103) >> 10) & 0x000f_000f
  proof if number < 10_000 { splits_pairs(hundreds, number % 100) }
  tens | ((pairs -% 10 *% tens) <<% 8) | 0x3030_3030
}

// Returns the first four of eight digits, and the last four.
pub inline fn digit_halves(number: u32) -> (u32, u32) {
  claim if number < first_short {
    bytes_of(u64(result.0) | (u64(result.1) << 32)) == digits(number, 8)
  }

  proof if number < first_short { joins_halves(number) }
  high = number / 10_000
  (four_digits(high), four_digits(number -% 10_000 *% high))
}

inline fn eight_digits(number: u32) -> u64 {
  claim if number < first_short { bytes_of(result) == digits(number, 8) }

  (first, second) = digit_halves(number)
  u64(first) | (u64(second) << 32)
}

// Returns up to 7 bytes of text, and their number in the highest byte.
pub inline fn mark_text(precision: Precision, mark: Mark) -> u64 {
  claim spells(result, precision.written(mark))

  text = two_place_text(mark)

  // A whole mark is the same text, but ends before its ".00".
  if precision is :whole and mark % one == 0 { text - (3 << 56) } else { text }
}

fn two_place_text(mark: Mark) -> u64 {
  claim spells(result, shown(mark))

  all = eight_digits(u32(mark))
  whole_size = 1 + Int(mark >= 1000) + Int(mark >= 10_000) + Int(mark >= 100_000)
  whole = (all <<% 16) >> (64 - 8 * whole_size)
  fraction = '.' | ((all >> 48) << 8)
  text = whole | (fraction << (8 * whole_size)) | (u64(whole_size + 3) << 56)
  proof places_point(all, whole_size, text)
  proof is_shown(mark, whole_size)
  text
}

pub spec fn spells(word: u64, text: [u8]) -> Bool {
  word >> 56 <= 7 and bytes_of(word)[..word >> 56] == text
}

// The lowest comes first.
pub spec fn bytes_of(word: u64) -> [u8] {
  claim result.size == 8
  claim every at in 0..8 { result[at] == byte_of(word, at) }

  [
    byte_of(word, 0),
    byte_of(word, 1),
    byte_of(word, 2),
    byte_of(word, 3),
    byte_of(word, 4),
    byte_of(word, 5),
    byte_of(word, 6),
    byte_of(word, 7),
  ]
}
