// Prints the cells of a report straight into a buffer. It quotes nothing, so it's only for cells
// that a csv.Writer would leave as they are.
import ./keys { Key, Names, first_name, first_short }
import ./units { Mark }

// The first `size` bytes are in use. The rest are room, and may be scribbled on.
pub data Printer { buffer: List<u8> = [], size: Size = 0 }

pub fn Printer.bytes(self) -> [u8] { @buffer[..@size] }

pub inline fn Printer.make_room(edit self, more: Size) {
  if @size + more > @buffer.size { @buffer.grow_to((@size + more) * 9 / 8, 0) }
}

pub inline fn Printer.add(edit self, text: [u8]) {
  @make_room(text.size)
  @buffer[@size..][..text.size].copy_from(text)
  @size += text.size
}

// Adds the lowest `size` bytes of a word.
inline fn Printer.add_word(edit self, word: u64, size: Size) {
  @make_room(8)
  @buffer.store_le64(@size, word)
  @size += size
}

pub inline fn Printer.add_comma(edit self) { @add_word(',', 1) }

// Adds a comma, and then the cell.
pub inline fn Printer.add_cell(edit self, cell: Str) {
  @add_comma()
  @add(cell)
}

pub inline fn Printer.add_mark_cell(edit self, mark: Mark) {
  @add_comma()
  text = mark_text(mark)
  @add_word(text, Size(text >> 56))
}

pub inline fn Printer.end_row(edit self) { @add_word('\n', 1) }

pub fn Printer.add_id(edit self, key: Key, names: Names) {
  if key < first_short {
    @add_word(eight_digits(u32(key)), 8)
  } else if key < first_name {
    digits = eight_digits(u32(key - first_short))
    skipped = (digits ^ zeros).trailing_zeros() / 8 + 1  // The zeros, and the 1 after them.
    @add_word(digits >> (8 * skipped), 8 - skipped)
  } else {
    @add(names.name(key))
  }
}

const zeros: u64 = 0x3030_3030_3030_3030

// Returns a byte for each digit, with the first in the lowest. A number below 10,000 can't wrap.
inline fn four_digits(number: u32) -> u32 {
  hundreds = (number *% 5243) >> 19
  pairs = hundreds | ((number -% 100 *% hundreds) <<% 16)
  tens = ((pairs *% 103) >> 10) & 0x000f_000f
  tens | ((pairs -% 10 *% tens) <<% 8) | 0x3030_3030
}

// Returns the first four of eight digits, and the last four.
pub inline fn digit_halves(number: u32) -> (u32, u32) {
  high = number / 10_000
  (four_digits(high), four_digits(number -% 10_000 *% high))
}

inline fn eight_digits(number: u32) -> u64 {
  (first, second) = digit_halves(number)
  u64(first) | (u64(second) << 32)
}

// Returns up to 7 bytes of text, and their number in the highest byte.
pub fn mark_text(mark: Mark) -> u64 {
  digits = eight_digits(u32(mark))
  whole_size = 1 + Int(mark >= 1000) + Int(mark >= 10_000) + Int(mark >= 100_000)
  whole = (digits <<% 16) >> (64 - 8 * whole_size)
  fraction = '.' | ((digits >> 48) << 8)
  whole | (fraction << (8 * whole_size)) | (u64(whole_size + 3) << 56)
}
