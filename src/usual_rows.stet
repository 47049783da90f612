// Reads rows of the usual kind, such as "12345678,Maths,exam,A,57", with a row in each vector lane.
// Such a row has an id of up to eight digits, a paper that's in the table, and a valid mark.
//
// The wrapping operators are for lanes with other rows in them, whose answers aren't used.
import masks
import ./keys { key_bits, max_digits }
import ./paper_table { Scratch, Table, batch_size, long_words }
import ./slots

// Positions in a block are u16s, and its buffer has room to read before and after any of those.
pub const max_block_size = 63 << 10
pub const margin = 128
pub const buffer_size = (1 << 16) + 2 * margin

const lanes = 16

pub type Digits = Int where 1 <= it <= max_digits

// Returns the number of lines, and stores where each starts, and where the next would. There
// mustn't be a newline in the 64 bytes after the block.
pub simd fn find_lines(buffer: [u8], size: Size, edit starts: [u16]) -> Size {
  require buffer.size == buffer_size, size <= max_block_size, starts.size == buffer_size

  starts[0] = 0
  var count: u16 = 0
  for at in 0..size by 64 {
    var newlines = masks.bitmask_x64(k => buffer[margin + at + k] == '\n')
    var next = Int(count) + 1
    count +%= u16(newlines.count_ones())

    // Three are stored whether or not they're there, to save a branch that can't be predicted.
    for k in 0..3 {
      starts[next + k] = u16(at + 1 + newlines.trailing_zeros())
      newlines &= newlines -% 1
    }

    while newlines != 0 {
      starts[next + 3] = u16(at + 1 + newlines.trailing_zeros())
      newlines &= newlines - 1
      next += 1
    }
  }

  count
}

// For each size of a text, the bits of its words that it fills.
const text_masks: List<[u64; long_words]> = List.filled_by(256, size => {
  var words = [u64(0); long_words]
  for at in 0..min(size, 8 * long_words) { words[at / 8] |= u64(255) << (8 * (at % 8)) }

  words
})

// Reads lines a batch at a time. Each gets a word and a course, or else a bit in `unusual`.
pub simd fn read<n>(
  buffer: [u8],
  starts: [u16],
  digits: Digits,
  papers: Table<n>,
  edit words: [u64],
  edit courses: [u32],
  edit unusual: [u64],
) {
  require buffer.size == buffer_size

  id_shift = 8 * (max_digits - digits)
  id_offset = u32(keys.offset(digits))
  var batch = Scratch<n>.new()
  var heads = [u64(0); batch_size], tails = [u64(0); batch_size]
  var found = [u32(0); batch_size], marks = [u32(0); batch_size], sizes = [u8(0); batch_size]
  for number, edit bits in unusual {
    lines = starts[number * batch_size..][..batch_size + 1]
    for at in 0..batch_size {
      heads[at] = buffer.load_le64(margin + Int(lines[at]))
      tails[at] = buffer.load_le64(margin + Int(lines[at + 1]) - 9)
    }

    for at in 0..batch_size by lanes {
      var first = [u32(0); lanes], second = [u32(0); lanes]
      for k in 0..lanes {
        id = (heads[at + k] ^ 0x3030_3030_3030_3030) <<% id_shift
        (first[k], second[k]) = (u32.wrap(id), u32.wrap(id >> 32))
      }

      for k in 0..lanes {
        key = value_of(first[k]) *% 10_000 +% value_of(second[k]) +% id_offset
        found[at + k] = if (above_nine(first[k]) | above_nine(second[k])) == 0 {
          key
        } else {
          no_key
        }
      }

      for k in 0..lanes {
        (first[k], second[k]) = (u32.wrap(tails[at + k]), u32.wrap(tails[at + k] >> 32))
      }

      for k in 0..lanes {
        (mark, tail_size) = read_mark(first[k], second[k])
        marks[at + k] = mark
        size = u32(lines[at + k + 1]) -% u32(lines[at + k]) -% u32(digits) -% tail_size
        sizes[at + k] = u8(if size <= u32(8 * n) { size } else { 0 })
      }
    }

    for at in 0..batch_size {
      text = buffer[margin + Int(lines[at]) + digits..]
      for k in 0..n {
        batch.texts[at][k] =
          (text.load_le64(8 * k) ^ paper_table.newlines) & text_masks[Int(sizes[at])][k]
      }
    }

    bits = papers.find(edit batch)
    edit batch_words = words[number * batch_size..][..batch_size]
    edit batch_courses = courses[number * batch_size..][..batch_size]
    for at in 0..batch_size by lanes {
      var range = [u32(0); lanes], place = [u32(0); lanes], slot = [u32(0); lanes]
      for k in 0..lanes {
        (range[k], place[k]) = (u32.wrap(batch.facts[at + k]), u32.wrap(batch.facts[at + k] >> 32))
      }

      for k in 0..lanes {
        mark = marks[at + k]
        sat = if mark < paper_table.raw_limit(range[k]) {
          paper_table.first_slot(range[k]) +% mark
        } else {
          0
        }

        any_mark = if mark >= absence { mark -% absence } else { sat }
        slot[k] = if found[at + k] == no_key { 0 } else { any_mark }
        batch_courses[at + k] = paper_table.course_of(place[k])
      }

      for k in 0..lanes {
        batch_words[at + k] = u64(found[at + k])
          | (u64(paper_table.word_of(place[k])) << key_bits)
          | (u64(slot[k]) <<% Int(paper_table.shift_of(place[k])))
      }

      bits |= u64(masks.bitmask_x16(k => slot[k] == slots.missing)) << at
    }
  }
}

const no_key = u32.max_value()

// A mark that isn't a raw one is this plus its slot, which is `missing` if it can't be read.
const absence: u32 = 1 << 16

// The pieces of "excused" and "absent".
const exc = u32("exc".bytes.load_le64_padded())
const used = u32("used".bytes.load_le64_padded())
const ab = u32("ab".bytes.load_le64_padded())
const sent = u32("sent".bytes.load_le64_padded())

// Takes the 8 bytes before a newline. Returns the mark, and its size with the line ending. Finding
// the paper shows that there's a comma before it.
inline fn read_mark(earlier: u32, later: u32) -> (u32, u32) {
  has_return = (later >> 24) == '\r'
  last = if has_return { (later <<% 8) | (earlier >> 24) } else { later }
  before = if has_return { earlier <<% 8 } else { earlier }

  digits = last ^ 0x3030_3030
  others = above_nine(digits)
  var size: u32 = 1, kept: u32 = 0xff00_0000
  for more in 1..4 {
    is_longer = others < u32(1) << (24 - 8 * more)
    size = if is_longer { u32(more + 1) } else { size }
    kept = if is_longer { u32.max_value() <<% (24 - 8 * more) } else { kept }
  }

  var mark = if others < 1 << 24 { value_of(digits & kept) } else { absence + slots.missing }
  is_excused = (last == used) & ((before >> 8) == exc)
  is_absent = (last == sent) & ((before >> 16) == ab)
  mark = if is_excused {
    absence + slots.excused
  } else if is_absent {
    absence + slots.absent
  } else {
    mark
  }

  size = if is_excused { 7 } else if is_absent { 6 } else { size }
  (mark, size +% if has_return { 2 } else { 1 })
}

// These take four digits, one in each byte, with the first in the lowest.
inline fn above_nine(digits: u32) -> u32 { ((digits +% 0x7676_7676) | digits) & 0x8080_8080 }

inline fn value_of(digits: u32) -> u32 {
  pairs = ((digits *% 0x0a01) >> 8) & 0x00ff_00ff
  (pairs *% 0x0064_0001) >> 16
}
