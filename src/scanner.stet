// Turns a block of marks.csv into words. The usual_rows module reads nearly every line, and the
// mark_rows module reads the rest.
import ./keys { Names, max_digits }
import ./mark_rows { Format, GaveUp, without_line_ending }
import ./packing
import ./paper_table { PaperTable, batch_size }
import ./usual_rows { Digits, buffer_size, margin }

// `words` and `courses` have a place for each line. Their first `count` are then the block's rows.
pub type Scanner {
  buffer: List<u8>,
  starts: List<u16>,
  unusual: List<u64> = [],
  words: List<u64> = [],
  courses: List<u32> = [],
  count: Size = 0,
}

// The course of a line that's blank.
const no_row = u32.max_value()

pub fn Scanner.new() -> Scanner {
  Scanner { buffer: List.filled(buffer_size, u8(0)), starts: List.filled(buffer_size, u16(0)) }
}

// Where to put the next block.
pub fn Scanner.block(self, size: Size) -> edit [u8] { @buffer[margin..margin + size] }

// The words of the rows that were last read, and the positions of their courses.
pub fn Scanner.rows(self) -> ([u64], [u32]) { (@words[..@count], @courses[..@count]) }

// Reads the whole rows that the block starts with, and returns their size.
pub fn Scanner.scan(
  edit self,
  size: Size,
  format: Format,
  papers: PaperTable,
  edit names: Names,
) -> Size {
  @buffer[margin + size..][..64].fill(0)
  lines = usual_rows.find_lines(@buffer, size, edit @starts)
  batches = lines.ceil_div(batch_size)
  @make_room(batches * batch_size)
  @unusual.clear()
  @unusual.grow_to(batches, u64.max_value())
  if format.layout == mark_rows.usual_layout { @read_usual(size, papers) }
  @read_unusual(size, lines, format, edit names)
}

// Reads a row that isn't in the block.
pub fn Scanner.scan_row(edit self, row: [u8], format: Format, edit names: Names) {
  @make_room(1)
  (@courses[0], @words[0]) = read_any(row, format, edit names)
  @count = Int(@courses[0] != no_row)
  @add_names(edit names)
}

fn Scanner.add_names(edit self, edit names: Names) {
  new_keys = names.add_queued() else fail GaveUp {}
  if not new_keys.is_empty() { packing.replace_keys(edit @words[..@count], new_keys) }
}

fn Scanner.make_room(edit self, lines: Size) {
  @words.grow_to(lines, 0)
  @courses.grow_to(lines, 0)
}

fn read_any(row: [u8], format: Format, edit names: Names) -> (u32, u64) {
  line = without_line_ending(row)
  if mark_rows.is_blank(line) { return (no_row, 0) }
  (course, word) = format.read_row(line, edit names)
  (u32(course), word)
}

fn Scanner.read_usual(edit self, size: Size, papers: PaperTable) {
  // Ids are expected to be as long as the first.
  digits = Digits.of(@block(size).find_or_end(',')) else max_digits
  match papers {
    :short(short) =>
      usual_rows.read(@buffer, @starts, digits, short, edit @words, edit @courses, edit @unusual)
    :long(long) =>
      usual_rows.read(@buffer, @starts, digits, long, edit @words, edit @courses, edit @unusual)
  }
}

fn Scanner.read_unusual(
  edit self,
  size: Size,
  lines: Size,
  format: Format,
  edit names: Names,
) -> Size {
  block = @buffer[margin..margin + size]
  var line = next_set(@unusual, 0), has_gaps = false
  while line < lines {
    row = block[Int(@starts[line])..Int(@starts[line + 1])]
    (@courses[line], @words[line]) = read_any(row, format, edit names)
    has_gaps = has_gaps or @courses[line] == no_row
    line = next_set(@unusual, line + 1)
  }

  @count = lines
  if has_gaps { @close_gaps() }
  @add_names(edit names)
  @starts[lines]
}

// Returns the position of the first bit from `from` up that's set, or one that's past the end.
fn next_set(bits: [u64], from: Size) -> Size {
  var at = from
  while at / 64 < bits.size {
    rest = bits[at / 64] >> (at % 64)
    if rest != 0 { return at + rest.trailing_zeros() }
    at += 64 - at % 64
  }

  at
}

fn Scanner.close_gaps(edit self) {
  var kept: Size = 0
  for line in 0..@count {
    (@courses[kept], @words[kept]) = (@courses[line], @words[line])
    kept += Int(@courses[line] != no_row)
  }

  @count = kept
}
