// Chooses where to cut marks.csv into parts for the cores. Cuts at any lines give the same rolls,
// but there's less to merge afterwards if each part has whole courses, or whole students.
import io
import ./keys { Key, Names }
import ./mark_rows { Format, GaveUp, row_size, without_line_ending }
import ./packing

// Reads from `start` until `measure` finds a size, or else up to `end`.
pub fn read_until(
  start: Size,
  end: Size,
  measure: fn([u8]) -> Size?,
  read_at: fn(Size, edit [u8]) -> Int fails io.Error,
) -> List<u8> {
  var bytes = List<u8>()
  while start + bytes.size < end {
    bytes.grow_to(min(2 * bytes.size + 256, end - start), 0)
    if read_at(start, edit bytes) != bytes.size { fail GaveUp {} }
    if measure(bytes) is some(size) {
      bytes.truncate(size)
      break
    }
  }

  bytes
}

// A line of the file, and its course and student if it's a valid row.
type Line { end: Size, course: Size? = none, key: Key? = none }

type Prober { format: read Format, size: Size, reach: Size, names: Names }

// Returns the bounds of the parts from `start` up to `size`. They get smaller towards the end, down
// to about `least` bytes, so that the cores finish together.
pub fn choose(
  format: Format,
  start: Size,
  size: Size,
  cores: Size,
  least: Size,
  read_at: fn(Size, edit [u8]) -> Int fails io.Error,
) -> List<Size> {
  require cores > 0, least > 0

  // A course that's more than a core's share is better cut than left to one core.
  var prober = Prober { format, size, reach: size / cores, names: Names.new() }
  var bounds: List<Size> = [start], at = start
  while at < size {
    at += max(max(size - at, size / 16) / (2 * cores), least)
    if at >= size or cores == 1 { break }
    at = prober.last_in_run(at, (line, first) => line.course == first.course, read_at)
    at = prober.last_in_run(at, (line, first) => line.key == first.key, read_at)
    at = prober.line_after(at, read_at).end
    if at < size { bounds.push(at) }
  }

  bounds + [size]
}

// Returns the first valid row that starts after `at`, since a line may be blank. If there isn't one
// nearby, it makes do with the end of any line.
fn Prober.line_after(
  edit self,
  at: Size,
  read_at: fn(Size, edit [u8]) -> Int fails io.Error,
) -> Line {
  for window in [256, 8192] {
    bytes = read_until(at, min(at + window, @size), _ => none, read_at)
    var start: Size = 0
    while row_size(bytes[start..]) is some(size) {
      start += size
      row = bytes[start..][..row_size(bytes[start..]) else continue]
      (course, word) = @format.read_row(without_line_ending(row), edit @names) catch _ { continue }
      var words = [word]
      packing.replace_keys(edit words, @names.add_queued() else fail GaveUp {})
      return Line { end: at + start + row.size, course, key: packing.key_of(words[0]) }
    }
  }

  Line { end: at + read_until(at, @size, row_size, read_at).size }
}

// Searches for the end of the run of lines that are like the one after `start`, and returns a place
// that its last line is after. It returns `start` if the end is out of reach.
fn Prober.last_in_run(
  edit self,
  start: Size,
  is_like: fn(Line, Line) -> Bool,
  read_at: fn(Size, edit [u8]) -> Int fails io.Error,
) -> Size {
  first = @line_after(start, read_at)
  if first.key is none { return start }

  var low = start, high = start + min(32, @reach)
  while is_like(@line_after(high, read_at), first) {
    if high - start == @reach { return start }
    (low, high) = (high, start + min(4 * (high - start), @reach))
  }

  while high - low > 1 {
    middle = (low + high) / 2
    if is_like(@line_after(middle, read_at), first) { low = middle } else { high = middle }
  }

  low
}
