// Prints the usual row of `results`, which has an eight-digit id, a mark and no decision, by
// copying texts that were made beforehand.
part proofs/template_rows

import ./graded_group { Group }
import ./keys { Key, first_short, number_id }
import ./packing { key_of }
import ./plain { Policy }
import ./precision { Precision }
import ./printer { Printer, bytes_of, digit_halves, spells }
import ./row_rules { band_name, row_of, rows_of }
import ./scheme { Course }
import ./units { max_mark, show }
import ./vector_grade
import ./vector_scale { lanes }

// A short text, which is copied whole and then partly overwritten.
const snippet_size = 32
type Snippet { bytes: [u8; snippet_size], size: u8 }

fn Snippet.of(text: Str) -> Snippet? {
  claim if result is some(snippet) { snippet.has(text.bytes) }

  if text.size > snippet_size { return none }
  var bytes = [u8(0); snippet_size]
  bytes[..text.size].copy_from(text)
  Snippet { bytes, size: u8(text.size) }
}

// What comes before and after the mark in a graded result. Each band has two tails, and the second
// is for an estimate.
pub type Template { head: Snippet, tails: List<Snippet>, longest_row: Size }

pub fn Template.of(course: Course) -> Template? {
  claim if result is some(template) { template.is_for(course) }

  var tails = List<Snippet>()
  for band in course.bands {
    tails.push(try Snippet.of(",{band},graded,\n"))
    tails.push(try Snippet.of(",{band},estimated,\n"))
  }

  head = try Snippet.of(",{course.name},")
  longest_tail = tails.map(tail => Int(tail.size)).max() else 0
  Template {
    head,
    tails,
    longest_row: 8 + Int(head.size) + show(course.policy.top).size + longest_tail,
  }
}

// This allows for any sizes that a byte can hold, so that printing a row needs just one guard.
const row_room = 8 + 2 * 255 + snippet_size

// The room that a printer needs for `print_usual` to print this many rows.
pub inline fn Template.room_for(self, rows: Size) -> Size { rows * @longest_row + row_room }

pub spec fn are_mark_texts(texts: [u64], precision: Precision) -> Bool {
  every mark, text in texts { mark <= max_mark and spells(text, precision.written(mark)) }
}

// Each student's whole mark, without any decision. It's 0 for one who has no mark.
pub fn whole_marks(group: Group, policy: Policy) -> List<i32> {
  claim are_printed_marks(group, :whole, policy, result)

  List.filled_by(group.words.size, at => match group.grades.outcome(at) {
    :graded(grade) => i32(Precision.whole.round(policy, grade.mark, grade.band))
    :review(_) => 0
  })
}

// Returns the text of each id that's eight digits and in a whole block, and 0 for any other.
pub simd fn print_ids(words: [u64]) -> List<u64> {
  claim are_ids(result, words)

  var ids = List.filled(words.size, u64(0)), at: Size = 0
  while at + lanes <= words.size {
    var found = [u32(0); lanes], first = [u32(0); lanes], second = [u32(0); lanes]
    for k in 0..lanes { found[k] = u32(key_of(words[at + k])) }
    for k in 0..lanes {
      (high, low) = digit_halves(found[k])
      (first[k], second[k]) = if found[k] < first_short { (high, low) } else { (0, 0) }
    }

    for k in 0..lanes { ids[at + k] = u64(first[k]) | (u64(second[k]) << 32) }

    at += lanes
  }

  ids
}

// Prints the results from `first` up to `end`, none of which may have a decision. It stops early at
// a student who has no mark, or no text in `ids`. Returns the first student whom it didn't print.
pub simd fn print_usual(
  edit printer: Printer,
  precision: Precision,
  course: Course,
  template: Template,
  mark_texts: [u64],
  ids: [u64],
  printed_marks: [i32],
  group: Group,
  first: Size,
  end: Size,
) -> Size {
  proved require template.is_for(course),
    are_mark_texts(mark_texts, precision),
    are_ids(ids, group.words)
  proved require group.is_readable(),
    are_printed_marks(group, precision, course.policy, printed_marks)
  proved require first <= end <= ids.size, group.has_no_decisions(first, end)
  claim first <= result <= end
  claim printer.has_added(old printer, rows_of(group, :results(precision), course, first, result))

  marks = printed_marks[..end]
  bands = group.grades.bands[..end]
  flags = group.grades.flags[..end]
  head = template.head
  spec start = printer
  edit buffer = printer.buffer[..]
  var at = first, size = printer.size
  while at < end and ids[at] != 0 and bands[at] != vector_grade.no_band {
    // Each row scribbles past its own end, but never on the rows before it.
    invariant not start.is_sound()
      or (size <= buffer.size
        and buffer[..size] == start.text() + rows_of(group, :results(precision), course, first, at))

    mark = mark_texts[Int(marks[at])]
    tail = template.tails[2 * Int(bands[at]) + Int(vector_grade.is_estimated(flags[at]))]
    proof is_usual_row(precision, course, template, group, at, ids[at], mark, tail)
    size += print_row(edit buffer, size, ids[at], head, mark, tail)
    at += 1
  }

  printer.size = size
  at
}

// Returns the row's size. It may scribble on the bytes after that.
inline fn print_row(
  edit buffer: [u8],
  at: Size,
  id: u64,
  head: Snippet,
  mark: u64,
  tail: Snippet,
) -> Size {
  proved require head.size <= snippet_size, tail.size <= snippet_size, mark >> 56 <= 7
  claim buffer.size == old buffer.size and at + result <= buffer.size
  claim buffer[..at + result] == (old buffer)[..at] + usual_row(id, head, mark, tail)

  edit row = buffer[at..][..row_room]
  mark_at = 8 + Int(head.size)
  tail_at = mark_at + Int(mark >> 56)
  row.store_le64(0, id)
  for k in 0..snippet_size { row[8 + k] = head.bytes[k] }
  row.store_le64(mark_at, mark)
  for k in 0..snippet_size { row[tail_at + k] = tail.bytes[k] }
  tail_at + Int(tail.size)
}
