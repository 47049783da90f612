// Prints a group's rows of a report. A row with a panel's decision, or a name that may need quotes,
// goes to csv_rows.
part proofs/report_rows

import ./csv_rows
import ./graded_group { Group }
import ./keys { Key, Names, first_name, first_short, number_id }
import ./packing { key_of }
import ./panel { Standing }
import ./plain { Outcome, Policy }
import ./precision { Precision }
import ./printer { Printer, bytes_of, digit_halves, spells }
import ./report { Counts, Report, band_change }
import ./row_rules { after, band_name, has_no_gap, joins_rows, mark_and_band, row_of, rows_of }
import ./scheme { Course }
import ./units { max_mark, show }
import ./vector_grade { lists_just }
import ./vector_scale { lanes }

// A short text, which is copied whole and then partly overwritten.
const snippet_size = 32
type Snippet { bytes: [u8; snippet_size], size: u8 }

fn Snippet.of(text: Str) -> Snippet? {
  claim if result is some(snippet) { snippet.has(text.bytes) }

  if text.size > snippet_size { return none }
  var bytes = [u8(0); snippet_size]
  bytes[..text.size].copy_from(text)
  Snippet { bytes, size: u8(text.size) }
}

// What comes before and after the mark in a graded result. Each band has two tails, and the second
// is for an estimate.
type Template { head: Snippet, tails: List<Snippet>, longest_row: Size }

fn Template.of(course: Course) -> Template? {
  claim if result is some(template) { template.is_for(course) }

  var tails = List<Snippet>()
  for band in course.bands {
    tails.push(try Snippet.of(",{band},graded,\n"))
    tails.push(try Snippet.of(",{band},estimated,\n"))
  }

  head = try Snippet.of(",{course.name},")
  longest_tail = tails.map(tail => Int(tail.size)).max() else 0
  Template {
    head,
    tails,
    longest_row: 8 + Int(head.size) + show(course.policy.top).size + longest_tail,
  }
}

// How a course's rows are printed. `needs_no_quotes` is about its name and its bands' names.
pub type Style { pub readonly course: read Course, needs_no_quotes: Bool, template: Template? }
  claim if @template is some(template) { template.is_for(@course) }

pub fn Style.of(course: read Course) -> Style {
  claim result.course == course

  cells: List<Text> = ["0", course.name] + course.bands
  var writer = csv_rows.new_writer()
  for cell in cells { writer.write_cell(cell) }

  needs_no_quotes = writer.take_text() == cells.join(",") + "\n"
  Style {
    course,
    needs_no_quotes,
    template: if needs_no_quotes { Template.of(course) } else { none },
  }
}

// Some of a report's rows.
pub type Section { printer: Printer = Printer {}, pub readonly counts: Counts = Counts {} }
  claim @printer.is_sound()

pub fn Section.new() -> Section { Section {} }

pub fn Section.clear(edit self) { (@printer.size, @counts) = (0, Counts {}) }

pub fn Section.bytes(self) -> [u8] {
  claim result == @printer.text()

  @printer.bytes()
}

// The student has no decision, and no name in their row could need quotes.
spec fn has_simple_row(group: Group, style: Style, at: Int) -> Bool {
  style.needs_no_quotes
    and not group.has_decision(at)
    and (key_of(group.words.get(at) else 0) < first_name
      or every byte in group.id(at) { letters_and_digits.has(byte) })
}

spec fn is_simple(group: Group, style: Style) -> Bool {
  every at in 0..group.words.size { has_simple_row(group, style, at) }
}

pub spec fn are_mark_texts(texts: [u64], precision: Precision) -> Bool {
  every mark, text in texts { mark <= max_mark and spells(text, precision.written(mark)) }
}

// `mark_texts` has each mark's text, up to the course's top mark.
pub fn Section.add(edit self, report: Report, style: Style, mark_texts: [u64], group: Group) {
  proved require group.is_readable(), are_mark_texts(mark_texts, report.precision())
  claim if is_simple(group, style) {
    @printer.has_added(old @printer, rows_of(group, report, style.course, 0, group.words.size))
  }

  claim if report is not :results(_) { Section.add_rows.calls.size == 1 }

  for found in group.revised_rulings {
    if found is some(ruling) { @counts.add_ruling(ruling) }
  }

  match report {
    :results(precision) => @add_results(precision, style, mark_texts, group)
    :review | :changes(_) => @add_rows(report, style, group, group.listed(report))
  }
}

fn Section.add_rows(edit self, report: Report, style: Style, group: Group, students: [Size]) {
  // These are everyone whom the report lists, whether or not their names need quotes.
  proved require lists_just(students, group.words.size, at => group.is_listed(report, at))
  claim if is_simple(group, style) {
    @printer.has_added(old @printer, rows_of(group, report, style.course, 0, group.words.size))
  }

  for done, at in students {
    invariant if is_simple(group, style) {
      @printer.has_added(
        old @printer,
        rows_of(group, report, style.course, 0, after(students, done)),
      )
    }

    proof has_no_gap(report, style.course, group, students, done)
    @add_row(report, style, group, at)
  }
}

fn Section.add_results(
  edit self,
  precision: Precision,
  style: Style,
  mark_texts: [u64],
  group: Group,
) {
  proved require group.is_readable(), are_mark_texts(mark_texts, precision)
  claim if is_simple(group, style) {
    @printer.has_added(
      old @printer,
      rows_of(group, :results(precision), style.course, 0, group.words.size),
    )
  }

  ids = print_ids(group.words)
  rounded: List<i32>? = if precision is :whole {
    whole_marks(group, style.course.policy)
  } else {
    none
  }

  marks = rounded else group.grades.marks
  var at: Size = 0, next_decided = group.next_decided(0)
  while at < ids.size {
    invariant if is_simple(group, style) {
      @printer.has_added(old @printer, rows_of(group, :results(precision), style.course, 0, at))
    }

    invariant next_decided <= ids.size and group.has_no_decisions(at, next_decided)

    if style.template is some(template) {
      if next_decided < at { next_decided = group.next_decided(at) }
      @printer.make_room((ids.size - at) * template.longest_row + row_room)
      end = print_usual(
        edit @printer,
        precision,
        style.course,
        template,
        mark_texts,
        ids,
        marks,
        group,
        at,
        next_decided,
      )
      proof joins_rows(:results(precision), style.course, group, 0, at, end)
      @counts.graded += end - at
      at = end
    }

    if at < ids.size {
      @add_row(:results(precision), style, group, at)
      at += 1
    }
  }
}

// Each student's whole mark, without any decision. It's 0 for one who has no mark.
fn whole_marks(group: Group, policy: Policy) -> List<i32> {
  claim are_printed_marks(group, :whole, policy, result)

  List.filled_by(group.words.size, at => match group.grades.outcome(at) {
    :graded(grade) => i32(Precision.whole.round(policy, grade.mark, grade.band))
    :review(_) => 0
  })
}

// Returns the text of each id that's eight digits and in a whole block, and 0 for any other.
simd fn print_ids(words: [u64]) -> List<u64> {
  claim are_ids(result, words)

  var ids = List.filled(words.size, u64(0)), at: Size = 0
  while at + lanes <= words.size {
    var found = [u32(0); lanes], first = [u32(0); lanes], second = [u32(0); lanes]
    for k in 0..lanes { found[k] = u32(key_of(words[at + k])) }
    for k in 0..lanes {
      (high, low) = digit_halves(found[k])
      (first[k], second[k]) = if found[k] < first_short { (high, low) } else { (0, 0) }
    }

    for k in 0..lanes { ids[at + k] = u64(first[k]) | (u64(second[k]) << 32) }

    at += lanes
  }

  ids
}

// This allows for any sizes that a byte can hold, so that printing a row needs just one guard.
const row_room = 8 + 2 * 255 + snippet_size

// Prints the results from `first` up to `end`, none of which may have a decision. It stops early at
// a student who has no mark, or no text in `ids`. Returns the first student whom it didn't print.
simd fn print_usual(
  edit printer: Printer,
  precision: Precision,
  course: Course,
  template: Template,
  mark_texts: [u64],
  ids: [u64],
  printed_marks: [i32],
  group: Group,
  first: Size,
  end: Size,
) -> Size {
  proved require template.is_for(course),
    are_mark_texts(mark_texts, precision),
    are_ids(ids, group.words)
  proved require group.is_readable(),
    are_printed_marks(group, precision, course.policy, printed_marks)
  proved require first <= end <= ids.size, group.has_no_decisions(first, end)
  claim first <= result <= end
  claim printer.has_added(old printer, rows_of(group, :results(precision), course, first, result))

  marks = printed_marks[..end]
  bands = group.grades.bands[..end]
  flags = group.grades.flags[..end]
  head = template.head
  spec start = printer
  edit buffer = printer.buffer[..]
  var at = first, size = printer.size
  while at < end and ids[at] != 0 and bands[at] != vector_grade.no_band {
    // Each row scribbles past its own end, but never on the rows before it.
    invariant not start.is_sound()
      or (size <= buffer.size
        and buffer[..size] == start.text() + rows_of(group, :results(precision), course, first, at))

    mark = mark_texts[Int(marks[at])]
    tail = template.tails[2 * Int(bands[at]) + Int(vector_grade.is_estimated(flags[at]))]
    proof is_usual_row(precision, course, template, group, at, ids[at], mark, tail)
    size += print_row(edit buffer, size, ids[at], head, mark, tail)
    at += 1
  }

  printer.size = size
  at
}

// Returns the row's size. It may scribble on the bytes after that.
inline fn print_row(
  edit buffer: [u8],
  at: Size,
  id: u64,
  head: Snippet,
  mark: u64,
  tail: Snippet,
) -> Size {
  proved require head.size <= snippet_size, tail.size <= snippet_size, mark >> 56 <= 7
  claim buffer.size == old buffer.size and at + result <= buffer.size
  claim buffer[..at + result] == (old buffer)[..at] + usual_row(id, head, mark, tail)

  edit row = buffer[at..][..row_room]
  mark_at = 8 + Int(head.size)
  tail_at = mark_at + Int(mark >> 56)
  row.store_le64(0, id)
  for k in 0..snippet_size { row[8 + k] = head.bytes[k] }
  row.store_le64(mark_at, mark)
  for k in 0..snippet_size { row[tail_at + k] = tail.bytes[k] }
  tail_at + Int(tail.size)
}

const letters_and_digits = ascii_set_where(byte => byte.is_letter() or byte.is_digit())

fn is_alphanumeric(key: Key, names: Names) -> Bool {
  claim result
    == (key < first_name or every byte in names.id_of(key) { letters_and_digits.has(byte) })

  if key < first_name { return true }
  name = names.name(key)
  name.skip(0, letters_and_digits) == name.size
}

// The student has to be one that the report lists.
fn Section.add_row(edit self, report: Report, style: Style, group: Group, at: Size) {
  claim if has_simple_row(group, style, at) {
    @printer.has_added(old @printer, row_of(group, report, style.course, at))
  }

  // Any other row is written from that student's own id, outcomes and rulings.
  claim if not has_simple_row(group, style, at) { csv_rows.write_row.calls.size == 1 }
  claim before csv_rows.write_row(_, kind, student, own_course, first, second) {
    kind == report
      and student.bytes == group.id(at)
      and own_course == style.course
      and (first, second) == (group.before(at), group.after(at))
  }

  (key, course) = (key_of(group.words[at]), style.course)
  if not style.needs_no_quotes or not is_alphanumeric(key, group.names) or group.has_decision(at) {
    (before, after) = (group.standing(at), group.revised_standing(at))
    var writer = csv_rows.new_writer()
    @counts.add(csv_rows.write_row(edit writer, report, group.names.id(key), course, before, after))
    @printer.add(writer.take_text())
    return
  }

  (outcome, revised) = (group.grades.outcome(at), group.revised.outcome(at))
  edit out = @printer
  out.add_id(key, group.names)
  out.add_cell(course.name)
  add_mark_and_band(edit out, report.precision(), course, outcome)
  match (report, outcome) {
    (:changes(_), _) => {
      change = band_change(Standing { outcome }, Standing { outcome: revised })
        else panic("the band has changed")
      add_mark_and_band(edit out, :two_places, course, revised)
      out.add_cell(change.name)
      @counts.changed += 1
      if change is :down { @counts.down += 1 }
    }
    (:results(_), :graded(grade)) => {
      out.add(if grade.is_estimated { ",estimated," } else { ",graded," })
      @counts.graded += 1
    }
    (:review, :graded(grade)) => {
      out.add(if grade.is_estimated { ",estimated,borderline" } else { ",graded,borderline" })
      out.add_cell(course.bands[grade.band + 1])
      out.add_mark_cell(:two_places, course.policy.cutoffs[grade.band + 1] - grade.mark)
      @counts.borderline += 1
    }
    (:results(_) | :review, :review(reason)) => {
      out.add(",review")
      out.add_cell(reason.text)
      if report is :review { out.add(",,") }
      @counts.unmarked += 1
    }
  }

  out.end_row()
}

inline fn add_mark_and_band(
  edit out: Printer,
  precision: Precision,
  course: Course,
  outcome: Outcome,
) {
  claim out.has_added(old out, mark_and_band(precision, course, outcome))

  match outcome {
    :graded(grade) => {
      out.add_mark_cell(precision, precision.round(course.policy, grade.mark, grade.band))
      out.add_cell(course.bands[grade.band])
    }
    :review(_) => out.add(",,")
  }
}
