// Prints a group's rows of a report. A row with a name that may need quotes goes to plain_reports.
import ./keys { Key, Names, first_name, first_short }
import ./packing { key_of }
import ./plain { Outcome }
import ./plain_reports { Counts, Report }
import ./printer { Printer, digit_halves }
import ./scheme { Course }
import ./units { show }
import ./vector_grade { Grades }
import ./vector_scale { lanes }

// A short text, which is copied whole and then partly overwritten.
const snippet_size = 32
type Snippet { bytes: [u8; snippet_size], size: u8 }

fn Snippet.of(text: Str) -> Snippet? {
  if text.size > snippet_size { return none }
  var bytes = [u8(0); snippet_size]
  bytes[..text.size].copy_from(text)
  Snippet { bytes, size: u8(text.size) }
}

// What comes before and after the mark in a graded result. Each band has two tails, and the second
// is for an estimate.
type Template { head: Snippet, tails: List<Snippet>, longest_row: Size }

fn Template.of(course: Course) -> Template? {
  var tails = List<Snippet>()
  for band in course.bands {
    tails.push(try Snippet.of(",{band},graded,\n"))
    tails.push(try Snippet.of(",{band},estimated,\n"))
  }

  head = try Snippet.of(",{course.name},")
  longest_tail = tails.map(tail => Int(tail.size)).max() else 0
  Template {
    head,
    tails,
    longest_row: 8 + Int(head.size) + show(course.policy.top).size + longest_tail,
  }
}

// How a course's rows are printed. It's plain if none of its names needs quotes.
pub type Style { course: read Course, is_plain: Bool, template: Template? }

pub fn Style.of(course: read Course) -> Style {
  cells: List<Text> = ["0", course.name] + course.bands
  var writer = plain_reports.new_writer()
  for cell in cells { writer.write_cell(cell) }

  is_plain = writer.take_text() == cells.join(",") + "\n"
  Style { course, is_plain, template: if is_plain { Template.of(course) } else { none } }
}

// Some of a report's rows.
pub type Section { printer: Printer = Printer {}, pub readonly counts: Counts = Counts {} }

pub fn Section.new() -> Section { Section {} }

pub fn Section.clear(edit self) { (@printer.size, @counts) = (0, Counts {}) }

pub fn Section.bytes(self) -> [u8] { @printer.bytes() }

// Some students, with the words that have their keys. `revised` only matters for changes.
pub data Group { words: [u64], names: read Names, grades: read Grades, revised: read Grades }

// `mark_texts` has each mark's text, up to the course's top mark.
pub fn Section.add(edit self, report: Report, style: Style, mark_texts: [u64], group: Group) {
  match report {
    :results => @add_results(style, mark_texts, group)
    :review => for at in group.grades.listed_for_review(group.words.size) {
      @add_row(report, style, group, at)
    }
    :changes(_) => for at in group.grades.changed_in(group.revised, group.words.size) {
      @add_row(report, style, group, at)
    }
  }
}

fn Section.add_results(edit self, style: Style, mark_texts: [u64], group: Group) {
  ids = print_ids(group.words)
  var at: Size = 0
  while at < ids.size {
    if style.template is some(template) {
      @printer.make_room((ids.size - at) * template.longest_row + row_room)
      end = print_usual(edit @printer, template, mark_texts, ids, group.grades, at)
      @counts.rows += end - at
      at = end
    }

    if at < ids.size {
      @add_row(:results, style, group, at)
      at += 1
    }
  }
}

// Returns the text of each id that's eight digits and in a whole block, and 0 for any other.
simd fn print_ids(words: [u64]) -> List<u64> {
  var ids = List.filled(words.size, u64(0)), at: Size = 0
  while at + lanes <= words.size {
    var found = [u32(0); lanes], first = [u32(0); lanes], second = [u32(0); lanes]
    for k in 0..lanes { found[k] = u32(key_of(words[at + k])) }
    for k in 0..lanes {
      (high, low) = digit_halves(found[k])
      (first[k], second[k]) = if found[k] < first_short { (high, low) } else { (0, 0) }
    }

    for k in 0..lanes { ids[at + k] = u64(first[k]) | (u64(second[k]) << 32) }
    at += lanes
  }

  ids
}

// This allows for any sizes that a byte can hold, so that printing a row needs just one guard.
const row_room = 8 + 2 * 255 + snippet_size

// Prints graded results of students with eight-digit ids, and returns the first student who has
// none.
simd fn print_usual(
  edit printer: Printer,
  template: Template,
  mark_texts: [u64],
  ids: [u64],
  grades: Grades,
  first: Size,
) -> Size {
  marks = grades.marks[..ids.size]
  bands = grades.bands[..ids.size]
  flags = grades.flags[..ids.size]
  head = template.head
  mark_at = 8 + Int(head.size)
  edit buffer = printer.buffer[..]
  var at = first, size = printer.size
  while at < ids.size and ids[at] != 0 and bands[at] != vector_grade.no_band {
    edit row = buffer[size..][..row_room]
    mark = mark_texts[Int(marks[at])]
    tail_at = mark_at + Int(mark >> 56)
    tail = template.tails[2 * Int(bands[at]) + Int(vector_grade.is_estimated(flags[at]))]
    row.store_le64(0, ids[at])
    for k in 0..snippet_size { row[8 + k] = head.bytes[k] }
    row.store_le64(mark_at, mark)
    for k in 0..snippet_size { row[tail_at + k] = tail.bytes[k] }
    size += tail_at + Int(tail.size)
    at += 1
  }

  printer.size = size
  at
}

const letters_and_digits = ascii_set_where(byte => byte.is_letter() or byte.is_digit())

fn is_plain(key: Key, names: Names) -> Bool {
  if key < first_name { return true }
  name = names.name(key)
  name.skip(0, letters_and_digits) == name.size
}

// The student has to be one that the report lists.
fn Section.add_row(edit self, report: Report, style: Style, group: Group, at: Size) {
  (key, course) = (key_of(group.words[at]), style.course)
  (outcome, revised) = (group.grades.outcome(at), group.revised.outcome(at))
  if not style.is_plain or not is_plain(key, group.names) {
    var writer = plain_reports.new_writer()
    @counts.add(report.write_row(edit writer, group.names.id(key), course, outcome, revised))
    @printer.add(writer.take_text())
    return
  }

  edit out = @printer
  out.add_id(key, group.names)
  out.add_cell(course.name)
  add_mark_and_band(edit out, course, outcome)
  var is_adverse = outcome is :review(_)
  match (report, outcome) {
    (:changes(_), _) => {
      change = plain_reports.band_change(outcome, revised) else panic("the band has changed")
      add_mark_and_band(edit out, course, revised)
      out.add_cell(change.name)
      is_adverse = change is :down
    }
    (:results, :graded(grade)) =>
      out.add(if grade.is_estimated { ",estimated," } else { ",graded," })
    (:review, :graded(grade)) => {
      out.add(if grade.is_estimated { ",estimated,borderline" } else { ",graded,borderline" })
      out.add_cell(course.bands[grade.band + 1])
      out.add_mark_cell(course.policy.cutoffs[grade.band + 1] - grade.mark)
    }
    (:results | :review, :review(reason)) => {
      out.add(",review")
      out.add_cell(reason.text)
      if report is :review { out.add(",,") }
    }
  }

  out.end_row()
  @counts.add(Counts { rows: 1, adverse: Int(is_adverse) })
}

inline fn add_mark_and_band(edit out: Printer, course: Course, outcome: Outcome) {
  match outcome {
    :graded(grade) => {
      out.add_mark_cell(grade.mark)
      out.add_cell(course.bands[grade.band])
    }
    :review(_) => out.add(",,")
  }
}
