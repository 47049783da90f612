// Prints a group's rows of a report, each in the quickest way that suits it. A row is simple if it
// has no decision and needs no quotes. template_rows prints most of those in `results`, simple_rows
// prints the rest of them, and csv_rows writes any other row.
import ./csv_rows
import ./graded_group { Group }
import ./keys { Key, Names, first_name }
import ./packing { key_of }
import ./precision { Precision }
import ./printer { Printer }
import ./report { Counts, Report }
import ./row_rules { after, has_no_gap, joins_rows, row_of, rows_of }
import ./scheme { Course }
import ./simple_rows
import ./template_rows { Template, are_mark_texts, print_ids, print_usual, whole_marks }
import ./vector_grade { lists_just }

// How a course's rows are printed. `needs_no_quotes` is about its name and its bands' names.
pub type Style { pub readonly course: read Course, needs_no_quotes: Bool, template: Template? }
  claim if @template is some(template) { template.is_for(@course) }

pub fn Style.of(course: read Course) -> Style {
  claim result.course == course

  cells: List<Text> = ["0", course.name] + course.bands
  var writer = csv_rows.new_writer()
  for cell in cells { writer.write_cell(cell) }

  needs_no_quotes = writer.take_text() == cells.join(",") + "\n"
  Style {
    course,
    needs_no_quotes,
    template: if needs_no_quotes { Template.of(course) } else { none },
  }
}

// Some of a report's rows.
pub type Section { printer: Printer = Printer {}, pub readonly counts: Counts = Counts {} }
  claim @printer.is_sound()

pub fn Section.new() -> Section { Section {} }

pub fn Section.clear(edit self) { (@printer.size, @counts) = (0, Counts {}) }

pub fn Section.bytes(self) -> [u8] {
  claim result == @printer.text()

  @printer.bytes()
}

// The student has no decision, and no name in their row could need quotes.
spec fn has_simple_row(group: Group, style: Style, at: Int) -> Bool {
  style.needs_no_quotes
    and not group.has_decision(at)
    and (key_of(group.words.get(at) else 0) < first_name
      or every byte in group.id(at) { letters_and_digits.has(byte) })
}

spec fn is_simple(group: Group, style: Style) -> Bool {
  every at in 0..group.words.size { has_simple_row(group, style, at) }
}

// `mark_texts` has each mark's text, up to the course's top mark.
pub fn Section.add(edit self, report: Report, style: Style, mark_texts: [u64], group: Group) {
  proved require group.is_readable(), are_mark_texts(mark_texts, report.precision())
  claim if is_simple(group, style) {
    @printer.has_added(old @printer, rows_of(group, report, style.course, 0, group.words.size))
  }

  claim if report is not :results(_) { Section.add_rows.calls.size == 1 }

  for found in group.revised_rulings {
    if found is some(ruling) { @counts.add_ruling(ruling) }
  }

  match report {
    :results(precision) => @add_results(precision, style, mark_texts, group)
    :review | :changes(_) => @add_rows(report, style, group, group.listed(report))
  }
}

fn Section.add_rows(edit self, report: Report, style: Style, group: Group, students: [Size]) {
  // These are everyone whom the report lists, whether or not their names need quotes.
  proved require lists_just(students, group.words.size, at => group.is_listed(report, at))
  claim if is_simple(group, style) {
    @printer.has_added(old @printer, rows_of(group, report, style.course, 0, group.words.size))
  }

  for done, at in students {
    invariant if is_simple(group, style) {
      @printer.has_added(
        old @printer,
        rows_of(group, report, style.course, 0, after(students, done)),
      )
    }

    proof has_no_gap(report, style.course, group, students, done)
    @add_row(report, style, group, at)
  }
}

fn Section.add_results(
  edit self,
  precision: Precision,
  style: Style,
  mark_texts: [u64],
  group: Group,
) {
  proved require group.is_readable(), are_mark_texts(mark_texts, precision)
  claim if is_simple(group, style) {
    @printer.has_added(
      old @printer,
      rows_of(group, :results(precision), style.course, 0, group.words.size),
    )
  }

  ids = print_ids(group.words)
  rounded: List<i32>? = if precision is :whole {
    whole_marks(group, style.course.policy)
  } else {
    none
  }

  marks = rounded else group.grades.marks
  var at: Size = 0, next_decided = group.next_decided(0)
  while at < ids.size {
    invariant if is_simple(group, style) {
      @printer.has_added(old @printer, rows_of(group, :results(precision), style.course, 0, at))
    }

    if style.template is some(template) {
      if next_decided < at { next_decided = group.next_decided(at) }
      @printer.make_room(template.room_for(ids.size - at))
      end = print_usual(
        edit @printer,
        precision,
        style.course,
        template,
        mark_texts,
        ids,
        marks,
        group,
        at,
        next_decided,
      )
      proof joins_rows(:results(precision), style.course, group, 0, at, end)
      @counts.graded += end - at
      at = end
    }

    if at < ids.size {
      @add_row(:results(precision), style, group, at)
      at += 1
    }
  }
}

const letters_and_digits = ascii_set_where(byte => byte.is_letter() or byte.is_digit())

fn is_alphanumeric(key: Key, names: Names) -> Bool {
  claim result
    == (key < first_name or every byte in names.id_of(key) { letters_and_digits.has(byte) })

  if key < first_name { return true }
  name = names.name(key)
  name.skip(0, letters_and_digits) == name.size
}

// The student has to be one that the report lists.
fn Section.add_row(edit self, report: Report, style: Style, group: Group, at: Size) {
  claim if has_simple_row(group, style, at) {
    @printer.has_added(old @printer, row_of(group, report, style.course, at))
  }

  // Any other row is written from that student's own id, outcomes and rulings.
  claim if not has_simple_row(group, style, at) { csv_rows.write_row.calls.size == 1 }
  claim before csv_rows.write_row(_, kind, student, own_course, first, second) {
    kind == report
      and student.bytes == group.id(at)
      and own_course == style.course
      and (first, second) == (group.before(at), group.after(at))
  }

  (key, course) = (key_of(group.words[at]), style.course)
  if style.needs_no_quotes and is_alphanumeric(key, group.names) and not group.has_decision(at) {
    simple_rows.print(edit @printer, edit @counts, report, course, group, at)
    return
  }

  (before, after) = (group.standing(at), group.revised_standing(at))
  var writer = csv_rows.new_writer()
  @counts.add(csv_rows.write_row(edit writer, report, group.names.id(key), course, before, after))
  @printer.add(writer.take_text())
}
