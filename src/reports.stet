// The CSV reports. Groups of students are graded on all cores, and written as they're finished.
import io
import parallel
import ./keys { Names }
import ./packing { key_of }
import ./plain_reports { Counts, Report }
import ./roll { Page, Register }
import ./scheme { Course }
import ./vector_grade { Grader, Grades }

// A course that's in the report.
type Subject { number: Size, grader: Grader, revised: Grader? }

// The rows for one group.
type Section { rows: List<u8> = [], counts: Counts = Counts {} }

// How many groups are graded before they're written.
const batch_size = 16

pub fn write(
  report: Report,
  courses: [Course],
  register: Register,
  add: fn([u8]) fails io.Error,
) -> Counts {
  subjects = find_subjects(report, courses, register)
  var groups = List<(Size, Size)>()
  for at, subject in subjects {
    for group in 0..register.rolls[subject.number].group_count() { groups.push((at, group)) }
  }

  add(report.header())
  var counts = Counts {}, sections = List.filled(batch_size, Section {})
  for batch in groups.chunks(batch_size) {
    sections.truncate(batch.size)
    sections.parallel_each((at, edit section) => {
      subject = subjects[batch[at].0]
      group = register.rolls[subject.number].group(batch[at].1)
      section.fill(report, courses[subject.number], subject, group, register.names)
    })

    for section in sections {
      add(section.rows)
      counts.add(section.counts)
    }
  }

  counts
}

fn find_subjects(report: Report, courses: [Course], register: Register) -> List<Subject> {
  var numbers = List<Size>()
  for number, course in courses {
    is_unchanged = report is :changes(revised) and revised[number] == course
    if not is_unchanged and not register.rolls[number].pages.is_empty() { numbers.push(number) }
  }

  parallel.map(numbers, number => {
    roll = register.rolls[number]
    revised: Grader? = if report is :changes(all) { Grader.new(all[number], roll) } else { none }
    Subject { number, grader: Grader.new(courses[number], roll), revised }
  })
}

fn Section.fill(
  edit self,
  report: Report,
  course: Course,
  subject: Subject,
  group: [Page],
  names: Names,
) {
  before = subject.grader.grade(group)
  revised = subject.revised.map(grader => grader.grade(group))
  after: read Grades = revised else before
  var writer = plain_reports.new_writer()
  @counts = Counts {}
  for at, word in group[0] {
    id = names.id(key_of(word))
    @counts.add(report.write_row(edit writer, id, course, before.outcome(at), after.outcome(at)))
  }

  @rows = writer.take_text().into_bytes()
}
