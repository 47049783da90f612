// The CSV reports. Groups of students are graded on all cores, and written as they're finished.
import io
import parallel
import ./plain_reports { Counts, Report }
import ./printer
import ./report_rows { Group, Section, Style }
import ./roll { Register }
import ./scheme { Course }
import ./vector_grade { Grader }

// A course that's in the report.
type Subject { number: Size, style: Style, grader: Grader, revised: Grader? }

// How many groups are graded before they're written.
const batch_size = 16

pub fn write(
  report: Report,
  courses: [Course],
  register: Register,
  add: fn([u8]) fails io.Error,
) -> Counts {
  subjects = find_subjects(report, courses, register)
  var groups = List<(Size, Size)>()
  for at, subject in subjects {
    for group in 0..register.rolls[subject.number].group_count() { groups.push((at, group)) }
  }

  top = courses.map(course => course.policy.top).max() else 0
  mark_texts = List.filled_by(top + 1, mark => printer.mark_text(mark))
  add(report.header())
  var counts = Counts {}, sections = List.filled(batch_size, Section.new())
  for batch in groups.chunks(batch_size) {
    sections.truncate(batch.size)
    sections.parallel_each((at, edit section) => {
      subject = subjects[batch[at].0]
      group = register.rolls[subject.number].group(batch[at].1)
      grades = subject.grader.grade(group)
      revised = subject.revised.map(grader => grader.grade(group))
      section.fill(report, subject.style, mark_texts, Group {
        words: group[0],
        names: register.names,
        grades,
        revised: revised else grades,
      })
    })

    for section in sections {
      add(section.bytes())
      counts.add(section.counts)
    }
  }

  counts
}

fn find_subjects(report: Report, courses: [Course], register: Register) -> List<Subject> {
  var numbers = List<Size>()
  for number, course in courses {
    is_unchanged = report is :changes(revised) and revised[number] == course
    if not is_unchanged and not register.rolls[number].pages.is_empty() { numbers.push(number) }
  }

  parallel.map(numbers, number => {
    roll = register.rolls[number]
    revised: Grader? = if report is :changes(all) { Grader.new(all[number], roll) } else { none }
    Subject {
      number,
      style: Style.of(courses[number]),
      grader: Grader.new(courses[number], roll),
      revised,
    }
  })
}
