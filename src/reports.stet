// The CSV reports. Groups of students are graded on all cores, and written as they're finished.
import cores
import io
import parallel
import ./plain_reports { Counts, Report }
import ./printer
import ./report_rows { Group, Section, Style }
import ./roll { Register, page_size }
import ./scheme { Course }
import ./vector_grade { Grader }

// A course that's in the report.
type Subject { number: Size, style: Style, grader: Grader, revised: Grader? }

// One group of one subject.
type Place { subject: Size, group: Size }

// All that's needed to print any of a report's sections.
type Plan {
  report: read Report,
  register: read Register,
  subjects: List<Subject>,
  sections: List<List<Place>>,
  mark_texts: List<u64>,
}

// A section ends once it has at least `section_size` students.
fn Plan.new(
  report: read Report,
  courses: [Course],
  register: read Register,
  section_size: Size,
) -> Plan {
  subjects = find_subjects(report, courses, register)
  var sections = List<List<Place>>(), room = 0
  for at, subject in subjects {
    roll = register.rolls[subject.number]
    for group in 0..roll.group_count() {
      if room <= 0 {
        sections.push([])
        room = section_size
      }

      sections[sections.size - 1].push(Place { subject: at, group })
      room -= roll.group(group)[0].size
    }
  }

  top = courses.map(course => course.policy.top).max() else 0
  mark_texts = List.filled_by(top + 1, mark => printer.mark_text(mark))
  Plan { report, register, subjects, sections, mark_texts }
}

fn Plan.print(self, places: [Place], edit section: Section) {
  for place in places {
    subject = @subjects[place.subject]
    group = @register.rolls[subject.number].group(place.group)
    grades = subject.grader.grade(group)
    revised = subject.revised.map(grader => grader.grade(group))
    students = Group {
      words: group[0],
      names: @register.names,
      grades,
      revised: revised else grades,
    }

    section.add(@report, subject.style, @mark_texts, students)
  }
}

// Writes to `sink` from whichever core is free, while the others go on grading.
pub fn stream<S: Owned>(
  report: Report,
  courses: [Course],
  register: Register,
  take sink: S,
  add: concurrent fn(edit S, [u8]) fails io.Error,
) -> (S, Counts) {
  plan = Plan.new(report, courses, register, page_size / 2)
  add(edit sink, report.header())
  cores.fold(
    plan.sections,
    :in_order,
    (sink, Counts {}),
    places => {
      var section = Section.new()
      plan.print(places, edit section)
      section
    },
    (edit done, take section) => {
      add(edit done.0, section.bytes())
      done.1.add(section.counts)
    },
  )
}

// How many sections `write` holds at once.
const batch_size = 8

// The same, for an `add` that only this core may call. The others wait while it does.
pub fn write(
  report: Report,
  courses: [Course],
  register: Register,
  add: fn([u8]) fails io.Error,
) -> Counts {
  // Results are then long enough to be written as they are, and not copied to a buffer first.
  Plan.new(report, courses, register, 2 * page_size).write(add)
}

fn Plan.write(self, add: fn([u8]) fails io.Error) -> Counts {
  add(@report.header())
  var counts = Counts {}, sections = List.filled(batch_size, Section.new())
  for batch in @sections.chunks(batch_size) {
    sections.truncate(batch.size)
    sections.parallel_each((at, edit section) => {
      section.clear()
      @print(batch[at], edit section)
    })

    for section in sections {
      add(section.bytes())
      counts.add(section.counts)
    }
  }

  counts
}

fn find_subjects(report: Report, courses: [Course], register: Register) -> List<Subject> {
  var numbers = List<Size>()
  for number, course in courses {
    is_unchanged = report is :changes(revised) and revised[number] == course
    if not is_unchanged and not register.rolls[number].pages.is_empty() { numbers.push(number) }
  }

  parallel.map(numbers, number => {
    roll = register.rolls[number]
    revised: Grader? = if report is :changes(all) { Grader.new(all[number], roll) } else { none }
    Subject {
      number,
      style: Style.of(courses[number]),
      grader: Grader.new(courses[number], roll),
      revised,
    }
  })
}
