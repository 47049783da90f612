// The CSV reports, from packed marks. Groups of students are graded on all cores, and written as
// they're finished.
import cores
import io
import parallel
import ./decision_index { DecisionIndex, are_rulings }
import ./graded_group { Group }
import ./inputs { PackedInputs }
import ./panel { Ruling }
import ./printer
import ./report { Counts, Report }
import ./report_rows { Section, Style }
import ./roll { Register, page_size }
import ./template_rows { are_mark_texts }
import ./vector_grade { Grader }

// A course that's in the report.
type Subject { number: Size, style: Style, grader: Grader, revised: Grader?, index: DecisionIndex }

// One group of one subject.
type Place { subject: Size, group: Size }

// All that's needed to print any of a report's sections.
type Plan {
  report: read Report,
  register: read Register,
  subjects: List<Subject>,
  sections: List<List<Place>>,
  mark_texts: List<u64>,
}
  claim are_mark_texts(@mark_texts, @report.precision())
  claim @sections.flat_map(places => places) == places_of(@subjects, @register)
  claim every subject in @subjects { subject.is_for(@report, @register) }

// It grades its course's roll by the course's anchors, and for changes by the revised ones too.
spec fn Subject.is_for(self, report: Report, register: Register) -> Bool {
  register.rolls.get(@number) is some(roll)
    and @grader.is_for(@style.course, roll)
    and @index.is_for(register.names)
    and match report {
      :changes(all) => all.get(@number) is some(course)
        and @revised is some(grader)
        and grader.is_for(course, roll)
      :results(_) | :review => @revised is none
    }
}

fn Plan.new(report: read Report, inputs: read PackedInputs, section_size: Size) -> Plan {
  claim are_subjects(result.subjects, report, inputs)

  subjects = find_subjects(report, inputs)
  sections = divide(subjects, inputs.marks, section_size)
  top = inputs.courses.map(course => course.policy.top).max() else 0
  mark_texts = List.filled_by(top + 1, mark => printer.mark_text(report.precision(), mark))
  Plan { report, register: inputs.marks, subjects, sections, mark_texts }
}

// Every group of every subject, in order.
spec fn places_of(subjects: [Subject], register: Register) -> [Place] {
  last = subjects.last() else return []
  count = register.rolls.get(last.number)?.group_count() else 0
  places_of(subjects[..subjects.size - 1], register) + first_places(subjects.size - 1, count)
}

spec fn first_places(subject: Size, count: Size) -> [Place] {
  range_list(0, count).map(group => Place { subject, group })
}

// A section ends once it has at least `section_size` students.
fn divide(subjects: [Subject], register: Register, section_size: Size) -> List<List<Place>> {
  claim result.flat_map(places => places) == places_of(subjects, register)

  var sections = List<List<Place>>(), room = 0
  for at, subject in subjects {
    spec earlier = places_of(subjects[..at], register)

    invariant sections.flat_map(places => places) == earlier

    roll = register.rolls[subject.number]
    for group in 0..roll.group_count() {
      invariant sections.flat_map(places => places) == earlier + first_places(at, group)

      if room <= 0 {
        sections.push([])
        room = section_size
      }

      sections[sections.size - 1].push(Place { subject: at, group })
      room -= roll.group(group)[0].size
    }
  }

  sections
}

fn Plan.print(self, places: [Place], edit section: Section) {
  for place in places {
    @print_group(@subjects[place.subject], place.group, edit section)
  }
}

fn Plan.print_group(self, subject: Subject, number: Size, edit section: Section) {
  proved require subject.is_for(@report, @register)
  spec own_roll = @register.rolls[subject.number]

  // Each id is printed with the outcome that the rules give that student, in that course.
  claim Section.add.calls.size == 1
  claim before Section.add(_, report, style, _, students) {
    report == @report
      and style.course == subject.style.course
      and identical(students.names, @register.names)
      and students.words == own_roll.page(number, 0)
      and students.grades.follow_rules(style.course, own_roll, number)
      and if @report is :changes(all) {
        students.revised.follow_rules(all[subject.number], own_roll, number)
      }
  }

  // So is the ruling on any decision that names them, on each side of a comparison.
  claim before Section.add(_, _, style, _, students) {
    (decisions, names) = (subject.index.decisions, @register.names)
    are_rulings(students.rulings, decisions, names, style.course, own_roll, number, students.grades)
      and if @report is :changes(all) {
        are_rulings(
          students.revised_rulings,
          decisions,
          names,
          all[subject.number],
          own_roll,
          number,
          students.revised,
        )
      }
  }

  roll = @register.rolls[subject.number]
  group = roll.group(number)
  grades = subject.grader.grade(group)
  revised = subject.revised.map(grader => grader.grade(group))
  proof vector_grade.grades_by_rules(subject.grader, subject.style.course, roll, number, grades)
  proof if @report is :changes(all) and subject.revised is some(grader) and revised is some(found) {
    vector_grade.grades_by_rules(grader, all[subject.number], roll, number, found)
  }

  rulings = subject.index.rulings(subject.style.course, roll, number, grades)
  revised_rulings: List<Ruling?>? = if @report is :changes(all) and revised is some(found) {
    subject.index.rulings(all[subject.number], roll, number, found)
  } else {
    none
  }

  students = Group {
    words: group[0],
    names: @register.names,
    grades,
    revised: revised else grades,
    rulings,
    revised_rulings: revised_rulings else rulings,
  }

  section.add(@report, subject.style, @mark_texts, students)
}

// Writes to `sink` from whichever core is free, while the others go on grading.
pub fn stream<S: Owned>(
  report: Report,
  inputs: PackedInputs,
  take sink: S,
  add: concurrent fn(edit S, [u8]) fails io.Error,
) -> (S, Counts) {
  plan = Plan.new(report, inputs, page_size / 2)
  add(edit sink, report.header())
  cores.fold(
    plan.sections,
    :in_order,
    (sink, Counts {}),
    places => {
      var section = Section.new()
      plan.print(places, edit section)
      section
    },
    (edit done, take section) => {
      add(edit done.0, section.bytes())
      done.1.add(section.counts)
    },
  )
}

// How many sections `write` holds at once.
const batch_size = 8

// The same, for an `add` that only this core may call. The others wait while it does.
pub fn write(report: Report, inputs: PackedInputs, add: fn([u8]) fails io.Error) -> Counts {
  // Results are then long enough to be written as they are, and not copied to a buffer first.
  Plan.new(report, inputs, 2 * page_size).write(add)
}

fn Plan.write(self, add: fn([u8]) fails io.Error) -> Counts {
  add(@report.header())
  var counts = Counts {}, sections = List.filled(batch_size, Section.new())
  for batch in @sections.chunks(batch_size) {
    sections.truncate(batch.size)
    sections.parallel_each((at, edit section) => {
      section.clear()
      @print(batch[at], edit section)
    })

    for section in sections {
      add(section.bytes())
      counts.add(section.counts)
    }
  }

  counts
}

// A course is only left out if it has no students, or if the revision doesn't touch it and it has
// no decisions to count.
spec fn are_subjects(subjects: [Subject], report: Report, inputs: PackedInputs) -> Bool {
  wanted = range_list(0, inputs.courses.size).filter(number => is_wanted(report, inputs, number))
  subjects.map(subject => Int(subject.number)) == wanted and every subject in subjects {
    inputs.courses.get(subject.number) == subject.style.course
      and inputs.decisions.get(subject.number) is some(own)
      and identical(subject.index.decisions, own)
  }
}

spec fn is_wanted(report: Report, inputs: PackedInputs, number: Int) -> Bool {
  inputs.marks.rolls.get(number) is some(roll)
    and roll.pages.size > 0
    and not (report is :changes(revised)
      and revised.get(number) == inputs.courses.get(number)
      and inputs.decisions.get(number)?.size == 0)
}

fn find_subjects(report: Report, inputs: PackedInputs) -> List<Subject> {
  claim every subject in result { subject.is_for(report, inputs.marks) }
  claim are_subjects(result, report, inputs)

  var numbers = List<Size>()
  for number, course in inputs.courses {
    invariant numbers == range_list(0, number).filter(done => is_wanted(report, inputs, done))

    is_untouched = report is :changes(revised)
      and revised[number] == course
      and inputs.decisions[number].is_empty()
    if not is_untouched and not inputs.marks.rolls[number].pages.is_empty() { numbers.push(number) }
  }

  parallel.map(numbers, number => {
    roll = inputs.marks.rolls[number]
    revised: Grader? = if report is :changes(all) { Grader.new(all[number], roll) } else { none }
    Subject {
      number,
      style: Style.of(inputs.courses[number]),
      grader: Grader.new(inputs.courses[number], roll),
      revised,
      index: DecisionIndex.new(inputs.decisions[number], inputs.marks.names),
    }
  })
}
