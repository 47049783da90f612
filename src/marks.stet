// Reads marks.csv into a column of slots for each component of each course.
import ./scheme { Component, Course }
import ./sheet { Sheet }
import ./slots { Slot }
import ./units

// The students of one course, in the order that they first appear. There's a column for each
// component, with a slot for each student.
pub data Cohort { students: List<Text>, columns: List<List<Slot>> }

// Returns the position of the first id that isn't one of its students.
pub fn Cohort.find_stranger(self, ids: [Text]) -> Size? {
  var unseen = Set.of(ids)
  for student in @students { unseen.swap_remove(student) }

  ids.find_where(id => unseen.has(id))
}

// What's wrong with a row.
pub type Fault { message: Text }

// Returns a cohort for each course, or fails with the first mistake in the sheet.
pub fn read_cohorts(courses: [Course], sheet: Sheet) -> List<Cohort> {
  var cohorts = courses.map(course => Cohort {
    students: [],
    columns: course.components.map(_ => List<Slot>()),
  })

  var places = Map<(Size, Text), Size>()
  sheet.each_row(["student", "course", "component", "version", "mark"], row => {
    student = row.student()
    (course, component, slot) = place(
      courses,
      row.cell("course"),
      row.cell("component"),
      row.cell("version"),
      row.cell("mark"),
    ) catch fault {
      fail row.mistake(fault.message)
    }

    edit cohort = cohorts[course]
    at = places.get_or_insert((course, student), cohort.students.size)
    if at == cohort.students.size {
      cohort.students.push(student)
      for edit column in cohort.columns { column.push(slots.missing) }
    }

    if not enter(edit cohort.columns[component], at, slot) {
      fail row.mistake("{student} already has a mark for this component")
    }
  })

  cohorts
}

// Returns false if the student already has a mark, which is never replaced.
fn enter(edit column: [Slot], student: Size, slot: Slot) -> Bool {
  proved require slot != slots.missing
  claim result == ((old column)[student] == slots.missing)
  claim column == if result { (old column).with_item_at(student, slot) } else { old column }

  if column[student] != slots.missing { return false }
  column[student] = slot
  true
}

// Returns the positions of a row's course and component, and its slot.
fn place(
  courses: [Course],
  course_name: Str,
  component_name: Str,
  version: Str,
  mark: Str,
) -> (Size, Size, Slot) {
  claim if succeeds {
    courses.get(result.0) is some(found)
      and found.name == course_name
      and found.components.get(result.1) is some(named)
      and named.name == component_name
      and says(named, result.2, version, mark)
  }

  at = courses.find_where(known => known.name == course_name)
    else fail Fault { message: scheme.no_course(course_name) }
  course = courses[at]
  component = course.find_component(component_name)
    else fail Fault { message: course.no_component(component_name) }
  (at, component, slot_for(course, component, version, mark))
}

spec fn says(component: Component, slot: Slot, version: Str, mark: Str) -> Bool {
  if mark == "excused" { return slot == slots.excused }
  if mark == "absent" { return slot == slots.absent }
  raw = mark.parse_digits(10) else return false
  any at, paper in component.papers {
    paper.version == version
      and raw <= paper.curve.full_marks()
      and slot == slots.after(component.papers[..at]) + raw
  }
}

pub fn slot_for(course: Course, component: Size, version: Str, mark: Str) -> Slot {
  require component < course.components.size

  // The slot stands for what the row says, on the paper that it names. It's never a missing mark.
  claim if succeeds { says(course.components[component], result, version, mark) }

  if mark == "excused" { return slots.excused }
  if mark == "absent" { return slots.absent }

  papers = course.components[component].papers
  paper = papers.find_where(known => known.version == version)
    else fail Fault { message: "{course.paper_title(component, "\"{version}\"")} has no anchors" }
  full_marks = papers[paper].curve.full_marks()
  if units.parse_raw(mark) is some(raw) and raw <= full_marks {
    return slots.of_mark(course.components[component], paper, raw)
  }

  fail Fault { message: "mark must be a whole number from 0 to {full_marks}, excused or absent" }
}
