// The CSV reports. Each is built a course at a time, on all cores.
import csv
import parallel
import ./marks { Cohort }
import ./plain { Outcome }
import ./scheme { Course }
import ./units { show }
import ./vector_grade

// `pieces` make up the file, and `summary` is a line for the person who ran the command.
pub data Report { pieces: List<Text>, summary: Text }

// A course's rows, and how many of its results are of the two kinds that the summary counts.
type Section { rows: Text, counts: (Int, Int) }

pub fn results(courses: [Course], cohorts: [Cohort]) -> Report {
  sections = parallel.filled_by(courses.size, at => result_rows(courses[at], cohorts[at]))
  (pieces, (graded, withheld)) = assemble("student,course,mark,band,status,reason", sections)
  Report { pieces, summary: "{graded} graded, {withheld} sent to review" }
}

fn result_rows(course: Course, cohort: Cohort) -> Section {
  var writer = new_writer(), withheld = 0
  for at, outcome in vector_grade.outcomes(course, cohort) {
    write_result(edit writer, cohort.students[at], course, outcome)
    writer.write_cell(if outcome is :review(reason) { reason.text } else { "" })
    writer.end_row()
    withheld += Int(outcome is :review(_))
  }

  Section { rows: writer.take_text(), counts: (cohort.students.size - withheld, withheld) }
}

pub fn review(courses: [Course], cohorts: [Cohort]) -> Report {
  sections = parallel.filled_by(courses.size, at => review_rows(courses[at], cohorts[at]))
  header = "student,course,mark,band,status,reason,next_band,short_by"
  (pieces, (borderline, withheld)) = assemble(header, sections)
  Report { pieces, summary: "{borderline} borderline, {withheld} with no mark" }
}

fn review_rows(course: Course, cohort: Cohort) -> Section {
  var writer = new_writer(), borderline = 0, withheld = 0
  for at, outcome in vector_grade.outcomes(course, cohort) {
    cells: [Text; 3] = match outcome {
      :graded(grade) if not grade.is_borderline => continue
      :graded(grade) => {
        borderline += 1
        next = grade.band + 1
        ["borderline", course.bands[next], show(course.policy.cutoffs[next] - grade.mark)]
      }
      :review(reason) => {
        withheld += 1
        [reason.text, "", ""]
      }
    }

    write_result(edit writer, cohort.students[at], course, outcome)
    for cell in cells { writer.write_cell(cell) }

    writer.end_row()
  }

  Section { rows: writer.take_text(), counts: (borderline, withheld) }
}

// The reports get opened in spreadsheets, so a name mustn't be able to run as a formula.
fn new_writer() -> csv.Writer { csv.Writer.for_people(',', line_ending: :lf) }

fn write_result(edit writer: csv.Writer, student: Str, course: Course, outcome: Outcome) {
  writer.write_cell(student)
  writer.write_cell(course.name)
  match outcome {
    :graded(grade) => {
      writer.write_cell(show(grade.mark))
      writer.write_cell(course.bands[grade.band])
      writer.write_cell(if grade.is_estimated { "estimated" } else { "graded" })
    }
    :review(_) => for cell in ["", "", "review"] { writer.write_cell(cell) }
  }
}

fn assemble(header: Str, take sections: List<Section>) -> (List<Text>, (Int, Int)) {
  counts = (sections.sum(section => section.counts.0), sections.sum(section => section.counts.1))
  var pieces: List<Text> = ["{header}\n"]
  for section in take sections { pieces.push(take section.rows) }

  (pieces, counts)
}
