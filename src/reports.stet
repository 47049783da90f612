// The CSV reports. Each is built a course at a time, on all cores.
import csv
import parallel
import ./marks { Cohort }
import ./plain { Outcome }
import ./scheme { Course }
import ./units { show }
import ./vector_grade

// `pieces` make up the file, and `summary` is a line for the person who ran the command.
pub data Report { pieces: List<Text>, summary: Text? }

// A course's rows, and how many of its results are of the two kinds that the summary counts.
type Section { rows: Text, counts: (Int, Int) }

pub fn results(courses: [Course], cohorts: [Cohort]) -> Report {
  sections = parallel.filled_by(courses.size, at => result_rows(courses[at], cohorts[at]))
  (pieces, (graded, withheld)) = assemble("student,course,mark,band,status,reason", sections)
  Report { pieces, summary: "{graded} graded, {withheld} sent to review" }
}

fn result_rows(course: Course, cohort: Cohort) -> Section {
  var writer = new_writer(), withheld = 0
  for at, outcome in vector_grade.outcomes(course, cohort) {
    write_result(edit writer, cohort.students[at], course, outcome)
    writer.write_cell(if outcome is :review(reason) { reason.text } else { "" })
    writer.end_row()
    withheld += Int(outcome is :review(_))
  }

  Section { rows: writer.take_text(), counts: (cohort.students.size - withheld, withheld) }
}

pub fn review(courses: [Course], cohorts: [Cohort]) -> Report {
  sections = parallel.filled_by(courses.size, at => review_rows(courses[at], cohorts[at]))
  header = "student,course,mark,band,status,reason,next_band,short_by"
  (pieces, (borderline, withheld)) = assemble(header, sections)
  Report { pieces, summary: "{borderline} borderline, {withheld} with no mark" }
}

fn review_rows(course: Course, cohort: Cohort) -> Section {
  var writer = new_writer(), borderline = 0, withheld = 0
  for at, outcome in vector_grade.outcomes(course, cohort) {
    cells: [Text; 3] = match outcome {
      :graded(grade) if not grade.is_borderline => continue
      :graded(grade) => {
        borderline += 1
        next = grade.band + 1
        ["borderline", course.bands[next], show(course.policy.cutoffs[next] - grade.mark)]
      }
      :review(reason) => {
        withheld += 1
        [reason.text, "", ""]
      }
    }

    write_result(edit writer, cohort.students[at], course, outcome)
    for cell in cells { writer.write_cell(cell) }

    writer.end_row()
  }

  Section { rows: writer.take_text(), counts: (borderline, withheld) }
}

// `revised` is `courses` with other anchors. Whole cohorts are graded again, because a cohort mean
// can move the estimate of a student who sat none of the revised papers.
pub fn changes(courses: [Course], revised: [Course], cohorts: [Cohort]) -> Report {
  sections =
    parallel.filled_by(courses.size, at => change_rows(courses[at], revised[at], cohorts[at]))
  header = "student,course,old_mark,old_band,new_mark,new_band,change"
  (pieces, (changed, down)) = assemble(header, sections)
  Report { pieces, summary: "{changed} would change band, {down} of them down" }
}

type Change = up | down | to_review | from_review

fn band_change(before: Outcome, after: Outcome) -> Change? {
  match (before, after) {
    (:graded(was), :graded(now)) if now.band > was.band => :up
    (:graded(was), :graded(now)) if now.band < was.band => :down
    (:graded(_), :review(_)) => :to_review
    (:review(_), :graded(_)) => :from_review
    (:graded(_), :graded(_)) | (:review(_), :review(_)) => none
  }
}

fn change_rows(course: Course, revised: Course, cohort: Cohort) -> Section {
  if revised == course { return Section { rows: "", counts: (0, 0) } }

  before = vector_grade.outcomes(course, cohort)
  after = vector_grade.outcomes(revised, cohort)
  var writer = new_writer(), changed = 0, down = 0
  for at, student in cohort.students {
    change = band_change(before[at], after[at]) else continue
    writer.write_cell(student)
    writer.write_cell(course.name)
    write_mark_and_band(edit writer, course, before[at])
    write_mark_and_band(edit writer, course, after[at])
    writer.write_cell(change.name)
    writer.end_row()
    changed += 1
    down += Int(change is :down)
  }

  Section { rows: writer.take_text(), counts: (changed, down) }
}

// The reports get opened in spreadsheets, so a name mustn't be able to run as a formula.
fn new_writer() -> csv.Writer { csv.Writer.for_people(',', line_ending: :lf) }

fn write_result(edit writer: csv.Writer, student: Str, course: Course, outcome: Outcome) {
  writer.write_cell(student)
  writer.write_cell(course.name)
  write_mark_and_band(edit writer, course, outcome)
  writer.write_cell(match outcome {
    :graded(grade) if grade.is_estimated => "estimated"
    :graded(_) => "graded"
    :review(_) => "review"
  })
}

fn write_mark_and_band(edit writer: csv.Writer, course: Course, outcome: Outcome) {
  match outcome {
    :graded(grade) => {
      writer.write_cell(show(grade.mark))
      writer.write_cell(course.bands[grade.band])
    }
    :review(_) => for _ in 0..2 { writer.write_cell("") }
  }
}

fn assemble(header: Str, take sections: List<Section>) -> (List<Text>, (Int, Int)) {
  counts = (sections.sum(section => section.counts.0), sections.sum(section => section.counts.1))
  var pieces: List<Text> = ["{header}\n"]
  for section in take sections { pieces.push(take section.rows) }

  (pieces, counts)
}
