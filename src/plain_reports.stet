// The CSV reports, written plainly. The reports module has to give the same bytes.
import csv
import io
import ./marks { Cohort }
import ./plain { Outcome }
import ./plain_cohort
import ./rules
import ./scheme { Course }
import ./units { show }

// `changes` holds the courses with other anchors. Whole cohorts are graded again, because a cohort
// mean can move the estimate of a student who sat none of the revised papers.
pub type Report = results | review | changes(revised: List<Course>)

// How many rows a report has, and how many of those have no mark or, for changes, go down.
pub data Counts { rows: Int = 0, adverse: Int = 0 }

pub fn Counts.add(edit self, more: Counts) {
  @rows += more.rows
  @adverse += more.adverse
}

pub fn Report.header(self) -> Str {
  match self {
    :results => "student,course,mark,band,status,reason\n"
    :review => "student,course,mark,band,status,reason,next_band,short_by\n"
    :changes(_) => "student,course,old_mark,old_band,new_mark,new_band,change\n"
  }
}

// A line for the person who ran the command.
pub fn Report.summary(self, counts: Counts) -> Text {
  match self {
    :results => "{counts.rows - counts.adverse} graded, {counts.adverse} sent to review"
    :review => "{counts.rows - counts.adverse} borderline, {counts.adverse} with no mark"
    :changes(_) => "{counts.rows} would change band, {counts.adverse} of them down"
  }
}

pub fn write(
  report: Report,
  courses: [Course],
  cohorts: [Cohort],
  add: fn([u8]) fails io.Error,
) -> Counts {
  add(report.header())
  var writer = new_writer(), counts = Counts {}
  for number, course in courses {
    cohort = cohorts[number]
    before = plain_cohort.outcomes(course, cohort.columns)
    after = if report is :changes(revised) {
      plain_cohort.outcomes(revised[number], cohort.columns)
    } else {
      copy before
    }

    for at, student in cohort.students {
      counts.add(report.write_row(edit writer, student, course, before[at], after[at]))
    }

    add(writer.take_text())
  }

  counts
}

// Writes a student's row, if the report has one for them. `revised` only matters for changes.
pub fn Report.write_row(
  self,
  edit writer: csv.Writer,
  student: Str,
  course: Course,
  outcome: Outcome,
  revised: Outcome,
) -> Counts {
  match self {
    :results => write_result_row(edit writer, student, course, outcome)
    :review => write_review_row(edit writer, student, course, outcome)
    :changes(_) => write_change_row(edit writer, student, course, outcome, revised)
  }
}

fn write_result_row(
  edit writer: csv.Writer,
  student: Str,
  course: Course,
  outcome: Outcome,
) -> Counts {
  write_result(edit writer, student, course, outcome)
  writer.write_cell(if outcome is :review(reason) { reason.text } else { "" })
  writer.end_row()
  Counts { rows: 1, adverse: Int(outcome is :review(_)) }
}

fn write_review_row(
  edit writer: csv.Writer,
  student: Str,
  course: Course,
  outcome: Outcome,
) -> Counts {
  cells: [Text; 3] = match outcome {
    :graded(grade) if not grade.is_borderline => return Counts {}
    :graded(grade) => {
      next = grade.band + 1
      ["borderline", course.bands[next], show(course.policy.cutoffs[next] - grade.mark)]
    }
    :review(reason) => [reason.text, "", ""]
  }

  write_result(edit writer, student, course, outcome)
  for cell in cells { writer.write_cell(cell) }

  writer.end_row()
  Counts { rows: 1, adverse: Int(outcome is :review(_)) }
}

pub type Change = up | down | to_review | from_review

pub fn band_change(before: Outcome, after: Outcome) -> Change? {
  claim (result is not none) == rules.changes_band(before, after)
  claim (result == :to_review) == (before is :graded(_) and after is :review(_))
  claim (result == :from_review) == (before is :review(_) and after is :graded(_))
  claim if before is :graded(was) and after is :graded(now) {
    (result == :up) == (now.band > was.band)
  }

  claim never panics

  match (before, after) {
    (:graded(was), :graded(now)) if now.band > was.band => :up
    (:graded(was), :graded(now)) if now.band < was.band => :down
    (:graded(_), :review(_)) => :to_review
    (:review(_), :graded(_)) => :from_review
    (:graded(_), :graded(_)) | (:review(_), :review(_)) => none
  }
}

fn write_change_row(
  edit writer: csv.Writer,
  student: Str,
  course: Course,
  before: Outcome,
  after: Outcome,
) -> Counts {
  change = band_change(before, after) else return Counts {}
  writer.write_cell(student)
  writer.write_cell(course.name)
  write_mark_and_band(edit writer, course, before)
  write_mark_and_band(edit writer, course, after)
  writer.write_cell(change.name)
  writer.end_row()
  Counts { rows: 1, adverse: Int(change is :down) }
}

// The reports get opened in spreadsheets, so a name mustn't be able to run as a formula.
pub fn new_writer() -> csv.Writer { csv.Writer.for_people(',', line_ending: :lf) }

fn write_result(edit writer: csv.Writer, student: Str, course: Course, outcome: Outcome) {
  writer.write_cell(student)
  writer.write_cell(course.name)
  write_mark_and_band(edit writer, course, outcome)
  writer.write_cell(match outcome {
    :graded(grade) if grade.is_estimated => "estimated"
    :graded(_) => "graded"
    :review(_) => "review"
  })
}

fn write_mark_and_band(edit writer: csv.Writer, course: Course, outcome: Outcome) {
  match outcome {
    :graded(grade) => {
      writer.write_cell(show(grade.mark))
      writer.write_cell(course.bands[grade.band])
    }
    :review(_) => for _ in 0..2 { writer.write_cell("") }
  }
}
