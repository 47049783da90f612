// The CSV reports, written plainly. The reports module has to give the same bytes.
import csv
import io
import ./marks { Cohort }
import ./panel { Decisions, Ruling, Standing }
import ./plain_cohort
import ./precision { Precision }
import ./rules
import ./scheme { Course }
import ./units { show }

// `changes` holds the courses with other anchors. Whole cohorts are graded again, because a cohort
// mean can move the estimate of a student who sat none of the revised papers.
pub type Report = results(Precision) | review | changes(revised: List<Course>)

// The panel works to two places, so only results can have whole marks.
pub inline fn Report.precision(self) -> Precision {
  if self is :results(chosen) { chosen } else { :two_places }
}

// How many rows a report has, and how many of those have no mark or, for changes, go down. That
// leaves out a withheld result, and one that's only up for review because its decision lapsed.
pub data Counts { rows: Int = 0, adverse: Int = 0, decided: Int = 0, lapsed: Int = 0 }

pub fn Counts.add(edit self, more: Counts) {
  @rows += more.rows
  @adverse += more.adverse
  @decided += more.decided
  @lapsed += more.lapsed
}

pub fn Counts.add_ruling(edit self, ruling: Ruling) {
  if ruling.effect is :lapsed { @lapsed += 1 } else { @decided += 1 }
}

pub fn Report.header(self) -> Str {
  match self {
    :results(_) => "student,course,mark,band,status,reason\n"
    :review => "student,course,mark,band,status,reason,next_band,short_by\n"
    :changes(_) => "student,course,old_mark,old_band,new_mark,new_band,change\n"
  }
}

// A line for the person who ran the command.
pub fn Report.summary(self, counts: Counts) -> Text {
  match self {
    :results(_) => "{counts.rows - counts.adverse} graded, {counts.adverse} sent to review"
    :review => "{counts.rows - counts.adverse} borderline, {counts.adverse} with no mark"
    :changes(_) => "{counts.rows} would change band, {counts.adverse} of them down"
  }
}

pub fn write(
  report: Report,
  courses: [Course],
  cohorts: [Cohort],
  decisions: [Decisions],
  add: fn([u8]) fails io.Error,
) -> Counts {
  add(report.header())
  var writer = new_writer(), counts = Counts {}
  for number, course in courses {
    cohort = cohorts[number]
    before = standings(course, cohort, decisions[number])
    after = if report is :changes(revised) {
      standings(revised[number], cohort, decisions[number])
    } else {
      copy before
    }

    for at, student in cohort.students {
      counts.add(report.write_row(edit writer, student, course, before[at], after[at]))
      if after[at].ruling is some(ruling) { counts.add_ruling(ruling) }
    }

    add(writer.take_text())
  }

  counts
}

fn standings(course: Course, cohort: Cohort, decisions: Decisions) -> List<Standing> {
  outcomes = plain_cohort.outcomes(course, cohort.columns)
  List.filled_by(outcomes.size, at => Standing {
    outcome: outcomes[at],
    ruling: decisions.get(cohort.students[at]).map(decision => {
      decision.apply(course, cohort.columns.map(column => column[at]), outcomes[at])
    }),
  })
}

// Writes a student's row, if the report has one for them. `revised` only matters for changes.
pub fn Report.write_row(
  self,
  edit writer: csv.Writer,
  student: Str,
  course: Course,
  standing: Standing,
  revised: Standing,
) -> Counts {
  match self {
    :results(chosen) => write_result_row(edit writer, student, course, standing, chosen)
    :review => write_review_row(edit writer, student, course, standing)
    :changes(_) => write_change_row(edit writer, student, course, standing, revised)
  }
}

fn write_result_row(
  edit writer: csv.Writer,
  student: Str,
  course: Course,
  standing: Standing,
  precision: Precision,
) -> Counts {
  usual_reason = if standing.outcome is :review(reason) { reason.text } else { "" }
  write_result(edit writer, student, course, standing, precision, usual_reason)
  writer.end_row()
  if standing.ruling?.effect == :withheld { return Counts {} }
  Counts { rows: 1, adverse: Int(standing.issued() is none) }
}

fn write_review_row(
  edit writer: csv.Writer,
  student: Str,
  course: Course,
  standing: Standing,
) -> Counts {
  if not standing.needs_review() { return Counts {} }
  cells: [Text; 3] = match standing.outcome {
    :graded(grade) if not grade.is_borderline => ["", "", ""]
    :graded(grade) => {
      next = grade.band + 1
      ["borderline", course.bands[next], show(course.policy.cutoffs[next] - grade.mark)]
    }
    :review(reason) => [reason.text, "", ""]
  }

  write_result(edit writer, student, course, standing, :two_places, cells[0])
  for cell in cells[1..] { writer.write_cell(cell) }

  writer.end_row()
  match standing.outcome {
    :graded(grade) => Counts { rows: Int(grade.is_borderline) }
    :review(_) => Counts { rows: 1, adverse: 1 }
  }
}

pub type Change = up | down | to_review | from_review

pub fn band_change(before: Standing, after: Standing) -> Change? {
  claim if before.ruling is none and after.ruling is none {
    (result is not none) == rules.changes_band(before.outcome, after.outcome)
  }

  claim (result is not none) == (before.issued()?.band != after.issued()?.band)
  claim (result == :to_review) == (before.issued() is not none and after.issued() is none)
  claim (result == :from_review) == (before.issued() is none and after.issued() is not none)
  claim if before.issued() is some(was) and after.issued() is some(now) {
    (result == :up) == (now.band > was.band)
  }

  claim never panics

  match (before.issued(), after.issued()) {
    (some(was), some(now)) if now.band > was.band => :up
    (some(was), some(now)) if now.band < was.band => :down
    (some(_), none) => :to_review
    (none, some(_)) => :from_review
    (some(_), some(_)) | (none, none) => none
  }
}

fn write_change_row(
  edit writer: csv.Writer,
  student: Str,
  course: Course,
  before: Standing,
  after: Standing,
) -> Counts {
  change = band_change(before, after) else return Counts {}
  writer.write_cell(student)
  writer.write_cell(course.name)
  write_mark_and_band(edit writer, course, before, :two_places)
  write_mark_and_band(edit writer, course, after, :two_places)
  writer.write_cell(change.name)
  writer.end_row()
  Counts { rows: 1, adverse: Int(change is :down) }
}

// The reports get opened in spreadsheets, so a name mustn't be able to run as a formula.
pub fn new_writer() -> csv.Writer { csv.Writer.for_people(',', line_ending: :lf) }

fn write_result(
  edit writer: csv.Writer,
  student: Str,
  course: Course,
  standing: Standing,
  precision: Precision,
  usual_reason: Str,
) {
  writer.write_cell(student)
  writer.write_cell(course.name)
  write_mark_and_band(edit writer, course, standing, precision)
  writer.write_cell(status_of(standing))
  writer.write_cell(reason_for(standing, usual_reason))
}

fn status_of(standing: Standing) -> Str {
  match standing.ruling?.effect {
    some(:issued(status, _)) => status.name
    some(:withheld) => "withheld"
    some(:lapsed) | none => match standing.outcome {
      :graded(grade) if grade.is_estimated => "estimated"
      :graded(_) => "graded"
      :review(_) => "review"
    }
  }
}

fn reason_for(standing: Standing, usual: Str) -> Text {
  ruling = standing.ruling else return usual
  if not standing.has_lapsed() { return ruling.note }
  if usual.is_empty() { "decision lapsed" } else { "{usual} (decision lapsed)" }
}

fn write_mark_and_band(
  edit writer: csv.Writer,
  course: Course,
  standing: Standing,
  precision: Precision,
) {
  match standing.issued() {
    some(issued) => {
      writer.write_cell(precision.text(course.policy, issued.mark, issued.band))
      writer.write_cell(course.bands[issued.band])
    }
    none => for _ in 0..2 { writer.write_cell("") }
  }
}
