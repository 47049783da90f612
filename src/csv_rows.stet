// Writes one row of a report with a csv.Writer, which quotes the cells that need it. plain_reports
// writes every row this way, and fast_reports every row that isn't simple. So comparing those two
// checks how simple rows are printed, but not how the others are.
import csv
import ./panel { Standing }
import ./precision { Precision }
import ./report { Counts, Report, band_change }
import ./scheme { Course }
import ./units { show }

// The reports get opened in spreadsheets, so a name mustn't be able to run as a formula.
pub fn new_writer() -> csv.Writer { csv.Writer.for_people(',', line_ending: :lf) }

// Writes a student's row, if the report has one for them, and returns what it adds to the summary.
// `revised` only matters for changes.
pub fn write_row(
  edit writer: csv.Writer,
  report: Report,
  student: Str,
  course: Course,
  standing: Standing,
  revised: Standing,
) -> Counts {
  match report {
    :results(chosen) => write_result_row(edit writer, student, course, standing, chosen)
    :review => write_review_row(edit writer, student, course, standing)
    :changes(_) => write_change_row(edit writer, student, course, standing, revised)
  }
}

fn write_result_row(
  edit writer: csv.Writer,
  student: Str,
  course: Course,
  standing: Standing,
  precision: Precision,
) -> Counts {
  usual_reason = if standing.outcome is :review(reason) { reason.text } else { "" }
  write_result(edit writer, student, course, standing, precision, usual_reason)
  writer.end_row()
  if standing.ruling?.effect == :withheld { return Counts {} }
  if standing.issued() is none { Counts { unmarked: 1 } } else { Counts { graded: 1 } }
}

fn write_review_row(
  edit writer: csv.Writer,
  student: Str,
  course: Course,
  standing: Standing,
) -> Counts {
  if not standing.needs_review() { return Counts {} }
  cells: [Text; 3] = match standing.outcome {
    :graded(grade) if not grade.is_borderline => ["", "", ""]
    :graded(grade) => {
      next = grade.band + 1
      ["borderline", course.bands[next], show(course.policy.cutoffs[next] - grade.mark)]
    }
    :review(reason) => [reason.text, "", ""]
  }

  write_result(edit writer, student, course, standing, :two_places, cells[0])
  for cell in cells[1..] { writer.write_cell(cell) }

  writer.end_row()
  match standing.outcome {
    :graded(grade) => Counts { borderline: Int(grade.is_borderline) }
    :review(_) => Counts { unmarked: 1 }
  }
}

fn write_change_row(
  edit writer: csv.Writer,
  student: Str,
  course: Course,
  before: Standing,
  after: Standing,
) -> Counts {
  change = band_change(before, after) else return Counts {}
  writer.write_cell(student)
  writer.write_cell(course.name)
  write_mark_and_band(edit writer, course, before, :two_places)
  write_mark_and_band(edit writer, course, after, :two_places)
  writer.write_cell(change.name)
  writer.end_row()
  Counts { changed: 1, down: Int(change is :down) }
}

fn write_result(
  edit writer: csv.Writer,
  student: Str,
  course: Course,
  standing: Standing,
  precision: Precision,
  usual_reason: Str,
) {
  writer.write_cell(student)
  writer.write_cell(course.name)
  write_mark_and_band(edit writer, course, standing, precision)
  writer.write_cell(status_of(standing))
  writer.write_cell(reason_for(standing, usual_reason))
}

fn status_of(standing: Standing) -> Str {
  match standing.ruling?.effect {
    some(:issued(status, _)) => status.name
    some(:withheld) => "withheld"
    some(:lapsed) | none => match standing.outcome {
      :graded(grade) if grade.is_estimated => "estimated"
      :graded(_) => "graded"
      :review(_) => "review"
    }
  }
}

fn reason_for(standing: Standing, usual: Str) -> Text {
  ruling = standing.ruling else return usual
  if not standing.has_lapsed() { return ruling.note }
  if usual.is_empty() { "decision lapsed" } else { "{usual} (decision lapsed)" }
}

fn write_mark_and_band(
  edit writer: csv.Writer,
  course: Course,
  standing: Standing,
  precision: Precision,
) {
  match standing.issued() {
    some(issued) => {
      writer.write_cell(precision.text(course.policy, issued.mark, issued.band))
      writer.write_cell(course.bands[issued.band])
    }
    none => for _ in 0..2 { writer.write_cell("") }
  }
}
