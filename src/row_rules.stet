// The text of a report's simple rows, as definitions for claims. None of this is compiled. Like the
// printers, it calls `band_change`, which has claims of its own.
import ./graded_group { Group }
import ./panel { Standing }
import ./plain { Outcome }
import ./precision { Precision }
import ./report { Report, band_change }
import ./scheme { Course }
import ./units { shown }
import ./vector_grade { lists_just }

// The rows of the students in `from..to` whom the report lists, without any quotes.
pub spec fn rows_of(group: Group, report: Report, course: Course, from: Int, to: Int) -> [u8] {
  decreases max(to - from, 0)

  if to <= from { return [] }
  rows_of(group, report, course, from, to - 1)
    + if group.is_listed(report, to - 1) { row_of(group, report, course, to - 1) } else { [] }
}

pub spec fn row_of(group: Group, report: Report, course: Course, at: Int) -> [u8] {
  opaque
  (outcome, revised) = (group.grades.says(at), group.revised.says(at))
  group.id(at)
    + ","
    + course.name.bytes
    + mark_and_band(report.precision(), course, outcome)
    + last_cells(report, course, outcome, revised)
    + "\n"
}

pub spec fn band_name(course: Course, band: Int) -> [u8] { (course.bands.get(band) else "").bytes }

pub spec fn mark_and_band(precision: Precision, course: Course, outcome: Outcome) -> [u8] {
  if outcome is :graded(grade) {
    ","
      + precision.written(precision.rounded(course.policy, grade.mark, grade.band))
      + ","
      + band_name(course, grade.band)
  } else {
    ",,"
  }
}

spec fn last_cells(report: Report, course: Course, outcome: Outcome, revised: Outcome) -> [u8] {
  match (report, outcome) {
    (:changes(_), _) => mark_and_band(:two_places, course, revised)
      + ","
      + (band_change(Standing { outcome }, Standing { outcome: revised })?.name else "").bytes
    (:results(_), :graded(grade)) => if grade.is_estimated { ",estimated," } else { ",graded," }
    (:results(_), :review(reason)) => ",review," + reason.text.bytes
    (:review, :graded(grade)) => (if grade.is_estimated {
      ",estimated,borderline,"
    } else {
      ",graded,borderline,"
    })
      + band_name(course, grade.band + 1)
      + ","
      + shown((course.policy.cutoffs.get(grade.band + 1) else 0) - grade.mark)
    (:review, :review(reason)) => ",review," + reason.text.bytes + ",,"
  }
}

proof fn skips_unlisted(report: Report, course: Course, group: Group, from: Int, to: Int) {
  require 0 <= from <= to, every at in from..to { not group.is_listed(report, at) }
  decreases to - from
  claim rows_of(group, report, course, from, to) == []

  if from < to { skips_unlisted(report, course, group, from, to - 1) }
}

pub proof fn joins_rows(
  report: Report,
  course: Course,
  group: Group,
  from: Int,
  middle: Int,
  to: Int,
) {
  require 0 <= from <= middle <= to
  decreases to - middle
  claim rows_of(group, report, course, from, to)
    == rows_of(group, report, course, from, middle) + rows_of(group, report, course, middle, to)

  if middle < to { joins_rows(report, course, group, from, middle, to - 1) }
}

// Where the rows that come after the first `done` of these students start.
pub spec fn after(students: [Size], done: Int) -> Int { (students.get(done - 1) else -1) + 1 }

// No row is left out before the next of these students, or after the last.
pub proof fn has_no_gap(report: Report, course: Course, group: Group, students: [Size], done: Int) {
  require lists_just(students, group.words.size, at => group.is_listed(report, at)),
    0 <= done <= students.size

  spec next = students.get(done) else group.words.size
  claim rows_of(group, report, course, 0, next)
    == rows_of(group, report, course, 0, after(students, done))

  skips_unlisted(report, course, group, after(students, done), next)
  joins_rows(report, course, group, 0, after(students, done), next)
}
