// Prints any report's row a cell at a time, if it has no decision and needs no quotes.
import ./graded_group { Group }
import ./packing { key_of }
import ./panel { Standing }
import ./plain { Outcome }
import ./precision { Precision }
import ./printer { Printer }
import ./report { Counts, Report, band_change }
import ./row_rules { mark_and_band, row_of }
import ./scheme { Course }

// The student has to be one that the report lists.
pub inline fn print(
  edit out: Printer,
  edit counts: Counts,
  report: Report,
  course: Course,
  group: Group,
  at: Size,
) {
  claim out.has_added(old out, row_of(group, report, course, at))

  (outcome, revised) = (group.grades.outcome(at), group.revised.outcome(at))
  out.add_id(key_of(group.words[at]), group.names)
  out.add_cell(course.name)
  add_mark_and_band(edit out, report.precision(), course, outcome)
  match (report, outcome) {
    (:changes(_), _) => {
      change = band_change(Standing { outcome }, Standing { outcome: revised })
        else panic("the band has changed")
      add_mark_and_band(edit out, :two_places, course, revised)
      out.add_cell(change.name)
      counts.changed += 1
      if change is :down { counts.down += 1 }
    }
    (:results(_), :graded(grade)) => {
      out.add(if grade.is_estimated { ",estimated," } else { ",graded," })
      counts.graded += 1
    }
    (:review, :graded(grade)) => {
      out.add(if grade.is_estimated { ",estimated,borderline" } else { ",graded,borderline" })
      out.add_cell(course.bands[grade.band + 1])
      out.add_mark_cell(:two_places, course.policy.cutoffs[grade.band + 1] - grade.mark)
      counts.borderline += 1
    }
    (:results(_) | :review, :review(reason)) => {
      out.add(",review")
      out.add_cell(reason.text)
      if report is :review { out.add(",,") }
      counts.unmarked += 1
    }
  }

  out.end_row()
}

inline fn add_mark_and_band(
  edit out: Printer,
  precision: Precision,
  course: Course,
  outcome: Outcome,
) {
  claim out.has_added(old out, mark_and_band(precision, course, outcome))

  match outcome {
    :graded(grade) => {
      out.add_mark_cell(precision, precision.round(course.policy, grade.mark, grade.band))
      out.add_cell(course.bands[grade.band])
    }
    :review(_) => out.add(",,")
  }
}
