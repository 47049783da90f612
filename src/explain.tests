import csv
import sim
import ./fast_reports
import ./fixtures { any_cohort, any_course, any_decisions, course_out_of, one_course, packed }
import ./fixtures { undecided, with_any_decisions, written }
import ./marks { Cohort }
import ./panel { Action, Seen }

test "an explanation is the same from packed marks" (seed: u8) {
  courses = List.filled_by(3, _ => any_course())
  ids = List.filled_by(Int(seed) % 30, at => if at % 2 == 0 { "{at}" } else { "S{at}" })
  cohorts = courses.map(course => any_cohort(course, ids[Sim.below(ids.size + 1)..]))
  without_panel = undecided(courses, cohorts)
  for inputs in [without_panel, with_any_decisions(without_panel)] {
    fast = packed(inputs)
    for student in ids.last_items(4).list() + ["0", "00", "S1", "nobody"] {
      for precision in Precision.all {
        expect explain(fast, student, precision) == explain_plainly(inputs, student, precision)
      }
    }
  }
}

test "a decision adds one line, after the usual working" {
  course = course_out_of([[100]])
  (near, seen) = (slots.of_mark(course.components[0], 0, 49), Seen { mark: 4900, band: "fail" })
  cases: List<(Slot, Action, Text)> = [
    (near, :confirm(seen), "confirmed, 49.00, band fail"),
    (near, :raise(seen), "raised, 50.00, band pass"),
    (slots.excused, :award(7950), "awarded, 79.50, band pass"),
    (slots.excused, :withhold, "withheld"),
    (near, :withhold, "lapsed"),
  ]
  for (slot, action, effect) in cases {
    cohort = Cohort { students: ["1"], columns: [[slot]] }
    decisions: Decisions = Map.of_pairs([("1", Decision { action, note: "two\nlines" })])
    usual =
      explain_plainly(undecided([course], [cohort]), "1", :two_places) else panic("1 is a student")
    expect explain_plainly(one_course(course, cohort, decisions), "1", :two_places)
      == "{usual}  Panel: {effect} (two\u{fffd}lines)\n"
  }
}

test "an explanation gains a line with the whole mark that's in the results, if there is one" (
  seed: u8,
) {
  course = any_course()
  cohort = any_cohort(course, List.filled_by(1 + Int(seed) % 24, at => at.zero_pad(8)))
  inputs = packed(one_course(course, cohort, any_decisions(course, cohort)))
  (results, _) = written(add => fast_reports.write(:results(:whole), inputs, add))
  rows = csv.rows(results, ',')
  for at, student in cohort.students {
    mark = rows[at + 1][2]
    usual = explain(inputs, student, :two_places) else panic("they sat it")
    expect explain(inputs, student, :whole)
      == if mark.is_empty() { usual } else { "{usual}  Whole mark: {mark}\n" }
  }
}
