import csv
import ./curve { Anchor, Curve }
import ./fixtures { course_out_of, one_course, written }
import ./panel { Action, Decision, Seen }
import ./plain { Policy }
import ./slots { Slot }

// One paper, out of 100. The bands start at 0, 50 and 52, and the margin is 5.
fn narrow_course() -> Course {
  course = course_out_of([[100]])
  policy = Policy { ..course.policy, cutoffs: [0, 5000, 5200] }
  Course { ..course, policy, bands: ["C", "B", "A"] }
}

fn sat(raw: u16) -> Slot { slots.of_mark(narrow_course().components[0], 0, raw) }

// The report on one student, without its header.
fn rows_for(report: Report, slot: Slot, action: Action, note: Str = "why") -> (Text, Counts) {
  cohort = Cohort { students: ["1"], columns: [[slot]] }
  decisions: Decisions = Map.of_pairs([("1", Decision { action, note })])
  inputs = one_course(narrow_course(), cohort, decisions)
  (text, counts) = written(add => write(report, inputs, add))
  (text.trim_prefix(report.header()), counts)
}

fn raise_from(mark: Int) -> Action { :raise(Seen { mark, band: "C" }) }

test "a raised result isn't up for review, even if it's near the next cutoff" {
  expect rows_for(:results(:two_places), sat(49), raise_from(4900))
    == ("1,Long,50.00,B,raised,why\n", Counts { graded: 1, decided: 1 })
  expect rows_for(:review, sat(49), raise_from(4900)) == ("", Counts { decided: 1 })
}

test "a withheld result is neither graded nor up for review" {
  expect rows_for(:results(:two_places), slots.excused, :withhold)
    == ("1,Long,,,withheld,why\n", Counts { decided: 1 })
  expect rows_for(:review, slots.excused, :withhold) == ("", Counts { decided: 1 })
}

test "a lapse is up for review even in the top band, but isn't counted as borderline" {
  expect rows_for(:review, sat(90), raise_from(4900))
    == ("1,Long,90.00,A,graded,decision lapsed,,\n", Counts { lapsed: 1 })
  expect rows_for(:review, sat(48), raise_from(4900))
    == (
      "1,Long,48.00,C,graded,borderline (decision lapsed),B,2.00\n",
      Counts { borderline: 1, lapsed: 1 },
    )
}

test "a decision may hold under the revised anchors alone" {
  var revised = narrow_course()
  revised.components[0].papers[0].curve =
    Curve.new([Anchor { raw: 0, scaled: 0 }, Anchor { raw: 100, scaled: 9900 }])
  expect rows_for(:changes([revised]), sat(49), raise_from(4851))
    == ("1,Long,49.00,C,50.00,B,up\n", Counts { changed: 1, decided: 1 })
}

test "a whole mark is rounded after the decision, and stays in its band" {
  expect rows_for(:results(:whole), sat(49), raise_from(4900)).0 == "1,Long,50,B,raised,why\n"
  expect rows_for(:results(:whole), slots.excused, :award(6250)).0 == "1,Long,63,A,awarded,why\n"
  expect rows_for(:results(:whole), slots.excused, :award(5199)).0 == "1,Long,51,B,awarded,why\n"
  expect rows_for(:results(:whole), slots.excused, :withhold).0 == "1,Long,,,withheld,why\n"
}

test "a note is quoted, and can't run as a formula" {
  (row, _) = rows_for(:results(:two_places), slots.excused, :award(100), "=1, \"or\"\nso")
  expect csv.rows(row, ',') == [["1", "Long", "1.00", "C", "awarded", "'=1, \"or\"\nso"]]
}
