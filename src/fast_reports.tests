import csv
import sim
import ./curve { Anchor, Curve }
import ./fixtures { any_cohort, any_course, packed, undecided, up_to, with_any_decisions, written }
import ./inputs { PlainInputs }
import ./marks { Cohort }
import ./plain_reports
import ./scheme { Course }

fn any_revision(take course: Course) -> Course {
  top = course.policy.top
  for edit paper in course.components[0].papers {
    if Sim.below(2) == 0 { continue }
    scaled = paper.curve.anchors.map(_ => up_to(top)).sorted()
    paper.curve = Curve.new(List.filled_by(scaled.size, at => Anchor {
      raw: paper.curve.anchors[at].raw,
      scaled: scaled[at],
    }))
  }

  course
}

fn expect_same_as_plain(inputs: PlainInputs) {
  fast = packed(inputs)
  reports: [Report; 4] = [
    :results(:two_places),
    :results(:whole),
    :review,
    :changes(inputs.courses.map(course => any_revision(course))),
  ]
  for report in reports {
    (text, counts) = written(add => plain_reports.write(report, inputs, add))
    expect written(add => write(report, fast, add)) == (text, counts)
    expect stream(report, fast, List<u8>(), (edit sink, piece) => sink.extend(piece))
      == (text.into_bytes(), counts)
  }
}

// Mostly ordinary, but it may be too long for a template, need quotes or look like a formula.
fn any_name(usual: Str) -> Text {
  if Sim.below(8) > 0 { return usual }
  usual
    + sim.one_of([" 2", "é", "x".repeat(Sim.below(40)), ",", "\"", "\n", ";=1", "@", "-1", "\t"])
}

fn any_named_course() -> Course {
  var course = any_course()
  course.name = any_name(sim.one_of(["Maths", "Maths", "Maths", "=", "+", "007", "'"]))
  for edit band in course.bands { band = any_name(band) }

  course
}

fn any_id(number: Int) -> Text {
  any_name(match Sim.below(8) {
    0 => number.zero_pad(2 + Sim.below(20))
    1 => "{sim.one_of(["S", "TRUE", "1E", "=", "-", "+", "@", "'"])}{number.zero_pad(2)}"
    else => (100 * Sim.below(1_000_000) + number).zero_pad(8)
  })
}

fn cells_of(report: Report, course: Course, cohort: Cohort) -> List<List<Text>> {
  inputs = packed(undecided([course], [cohort]))
  (text, _) = written(add => write(report, inputs, add))
  csv.rows(text, ',').map(row => row.map(cell => csv.unescape_formula(cell)))
}

test "every report is the plain version's" (seed: u8) {
  courses = List.filled_by(Sim.below(4), _ => any_named_course())
  ids = Set.of(List.filled_by(Int(seed) % 100, at => any_id(at))).keys()
  cohorts = courses.map(course => any_cohort(course, ids[Sim.below(ids.size + 1)..]))
  inputs = undecided(courses, cohorts)
  expect_same_as_plain(inputs)
  expect_same_as_plain(with_any_decisions(inputs))
}

// Both versions print such rows by the same code, so this compares them with the proved ones.
test "quotes around an id change nothing else in its row" (seed: u8) {
  course = any_course()
  cohort = any_cohort(course, List.filled_by(Int(seed) % 40, at => "{at}"))
  odd = sim.one_of(["Ng, ", "\"", "=", "'=", "-", "ID-", "a\n"])
  renamed = Cohort { ..cohort, students: cohort.students.map(id => odd + id) }
  reports: [Report; 4] = [
    :results(:two_places),
    :results(:whole),
    :review,
    :changes([any_revision(course)]),
  ]
  for report in reports {
    var expected = cells_of(report, course, cohort)
    for edit row in expected[1..] { row[0] = odd + row[0] }

    expect cells_of(report, course, renamed) == expected
  }
}

test "courses stay in order, in one section or over several batches" {
  courses = List.filled_by(6 * batch_size + 1, _ => any_course())
  cohorts = courses.map(course => any_cohort(course, ["1", "2"]))
  inputs = undecided(courses, cohorts)
  expect_same_as_plain(inputs)

  (report, fast) = (Report.results(:two_places), packed(inputs))
  plan = Plan.new(report, fast, each(1, 3))
  expect written(add => plan.write(add)) == written(add => plain_reports.write(report, inputs, add))
}
