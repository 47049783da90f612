// The CSV reports, graded and written one student at a time. fast_reports has to give the same
// bytes, and uses nothing here.
import io
import ./csv_rows
import ./inputs { PlainInputs }
import ./marks { Cohort }
import ./panel { Decisions, Standing }
import ./plain_cohort
import ./report { Counts, Report }
import ./scheme { Course }

pub fn write(report: Report, inputs: PlainInputs, add: fn([u8]) fails io.Error) -> Counts {
  add(report.header())
  var writer = csv_rows.new_writer(), counts = Counts {}
  for number, course in inputs.courses {
    (cohort, decisions) = (inputs.marks[number], inputs.decisions[number])
    before = standings(course, cohort, decisions)
    after = if report is :changes(revised) {
      standings(revised[number], cohort, decisions)
    } else {
      copy before
    }

    for at, student in cohort.students {
      counts.add(csv_rows.write_row(edit writer, report, student, course, before[at], after[at]))
      if after[at].ruling is some(ruling) { counts.add_ruling(ruling) }
    }

    add(writer.take_text())
  }

  counts
}

fn standings(course: Course, cohort: Cohort, decisions: Decisions) -> List<Standing> {
  outcomes = plain_cohort.outcomes(course, cohort.columns)
  List.filled_by(outcomes.size, at => Standing {
    outcome: outcomes[at],
    ruling: decisions.get(cohort.students[at]).map(decision => {
      decision.apply(course, cohort.columns.map(column => column[at]), outcomes[at])
    }),
  })
}
