// Applies the plain rules to a cohort, one student at a time, with no tables or vectors.
import ./plain { Estimator, Outcome, Part, Work }
import ./rules
import ./scheme { Component, Course }
import ./slots { Slot }
import ./units { Mark }

pub fn work(component: Component, slot: Slot) -> Work {
  claim result == rules.work_in(component.papers, slot)

  proof rules.is_missing_otherwise(component.papers, slots.missing)
  match slots.entry(component, slot) {
    :sat(paper, raw) => {
      proof rules.scales_on_own_paper(component.papers, paper, raw)
      :sat(component.papers[paper].curve.scale(raw))
    }
    :excused => :excused
    :absent => :absent
    :missing => :missing
  }
}

// `columns` are a cohort's.
pub fn baselines(course: Course, columns: [List<Slot>]) -> List<Mark?> {
  claim result.size == course.components.size and result.size <= columns.size
  claim every at, component in course.components {
    result[at] == rules.baseline(course.policy.estimator, component.papers, columns[at])
  }

  List.filled_by(
    course.components.size,
    at => baseline(course.policy.estimator, course.components[at], columns[at]),
  )
}

fn baseline(estimator: Estimator, component: Component, column: [Slot]) -> Mark? {
  claim result == rules.baseline(estimator, component.papers, column)

  spec works = column.map(slot => rules.work_in(component.papers, slot))
  var sat = List<Mark>()
  for at, slot in column {
    invariant sat.size == works[..at].count(done => done is :sat(_))
    invariant sat.sum() == works[..at].sum(done => rules.earned(done))

    if work(component, slot) is :sat(mark) { sat.push(mark) }
  }

  plain.baseline(estimator, sat)
}

// `own` has one student's slot for each component.
pub fn parts(course: Course, own: [Slot], from: [Mark?]) -> List<Part> {
  claim result.size == course.components.size
    and result.size <= own.size
    and result.size <= from.size
  claim every at, component in course.components {
    result[at] == rules.part_of(
      course.policy.weights[at],
      rules.work_in(component.papers, own[at]),
      from[at],
      rules.floor_of(component.papers),
    )
  }

  List.filled_by(course.components.size, at => Part {
    weight: course.policy.weights[at],
    work: work(course.components[at], own[at]),
    baseline: from[at],
    floor: course.components[at].floor(),
  })
}

pub fn outcomes(course: Course, columns: [List<Slot>]) -> List<Outcome> {
  claim result.size == columns[0].size
  claim every student, outcome in result {
    rules.is_outcome(course.policy, rules.parts_of(course, columns, student), outcome)
  }

  from = baselines(course, columns)
  List.filled_by(columns[0].size, student => {
    own = parts(course, columns.map(column => column[student]), from)
    prove own == rules.parts_of(course, columns, student)
    plain.grade(course.policy, own)
  })
}
