// Applies the plain rules to a cohort, one student at a time, with no tables or vectors.
import ./plain { Outcome, Part, Work }
import ./rules
import ./scheme { Component, Course }
import ./slots { Slot }
import ./units { Mark }

pub fn work(component: Component, slot: Slot) -> Work {
  claim result == rules.work_in(component.papers, slot)

  proof rules.is_missing_otherwise(component.papers, slots.missing)
  match slots.entry(component, slot) {
    :sat(paper, raw) => {
      proof rules.scales_on_own_paper(component.papers, paper, raw)
      :sat(component.papers[paper].curve.scale(raw))
    }
    :excused => :excused
    :absent => :absent
    :missing => :missing
  }
}

// `columns` are a cohort's.
pub fn baselines(course: Course, columns: [List<Slot>]) -> List<Mark?> {
  List.filled_by(course.components.size, at => {
    var sat = List<Mark>()
    for slot in columns[at] {
      if work(course.components[at], slot) is :sat(mark) { sat.push(mark) }
    }

    plain.baseline(course.policy.estimator, sat)
  })
}

// `own` has one student's slot for each component.
pub fn parts(course: Course, own: [Slot], from: [Mark?]) -> List<Part> {
  List.filled_by(course.components.size, at => Part {
    weight: course.policy.weights[at],
    work: work(course.components[at], own[at]),
    baseline: from[at],
  })
}

pub fn outcomes(course: Course, columns: [List<Slot>]) -> List<Outcome> {
  from = baselines(course, columns)
  List.filled_by(columns[0].size, student => {
    plain.grade(course.policy, parts(course, columns.map(column => column[student]), from))
  })
}
