// Applies the plain rules to a cohort, one student at a time, with no tables or vectors.
import ./marks { Cohort }
import ./plain { Outcome, Part, Work }
import ./scheme { Component, Course }
import ./slots { Slot }
import ./units { Mark }

fn work(component: Component, slot: Slot) -> Work {
  match slots.entry(component, slot) {
    :sat(paper, raw) => :sat(component.papers[paper].curve.scale(raw))
    :excused => :excused
    :absent => :absent
    :missing => :missing
  }
}

pub fn baselines(course: Course, cohort: Cohort) -> List<Mark?> {
  List.filled_by(course.components.size, at => {
    var sat = List<Mark>()
    for slot in cohort.columns[at] {
      if work(course.components[at], slot) is :sat(mark) { sat.push(mark) }
    }

    plain.baseline(course.policy.estimator, sat)
  })
}

pub fn parts(course: Course, cohort: Cohort, from: [Mark?], student: Size) -> List<Part> {
  List.filled_by(course.components.size, at => Part {
    weight: course.policy.weights[at],
    work: work(course.components[at], cohort.columns[at][student]),
    baseline: from[at],
  })
}

pub fn outcomes(course: Course, cohort: Cohort) -> List<Outcome> {
  from = baselines(course, cohort)
  List.filled_by(cohort.students.size, student => {
    plain.grade(course.policy, parts(course, cohort, from, student))
  })
}
