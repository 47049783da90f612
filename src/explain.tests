import sim
import ./fixtures { any_cohort, any_course, register_of }

test "an explanation is the same from packed marks" (seed: u8) {
  courses = List.filled_by(3, _ => any_course())
  ids = List.filled_by(Int(seed) % 30, at => if at % 2 == 0 { "{at}" } else { "S{at}" })
  cohorts = courses.map(course => any_cohort(course, ids[Sim.below(ids.size + 1)..]))
  register = register_of(courses, cohorts)
  for student in ids.last_items(4).list() + ["0", "00", "S1", "nobody"] {
    expect explain(courses, register, student) == explain_plainly(courses, cohorts, student)
  }
}
