// Why a Grader sees each student's marks, and the cohort's means, as the rules do.
part of vector_grade

// It has the course's policy and anchors, and the means of the students on this roll.
pub spec fn Grader.is_for(self, course: Course, roll: Roll) -> Bool {
  roll.is_level()
    and @policy == course.policy
    and @columns.size == course.components.size
    and @columns.size <= roll.packing.fields.size
    and every at, column in @columns {
      (component, field) = (course.components[at], roll.packing.fields[at])
      column.scale.is_for(component, field)
        and column.weight == course.policy.weights[at]
        and column.floor == rules.floor_of(component.papers)
        and column.baseline
          == rules.baseline(course.policy.estimator, component.papers, roll.column(field))
    }
}

spec fn page_total(scale: Scale, roll: Roll, group: Int) -> Int {
  roll.page(group, scale.field.word).sum(word => max(scale.mark(word), 0))
}

spec fn page_count(scale: Scale, roll: Roll, group: Int) -> Int {
  roll.page(group, scale.field.word).count(word => scale.mark(word) >= 0)
}

spec fn page_sums(scale: Scale, roll: Roll, group: Int) -> (Int, Int) {
  (page_total(scale, roll, group), page_count(scale, roll, group))
}

spec fn roll_total(scale: Scale, roll: Roll) -> Int {
  range_list(0, roll.group_count()).sum(group => page_total(scale, roll, group))
}

spec fn roll_count(scale: Scale, roll: Roll) -> Int {
  range_list(0, roll.group_count()).sum(group => page_count(scale, roll, group))
}

spec fn is_mean(scale: Scale, roll: Roll, found: Mark?) -> Bool {
  count = roll_count(scale, roll)
  if count > 0 { found == nearest(roll_total(scale, roll), count) } else { found is none }
}

proof fn means_are_the_rules(scale: Scale, component: Component, roll: Roll) {
  require scale.is_for(component, scale.field)
  claim every found: Mark? {
    if is_mean(scale, roll, found) {
      found == rules.baseline(:cohort_adjusted, component.papers, roll.column(scale.field))
    }
  }

  adds_up_groups(scale, component, roll, roll.group_count())
}

proof fn adds_up_groups(scale: Scale, component: Component, roll: Roll, done: Int) {
  require scale.is_for(component, scale.field), 0 <= done <= roll.group_count()

  spec column = roll.pieces(scale.field)[..done].flat_map(piece => piece)
  spec works = column.map(slot => rules.work_in(component.papers, slot))
  claim works.sum(work => rules.earned(work))
    == range_list(0, done).sum(group => page_total(scale, roll, group))
  claim works.count(work => work is :sat(_))
    == range_list(0, done).sum(group => page_count(scale, roll, group))

  if done > 0 {
    adds_up_groups(scale, component, roll, done - 1)
    adds_up_page(scale, component, roll.page(done - 1, scale.field.word))
    pieces = roll.pieces(scale.field)
    prove column == pieces[..done - 1].flat_map(piece => piece) + pieces[done - 1]
  }
}

proof fn adds_up_page(scale: Scale, component: Component, page: [u64]) {
  require scale.is_for(component, scale.field)

  spec works =
    page.map(word => scale.field.slot(word)).map(slot => rules.work_in(component.papers, slot))
  claim works.sum(work => rules.earned(work)) == page.sum(word => max(scale.mark(word), 0))
  claim works.count(work => work is :sat(_)) == page.count(word => scale.mark(word) >= 0)

  if page.size > 0 { adds_up_page(scale, component, page[..page.size - 1]) }
}

proof fn sees_own_parts(grader: Grader, course: Course, roll: Roll, at: Int) {
  require grader.is_for(course, roll), 0 <= at < roll.sizes().sum()

  spec place = locate(roll.sizes(), at)
  spec seen = parts_of(grader.columns, roll.pages_of(place.0), place.1)
  spec own = rules.parts_of(course, roll.all_columns(), at)
  claim seen == own

  prove every i in 0..own.size { seen[i] == own[i] } by {
    field = roll.packing.fields[i]
    finds_slot(roll, field, at)
    prove roll.all_columns()[i] == roll.column(field)
  }
}

// The rules give this outcome to the student who's at this place in a group.
spec fn Grader.gives(self, roll: Roll, place: (Int, Int), outcome: Outcome) -> Bool {
  rules.is_outcome(@policy, parts_of(@columns, roll.pages_of(place.0), place.1), outcome)
}

proof fn agree(grader: Grader, course: Course, roll: Roll, found: [Outcome], expected: [Outcome]) {
  require grader.is_for(course, roll), found.size == roll.sizes().sum()
  require roll.all_columns().size > 0, expected.size == roll.all_columns()[0].size
  require every at, outcome in found { grader.gives(roll, locate(roll.sizes(), at), outcome) }
  require every at, outcome in expected {
    rules.is_outcome(course.policy, rules.parts_of(course, roll.all_columns(), at), outcome)
  }

  claim found == expected

  joined_size(roll.pieces(roll.packing.fields[0]), roll.sizes())
  prove every at in 0..found.size { found[at] == expected[at] } by {
    sees_own_parts(grader, course, roll, at)
    rules.allow_one_outcome(
      course.policy,
      rules.parts_of(course, roll.all_columns(), at),
      found[at],
      expected[at],
    )
  }
}

pub proof fn grades_by_rules(
  grader: Grader,
  course: Course,
  roll: Roll,
  group: Int,
  grades: Grades,
) {
  require grader.is_for(course, roll), 0 <= group < roll.group_count()
  require every student in 0..roll.page(group, 0).size {
    grader.has_graded(roll.pages_of(group), student, grades)
  }

  claim grades.follow_rules(course, roll, group)

  first = roll.sizes()[..group].sum()
  prove every student in 0..roll.page(group, 0).size {
    grades.is_readable(student)
      and rules.is_outcome(
        course.policy,
        rules.parts_of(course, roll.all_columns(), first + student),
        grades.says(student),
      )
  } by {
    locates(roll.sizes(), group, student)
    sees_own_parts(grader, course, roll, first + student)
    reads_outcome(
      course.policy,
      parts_of(grader.columns, roll.pages_of(group), student),
      grades,
      student,
    )
  }
}
