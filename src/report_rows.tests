import ./fixtures { sample_courses }

// The claims on whole rows say nothing of a course that isn't plain.
test "a course with ordinary names is plain" {
  course = Course {
    ..sample_courses()[0],
    name: each("Maths", "English Extension 2"),
    bands: ["E", each("A+", "Band 6", "6")],
  }

  expect Style.of(course).is_plain
  expect Style.of(course).template is not none
}
