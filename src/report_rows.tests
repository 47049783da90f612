import ./fixtures { sample_courses }

// The claims on whole rows say nothing of a course whose names need quotes.
test "a course with ordinary names needs no quotes, and has a template" {
  course = Course {
    ..sample_courses()[0],
    name: each("Maths", "English Extension 2"),
    bands: ["E", each("A+", "Band 6", "6")],
  }

  expect Style.of(course).needs_no_quotes
  expect Style.of(course).template is not none
}
