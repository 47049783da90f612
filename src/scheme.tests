import ./fixtures { bands_header, courses_header, sheet_of, weights_header }

const maths = "Maths,100,own_average,50,0.5"
const weights = "Maths,exam,62.5\nMaths,project,37.5"
const bands = "Maths,A,80\nMaths,C,0\nMaths,B,50"

fn read_rows(course_rows: Str, weight_rows: Str, band_rows: Str) -> List<Course> {
  read_courses(
    sheet_of("courses.csv", courses_header + course_rows),
    sheet_of("weights.csv", weights_header + weight_rows),
    sheet_of("bands.csv", bands_header + band_rows),
  )
}

fn complaint(course_rows: Str = maths, weight_rows: Str = weights, band_rows: Str = bands) -> Text {
  _ = read_rows(course_rows, weight_rows, band_rows) catch mistake { return mistake.describe() }
  "accepted"
}

test "a course is read, with its bands in any order" {
  [course] = read_rows(maths, weights, bands) else panic("there's one course")
  expect course.components.map(component => component.name) == ["exam", "project"]
  expect course.bands == ["C", "B", "A"]
  expect course.policy == Policy {
    top: 10_000,
    estimator: :own_average,
    min_completed: 5000,
    margin: 50,
    weights: [6250, 3750],
    cutoffs: [0, 5000, 8000],
  }
}

test "each mistake in courses.csv is refused" {
  expect complaint("{maths}\n{maths}") == "courses.csv, line 3: Maths is listed twice"
  expect complaint(" ,100,own_average,50,0") == "courses.csv, line 2: course is blank"
  expect complaint("Maths,100,zero,50,0")
    == "courses.csv, line 2: estimate must be own_average or cohort_adjusted"
  expect complaint("Maths,{each("0", "1000.01", "99.999", "")},own_average,50,0")
    == "courses.csv, line 2: top_mark must be from 0.01 to 1000.00, with at most two decimal places"
  expect complaint("Maths,100,own_average,0,0")
    .contains("min_completed must be from 0.01 to 100.00")
  expect complaint("Maths,100,own_average,50,-1").contains("borderline_margin must be from 0.00")
}

test "each mistake in weights.csv is refused" {
  expect complaint(weight_rows: "Maths,exam,99.99")
    == "weights.csv: the weights of Maths add up to 99.99, and not 100"
  expect complaint(weight_rows: "Maths,exam,50\nMaths,exam,50")
    == "weights.csv, line 3: exam is listed twice"
  expect complaint(weight_rows: "Art,exam,100")
    == "weights.csv, line 2: there's no course called \"Art\""
}

test "each mistake in bands.csv is refused" {
  expect complaint(band_rows: "Maths,A,80") == "bands.csv: Maths has no band that starts at 0"
  expect complaint(band_rows: "Maths,A,0\nMaths,B,0")
    == "bands.csv, line 3: two bands start at 0.00"
  expect complaint(band_rows: "Maths,A,0\nMaths,A,9") == "bands.csv, line 3: band A is listed twice"
  expect complaint(band_rows: "Maths,A,101").contains("from must be from 0.00 to 100.00")
}
