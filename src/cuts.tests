import ./fixtures { marks_header, sample_courses }

const papers = ["Maths,exam,A", "Maths,project,A", "Art,folio,A"]

// Returns the rows of each part.
fn parts_of(rows: [Text], cores: Size) -> List<Text> {
  (courses, text) = (sample_courses(), marks_header + rows.join(""))
  bounds = choose(
    Format.new(courses, marks_header),
    marks_header.size,
    text.size,
    cores,
    1,
    (at, edit into) => {
      into.copy_from(text.bytes[at..][..into.size])
      into.size
    },
  )
  parts = List.filled_by(bounds.size - 1, at => text[bounds[at]..bounds[at + 1]] + "")
  expect parts.join("") == rows.join("")
  expect parts.all(part => part.ends_with("\n"))
  parts
}

test "a student's rows stay in one part" {
  rows = List.filled_by(300, at => "{at / 3},{papers[at % 3]},5\n")
  parts = parts_of(rows, each(2, 4))
  expect parts.size > 4
  expect parts.all(part => part.lines()[0].contains("exam"))
}

test "a course's rows stay in one part, unless it's too large for one core" {
  rows =
    List.filled_by(300, at => "{at},{if at / 50 % 2 == 0 { papers[0] } else { papers[2] }},5\n")
  expect parts_of(rows, 2).all(part => part.count("\n") % 50 == 0)
  expect parts_of(rows, 2).size > 2
  expect parts_of(List.filled_by(300, at => "{at},Art,folio,A,5\n"), 4).size > 4
}

test "one core gets one part" {
  expect parts_of(List.filled(100, "1,Art,folio,A,5\n"), 1).size == 1
}

test "lines that aren't rows are still cut between" {
  expect parts_of(List.filled(100, each("\n", "\"\n", "nonsense\n") + ""), 4).size > 4
}

test "rows whose ids are quoted are cut between, like any others" {
  parts = parts_of(List.filled_by(100, at => "\"{at},x,,y\",Art,folio,A,5\n"), 4)
  expect parts.size > 4
  expect parts.all(part => part.starts_with("\""))
}
