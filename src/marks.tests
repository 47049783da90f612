import ./fixtures { marks_header, sample_courses, sheet_of }

// Lists each student's entries, or else the mistake.
fn listing(text: Str) -> Text {
  courses = sample_courses()
  cohorts = read_cohorts(courses, sheet_of("marks.csv", text)) catch mistake {
    return mistake.describe()
  }

  var lines = List<Text>()
  for number, cohort in cohorts {
    for at, student in cohort.students {
      var line = "{courses[number].name} {student}"
      for component, column in cohort.columns {
        line.add(match slots.entry(courses[number].components[component], column[at]) {
          :sat(paper, raw) => " {paper}:{raw}"
          :excused => " excused"
          :absent => " absent"
          :missing => " missing"
        })
      }

      lines.push(line)
    }
  }

  lines.join("; ")
}

fn listing_of_rows(rows: Str) -> Text { listing(marks_header + rows) }

test "rows in any order are gathered by course and student" {
  rows = """
    9,Art,folio,A,40
    9,Maths,project,,excused
    7,Maths,exam,A,absent
    9,Maths,exam,B,0
    """
  expect listing_of_rows(rows) == "Maths 9 1:0 excused; Maths 7 absent missing; Art 9 0:40"
}

expect listing(marks_header.trim()) == ""

test "a second mark never replaces the first" {
  first = each("5", "excused", "absent")
  expect listing_of_rows("1,Art,folio,A,{first}\n2,Art,folio,A,5\n1,Art,folio,A,5")
    == "marks.csv, line 4: 1 already has a mark for this component"
}

test "a mark that can't be read is never taken for zero" {
  expect listing_of_rows(
    "1,Art,folio,A,{each("", "41", "-1", "2.5", "EX", "99999999999999999999")}"
  ) == "marks.csv, line 2: mark must be a whole number from 0 to 40, excused or absent"
}

test "a row has to name a student and a known paper" {
  expect listing_of_rows(",Art,folio,A,1") == "marks.csv, line 2: student is blank"
  expect listing_of_rows("1,Law,folio,A,1") == "marks.csv, line 2: there's no course called \"Law\""
  expect listing_of_rows("1,Art,exam,A,1")
    == "marks.csv, line 2: Art has no component called \"exam\""
  expect listing_of_rows("1,Art,folio,,1")
    == "marks.csv, line 2: Art folio version \"\" has no anchors"
}
