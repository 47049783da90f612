import ./csv_rows
import ./fixtures { all_texts, decisions_header, register_of, sample_courses, sheet_of }
import ./marks { Cohort }
import ./slots

// Maths has the students 7, 00000008 and S9, and Art has 7 and S10.
fn read_sample(text: Str) -> List<Decisions> {
  courses = sample_courses()
  ids: List<List<Text>> = [["7", "00000008", "S9"], ["7", "S10"]]
  cohorts = List.filled_by(2, number => Cohort {
    students: ids[number],
    columns: courses[number].components.map(_ => ids[number].map(_ => slots.absent)),
  })

  register = register_of(courses, cohorts)
  read(courses, sheet_of("panel.csv", text), (number, wanted) => {
    found = cohorts[number].find_stranger(wanted)
    if register.find_stranger(number, wanted) != found { panic("packed marks give another answer") }
    found
  })
}

fn mistake_in(rows: Str) -> Text {
  _ = read_sample(decisions_header + rows) catch mistake { return mistake.describe() }
  "none"
}

test "each decision is kept under its own course and student, and a blank one isn't kept" {
  rows = """
    7,Maths,49.5,fail,confirm,,as it stands
     7 , Art ,,, award ,50,"trial, term 3"
    00000008,Maths,4950,gone,raise,,'=re-read
    S9,Maths,49.5,,,,ask the school
    S10,Art,,,withhold,,left
    """
  [maths, art] = read_sample(decisions_header + rows) else panic("there are two courses")
  expect maths.keys() == ["7", "00000008"] and art.keys() == ["7", "S10"]
  expect maths.values() + art.values() == [
    Decision { action: :confirm(Seen { mark: 4950, band: "fail" }), note: "as it stands" },
    Decision { action: :raise(Seen { mark: 495_000, band: "gone" }), note: "'=re-read" },
    Decision { action: :award(5000), note: "trial, term 3" },
    Decision { action: :withhold, note: "left" },
  ]
}

test "each mistake is refused, with its line" {
  bad_mark = "mark must be blank, or 0 or more with at most two decimal places"
  bad_award = "award must be from 0.00 to 50.00, with at most two decimal places"
  stray_award = "award must be blank unless the decision is award"
  cases: List<(Text, Text)> = [
    (",Art,,,,,", "student is blank"),
    ("7,art,,,,,", `there's no course called "art"`),
    ("07,Art,,,,,", `there's no student "07" in Art`),
    ("8,Maths,,,withhold,,x", `there's no student "8" in Maths`),
    ("S9,Art,,,withhold,,x", `there's no student "S9" in Art`),
    ("S11,Art,,,withhold,,x", `there's no student "S11" in Art`),
    ("7,Maths,,,withhold,,x", "7 already has a row for Maths"),
    ("7,Maths,,,,,", "7 already has a row for Maths"),
    ("7,Art,,,Withhold,,x", "decision must be confirm, raise, award, withhold or blank"),
    ("7,Art,x,done,,,", bad_mark),
    ("7,Art,-1,done,raise,,x", bad_mark),
    ("7,Art,1.234,done,confirm,,x", bad_mark),
    ("7,Art,1,,confirm,,x", "confirm needs the mark and band that the panel saw"),
    ("7,Art,,done,raise,,x", "raise needs the mark and band that the panel saw"),
    ("7,Art,0,,award,1,x", "award is only for a result with no mark or band"),
    ("7,Art,,done,withhold,,x", "withhold is only for a result with no mark or band"),
    ("7,Art,,,award,,x", bad_award),
    ("7,Art,,,award,50.01,x", bad_award),
    ("7,Art,,,award,-0.01,x", bad_award),
    ("7,Art,,,award,1.234,x", bad_award),
    ("7,Art,1,done,raise,2,x", stray_award),
    ("7,Art,,,withhold,0,x", stray_award),
    ("7,Art,,,,2,x", stray_award),
    ("7,Art,1,done,confirm,,", "note is blank"),
    ("7,Art,,,award,0, ", "note is blank"),
  ]
  for (row, message) in cases {
    expect mistake_in("7,Maths,,,,,\n,,\n{row}") == "panel.csv, line 4: {message}"
  }
}

test "every column is needed" {
  header = decisions_header.trim()
  for column in header.split(',') {
    expect read_sample(header.replace(column, "other")) fails Mistake { line: none, .. }
  }
}

test "the earliest of several mistakes is the one that's given" {
  rows = ["1,Art,,,,,", "2,Art,,,,,", "1,Maths,,,,,", "S1,Maths,,,,,", "7,Art,x,,,,", "7,Art"]
  for first in rows {
    for second in rows { expect mistake_in("{first}\n{second}") == mistake_in(first) }
  }
}

test "a name reads back from a report as it was, however it was guarded" {
  for name in all_texts("'=-@;,\" a1", 4) {
    if name.trim() != name { continue }
    var writer = csv_rows.new_writer()
    writer.write_row([name, name])
    expect csv.rows(writer.take_text(), ',')[0].all(cell => unguarded(cell.trim()) == name)
  }
}

test "an id with any invisible character is refused for that, even with no decision" {
  rest = each(",,,,", ",,withhold,,x")
  for char in fixtures.invisible_chars() {
    for cell in fixtures.cells_with(char) {
      expect mistake_in("{cell},Art,{rest}")
        == "panel.csv, line 2: {fixtures.invisible_message(char)}"
    }
  }
}
