import ./fixtures { anchor_sheet, courses_without_papers, sample_courses }

fn complaint(rows: Str) -> Text {
  var courses = courses_without_papers()
  add_papers(edit courses, anchor_sheet(rows)) catch mistake { return mistake.describe() }
  "accepted"
}

test "a paper's anchors may be scattered and in any order" {
  var courses = courses_without_papers()
  rows = "Maths,exam,B,9,100\nMaths,exam,A,0,0\nMaths,exam,B,0,10\nMaths,exam,A,5,50"
  add_papers(edit courses, anchor_sheet(rows))
  expect courses[0].components[0].papers.map(paper => "{paper.version} {paper.curve.scale(1)}")
    == ["B 2000", "A 1000"]
}

test "anchors that would scale a higher mark lower are refused" {
  expect complaint("Maths,exam,A,9,49.99\nMaths,exam,A,0,0\nMaths,exam,A,8,50")
    == "anchors.csv, line 2: Maths exam version A would scale a raw mark of 9 below a lower one"
}

test "each mistake in anchors.csv is refused" {
  expect complaint("Art,folio,A,0,0")
    == "anchors.csv: Art folio version A needs at least two anchors"
  expect complaint("Art,folio,A,1,0\nArt,folio,A,2,9").ends_with("an anchor at a raw mark of 0")
  expect complaint("Art,folio,A,0,0\nArt,folio,A,0,9")
    == "anchors.csv, line 3: Art folio version A has two anchors at a raw mark of 0"
  expect complaint("Art,folio,A,0,50.01").contains("scaled must be from 0.00 to 50.00")
  expect complaint("Art,folio,A,{each("-1", "1.5", "65536", "")},0")
    == "anchors.csv, line 2: raw must be a whole number from 0 to 65535"
  expect complaint("Art,folio,,0,0").ends_with("version is blank")
  expect complaint("Art,exam,A,0,0").ends_with("Art has no component called \"exam\"")
  expect complaint("Law,exam,A,0,0").ends_with("there's no course called \"Law\"")
}

test "a component's papers can have as many raw marks as there are slots for, and no more" {
  long = List.filled_by(65_535, at => "Art,folio,{at},0,0\nArt,folio,{at},65535,50\n").join("")
  expect complaint("{long}Art,folio,A,0,0\nArt,folio,A,65532,50") == "accepted"
  expect complaint("{long}Art,folio,A,0,0\nArt,folio,A,65533,50")
    == "anchors.csv: the papers of Art folio have too many raw marks between them"
}

test "a revision changes only the papers that it names" {
  before = sample_courses()
  after = revised(before, anchor_sheet("Maths,exam,B,0,30\nMaths,exam,B,70,100"))
  expect after[0].components[0].papers[1].curve.scale(30) == 6000
  expect after[0].components[0].papers[0] == before[0].components[0].papers[0]
  expect after[0].components[1] == before[0].components[1] and after[1] == before[1]
}

test "a revision of several papers changes them all" {
  rows = "Maths,exam,A,0,1\nArt,folio,A,0,3\nMaths,exam,B,0,2\n"
    + "Maths,exam,A,80,9\nArt,folio,A,40,9\nMaths,exam,B,70,9"
  after = revised(sample_courses(), anchor_sheet(rows))
  expect after.flat_map(course => course.components[0].papers.map(paper => paper.curve.scale(0)))
    == [100, 200, 300]
}

test "a revision can't add a paper, or change what one is out of" {
  expect revised(
    sample_courses(),
    anchor_sheet("Art,folio,B,0,0\nArt,folio,B,40,50"),
  ) fails sheet.Mistake { message: "Art folio version B has no anchors to revise", .. }
  expect revised(
    sample_courses(),
    anchor_sheet("Art,folio,A,0,0\nArt,folio,A,41,50"),
  ) fails sheet.Mistake {
    message: "Art folio version A is out of 40, so its last anchor must be there",
    ..,
  }
}
