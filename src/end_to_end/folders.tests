// The tests beside this file run whole commands on a simulated machine. These are the inputs and
// helpers that they share.
import server/scenarios { CommandResult, read_file, run_command, write_file }
import ../fixtures { anchors_header, bands_header, courses_header, decisions_header, marks_header }
import ../fixtures { weights_header }
import ../main { with_main }

pub const folder_files = ["courses.csv", "weights.csv", "bands.csv", "anchors.csv", "marks.csv"]

pub const demo = embed "../../demo/"

// Each command, on the demo.
pub const commands: List<Text> = [
  "results demo",
  "review demo",
  "compare demo demo/revised-anchors.csv",
  "explain demo 1002",
]

// This reads every file in the demo.
pub const fullest_command = "compare demo demo/revised-anchors.csv --decisions demo/decisions.csv"

// The machine has the folder demo.
pub fn with_demo(scene: fn()) {
  files = demo.map(((name, bytes)) => ("demo/{name}", bytes.utf8_lossy()))
  with_main(files.map(file => (file.0[..], file.1[..])), scene)
}

// The rows of the four files that describe a folder's courses.
pub data Scheme { courses: Text, weights: Text, bands: Text, anchors: Text }

pub const exam_anchors = "English,exam,A,0,0\nEnglish,exam,A,45,50\nEnglish,exam,A,100,100\n"

pub const oral_anchors = "English,oral,A,0,0\nEnglish,oral,A,25,100\n"

// One course, whose margin is 0.5.
pub const english = Scheme {
  courses: "English,100,own_average,60,0.5\n",
  weights: "English,exam,60\nEnglish,oral,40\n",
  bands: "English,A,80\nEnglish,B,65\nEnglish,C,50\nEnglish,D,0\n",
  anchors: exam_anchors + oral_anchors,
}

pub const english_marks = "1001,English,exam,A,78\n1001,English,oral,A,19\n"
  + "1003,English,exam,A,34\n1003,English,oral,A,17\n"

// A whole file, whose lines end in CRLF.
pub const english_revision =
  (anchors_header + exam_anchors.replace("45,50", "40,50")).replace("\n", "\r\n")

// The margin is 1, and every paper scales to its percentage.
pub const unscaled_english = Scheme {
  ..english,
  courses: "English,100,own_average,60,1\n",
  anchors: """
    English,exam,A,0,0
    English,exam,A,100,100
    English,oral,A,0,0
    English,oral,A,25,100
    English,oral,B,0,0
    English,oral,B,25,100

    """,
}

// In `unscaled_english`, all but 1001 are up for review.
pub const reviewed_marks = """
  1001,English,exam,A,78
  1001,English,oral,A,19
  1002,English,exam,A,50
  1002,English,oral,A,12
  1003,English,exam,A,64
  1003,English,oral,,excused
  1004,English,exam,,excused
  1004,English,oral,A,20
  1005,English,exam,A,90
  1006,English,exam,A,79
  1006,English,oral,A,20

  """

// Estimates are adjusted by the cohort, and both papers scale to their percentages.
pub const adjusted_english = Scheme {
  ..english,
  courses: "English,100,cohort_adjusted,60,0.5\n",
  anchors: "English,exam,A,0,0\nEnglish,exam,A,100,100\n" + oral_anchors,
}

// A raw 0 scales to 10 or 30 in calculus, and to 20 in the oral.
pub const two_courses = Scheme {
  courses: "Maths,100,own_average,40,1\nEnglish,100,cohort_adjusted,50,1\n",
  weights: """
    Maths,algebra,40
    Maths,calculus,35
    Maths,project,25
    English,exam,50
    English,oral,30
    English,essay,20

    """,
  bands: "Maths,A,85\nMaths,B,70\nMaths,C,50\nMaths,D,0\n"
    + "English,A,85\nEnglish,B,70\nEnglish,C,50\nEnglish,D,0\n",
  anchors: """
    Maths,algebra,A,0,0
    Maths,algebra,A,80,100
    Maths,calculus,A,0,10
    Maths,calculus,A,60,100
    Maths,calculus,B,0,30
    Maths,calculus,B,60,100
    Maths,project,A,0,0
    Maths,project,A,20,100
    English,exam,A,0,0
    English,exam,A,100,100
    English,oral,A,0,20
    English,oral,A,20,100
    English,essay,A,0,0
    English,essay,A,50,100

    """,
}

// In `two_courses`, all three results are up for review.
pub const meeting_marks = """
  1003,Maths,algebra,A,39
  1003,Maths,calculus,A,27
  1003,Maths,project,A,10
  1004,Maths,algebra,,excused
  1004,Maths,calculus,,excused
  1004,Maths,project,A,18
  1003,English,exam,A,50
  1003,English,oral,A,7
  1003,English,essay,A,26

  """

// The machine has the folder f.
pub fn with_folder(rows: Scheme, mark_rows: Str, scene: fn()) {
  with_main([], () => {
    write_file("f/courses.csv", courses_header + rows.courses)
    write_file("f/weights.csv", weights_header + rows.weights)
    write_file("f/bands.csv", bands_header + rows.bands)
    write_file("f/anchors.csv", anchors_header + rows.anchors)
    write_marks("f", mark_rows)
    scene()
  })
}

pub fn write_marks(folder: Str, rows: Str) { write_file("{folder}/marks.csv", marks_header + rows) }

pub fn write_revision(rows: Str) { write_file("revised.csv", anchors_header + rows) }

pub fn write_decisions(rows: Str) { write_file("panel.csv", decisions_header + rows) }

pub fn text_of(path: Str) -> Text { read_file(path) else panic("the test made this file") }

pub fn add_lines(path: Str, lines: Str) { write_file(path, text_of(path) + lines) }

pub fn explanation(student: Str) -> Text { run_command("explain demo {student}").stdout }

pub const changes_header = "student,course,old_mark,old_band,new_mark,new_band,change\n"

pub fn failure(exit_code: u8, message: Str) -> CommandResult {
  CommandResult { exit_code, stderr: "markscale: {message}\n" }
}

pub fn cut_short(file: Str, line: Int) -> CommandResult {
  failure(
    1,
    "{file}, line {line}: there's no line ending, so the file may have been cut short; "
      + "if it's whole, add one",
  )
}
