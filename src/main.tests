// These tests run the real main on a simulated machine that holds the demo folder.
import csv
import server/scenarios { CommandResult, check_all_or_nothing, read_file, run_command }
import server/scenarios { start_command, write_file }

const demo = embed "../demo/"

fn with_demo(scene: fn()) {
  files = demo.map(((name, bytes)) => ("demo/{name}", bytes.utf8_lossy()))
  scenarios.run(main, autostart: false, files: files.map(file => (file.0[..], file.1[..])), scene)
}

fn write_marks(rows: Str) {
  write_file("demo/marks.csv", "student,course,component,version,mark\n{rows}")
}

fn failure(exit_code: u8, message: Str) -> CommandResult {
  CommandResult { exit_code, stderr: "markscale: {message}\n" }
}

// These marks were worked out by hand.
const demo_results = """
  student,course,mark,band,status,reason
  1001,Maths,73.27,B,graded,
  1002,Maths,85.46,A,estimated,
  1003,Maths,49.33,D,graded,
  1004,Maths,,,review,too little completed work
  1005,Maths,61.17,C,graded,
  1001,English,78.40,B,graded,
  1002,English,61.93,C,estimated,
  1003,English,49.87,D,graded,
  1005,English,,,review,a mark is missing

  """

test "the demo's results are printed, or saved" with scenarios {
  with_demo(() => {
    summary = "7 graded, 2 sent to review\n"
    expect run_command("results demo") == CommandResult { stdout: demo_results, stderr: summary }
    expect run_command("results demo --out results.csv") == CommandResult { stderr: summary }
    expect read_file("results.csv") == demo_results
  })
}

test "the review list has near misses, and results with no mark" with scenarios {
  stdout = """
    student,course,mark,band,status,reason,next_band,short_by
    1003,Maths,49.33,D,graded,borderline,C,0.67
    1004,Maths,,,review,too little completed work,,
    1003,English,49.87,D,graded,borderline,C,0.13
    1005,English,,,review,a mark is missing,,

    """
  with_demo(() => {
    expect run_command("review demo")
      == CommandResult { stdout, stderr: "2 borderline, 2 with no mark\n" }
  })
}

const changes_header = "student,course,old_mark,old_band,new_mark,new_band,change\n"

fn write_revision(rows: Str) {
  write_file("new.csv", "course,component,version,raw,scaled\n{rows}")
}

test "revised anchors move some students up and others down" with scenarios {
  with_demo(() => {
    expect run_command("compare demo demo/revised-anchors.csv") == CommandResult {
      stdout: "{changes_header}1002,Maths,85.46,A,83.20,B,down\n1003,Maths,49.33,D,50.39,C,up\n",
      stderr: "2 would change band, 1 of them down\n",
    }

    expect run_command("compare demo demo/anchors.csv").stdout == changes_header
  })
}

test "a revision reaches a student who was excused from that paper" with scenarios {
  with_demo(() => {
    write_marks(
      "1,English,exam,A,100\n1,English,oral,A,25\n2,English,exam,A,18\n2,English,oral,,excused"
    )
    write_revision("English,oral,A,0,0\nEnglish,oral,A,25,40")
    expect run_command("compare demo new.csv").stdout
      == "{changes_header}1,English,100.00,A,76.00,B,down\n2,English,36.00,D,,,to_review\n"
  })
}

test "a mistake in a revision names its file, which is never overwritten" with scenarios {
  with_demo(() => {
    write_revision("English,oral,A,0,0\nEnglish,oral,A,25,101")
    expect run_command("compare demo new.csv") == failure(
      1,
      "new.csv, line 3: scaled must be from 0.00 to 100.00, with at most two decimal places",
    )
    expect run_command("compare demo new.csv -o new.csv")
      == failure(2, "--out is one of the inputs")
  })
}

test "names are quoted where they need it, and can't run as formulas" with scenarios {
  with_demo(() => {
    write_marks("\"Ng, Zoë\",English,exam,A,1\n=1+1,English,exam,A,1\n")
    rows = csv.rows(run_command("results demo").stdout, ',')
    expect rows.map(row => row[0]) == ["student", "Ng, Zoë", "'=1+1"]
  })
}

test "a mistake in the input stops the run, and leaves the old results" with scenarios {
  with_demo(() => {
    write_file("results.csv", "old")
    write_marks("1,Maths,project,A,20\n2,Maths,project,A,21\n")
    expect run_command("results demo -o results.csv") == failure(
      1,
      "marks.csv, line 3: mark must be a whole number from 0 to 20, excused or absent",
    )
    expect read_file("results.csv") == "old"
  })
}

test "files that can't be read or written" with scenarios {
  with_demo(() => {
    expect run_command("results x") == failure(2, "\"x/courses.csv\": no such file or folder")
    expect run_command("results demo -o demo/marks.csv") == failure(2, "--out is one of the inputs")
    expect run_command("results demo -o x/results.csv").exit_code == 3
  })
}

test "whatever fails, the saved results are the old ones or the new ones" with scenarios {
  with_demo(() => {
    write_file("results.csv", "old")
    check_all_or_nothing("results demo -o results.csv")
  })
}

test "a reader that goes away ends the tool with 141" with scenarios {
  with_demo(() => {
    process = start_command("results demo")
    process.close_output()
    expect process.wait_for_exit(1m) == 141
  })
}
