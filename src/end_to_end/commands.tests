// What each of the four commands prints for the demo.
import csv
import server/scenarios { CommandResult, read_file, run_command }
import ./folders { adjusted_english, changes_header, explanation, failure, with_demo, with_folder }
import ./folders { write_marks }

// These marks were worked out by hand.
const demo_results = """
  student,course,mark,band,status,reason
  1001,Maths,73.27,B,graded,
  1002,Maths,85.46,A,estimated,
  1003,Maths,49.33,D,graded,
  1004,Maths,,,review,too little completed work
  1005,Maths,61.17,C,graded,
  1001,English,78.40,B,graded,
  1002,English,61.93,C,estimated,
  1003,English,49.87,D,graded,
  1005,English,,,review,a mark is missing

  """

test "the demo's results are printed, or saved" with scenarios {
  with_demo(() => {
    summary = "7 graded, 2 sent to review\n"
    expect run_command("results demo") == CommandResult { stdout: demo_results, stderr: summary }
    expect run_command("results demo --out results.csv") == CommandResult { stderr: summary }
    expect read_file("results.csv") == demo_results
  })
}

test "the review list has near misses, and results with no mark" with scenarios {
  stdout = """
    student,course,mark,band,status,reason,next_band,short_by
    1003,Maths,49.33,D,graded,borderline,C,0.67
    1004,Maths,,,review,too little completed work,,
    1003,English,49.87,D,graded,borderline,C,0.13
    1005,English,,,review,a mark is missing,,

    """
  with_demo(() => {
    expect run_command("review demo")
      == CommandResult { stdout, stderr: "2 borderline, 2 with no mark\n" }
  })
}

test "revised anchors move some students up and others down" with scenarios {
  with_demo(() => {
    expect run_command("compare demo demo/revised-anchors.csv") == CommandResult {
      stdout: "{changes_header}1002,Maths,85.46,A,83.20,B,down\n1003,Maths,49.33,D,50.39,C,up\n",
      stderr: "2 would change band, 1 of them down\n",
    }

    expect run_command("compare demo demo/anchors.csv").stdout == changes_header
  })
}

test "an explanation works through each of the student's courses" with scenarios {
  stdout = """
    Student 1002, Maths
      algebra, worth 40%: 61 out of 80 on version B
        between the anchors 60 -> 85.00 and 80 -> 100.00
        scaled: 85.00 + (100.00 - 85.00) x 1/20 = 85.75
      calculus, worth 35%: excused absence
      project, worth 25%: 17 out of 20 on version A
        between the anchors 0 -> 0.00 and 20 -> 100.00
        scaled: 0.00 + (100.00 - 0.00) x 17/20 = 85.00
      Completed: 65%, and at least 50% is needed
      Average of completed work: (85.75 x 40% + 85.00 x 25%) / 65% = 85.46
      Estimate for calculus: that average, 85.46
      Mark: 85.75 x 40% + 85.46 x 35% + 85.00 x 25% = 85.46
      Band: A, which starts at 85.00

    Student 1002, English
      exam, worth 60%: 56 out of 100 on version A
        between the anchors 45 -> 50.00 and 100 -> 100.00
        scaled: 50.00 + (100.00 - 50.00) x 11/55 = 60.00
      oral, worth 40%: excused absence
      Completed: 60%, and at least 60% is needed
      Lead over the cohort's means: ((60.00 - 67.17) x 60%) / 60% = -7.17
      Estimate for oral: 72.00 (the cohort's mean) - 7.17 = 64.83
      Mark: 60.00 x 60% + 64.83 x 40% = 61.93
      Band: C, which starts at 50.00

    """
  with_demo(() => {
    expect run_command("explain demo 1002") == CommandResult { stdout }
    expect run_command("explain demo 100") == failure(1, "marks.csv: there's no student \"100\"")
  })
}

test "an explanation says why a result is borderline, has a zero in it or goes to review"
    with scenarios {
  with_demo(() => {
    expect explanation("1003").contains("27 is an anchor, and scales to 50.00\n")
    expect explanation("1003").contains("Borderline: 0.67 short of C, so it's listed for review\n")
    expect explanation("1004")
      .contains("Completed: 25%, and at least 50% is needed\n  Sent to review")
    expect explanation("1005").contains("absent without an excuse, which counts as 0.00\n")
    expect explanation("1005").contains("oral, worth 40%: no mark was supplied\n")
  })
}

test "names are quoted where they need it, and can't run as formulas" with scenarios {
  with_demo(() => {
    write_marks("demo", "\"Ng, Zoë\",English,exam,A,1\n=1+1,English,exam,A,1\n")
    rows = csv.rows(run_command("results demo").stdout, ',')
    expect rows.map(row => row[0]) == ["student", "Ng, Zoë", "'=1+1"]
  })
}

test "7 and 007 are different students, and each id is printed with its own result" with scenarios {
  mark_rows = """
    7,English,exam,A,50
    7,English,oral,A,10
    007,English,exam,A,90
    007,English,oral,A,20
    "Ng, Zoë",English,exam,A,70
    "Ng, Zoë",English,oral,A,20
    =1+1,English,exam,A,60
    =1+1,English,oral,A,15

    """
  stdout = """
    student,course,mark,band,status,reason
    7,English,46.00,D,graded,
    007,English,86.00,A,graded,
    "Ng, Zoë",English,74.00,B,graded,
    "'=1+1","English","60.00","C","graded",""

    """
  with_folder(adjusted_english, mark_rows, () => {
    expect run_command("results f")
      == CommandResult { stdout, stderr: "4 graded, 0 sent to review\n" }
  })
}
