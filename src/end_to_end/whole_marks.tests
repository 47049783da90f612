// --whole-marks, in results and explanations.
import server/scenarios { CommandResult, read_file, run_command }
import ./folders {
  Scheme, adjusted_english, exam_anchors, explanation, reviewed_marks, unscaled_english, with_demo,
}
import ./folders { with_folder, write_decisions, write_revision }

const certificate_marks = reviewed_marks.replace("exam,A,78", "exam,A,79")
  + "1007,English,exam,A,100\n1007,English,oral,A,25\n1008,English,exam,A,0\n1008,English,oral,A,0\n"

const certificate_decisions = """
  1002,English,49.2,D,raise,,script re-read
  1003,English,64,C,confirm,,matches school rank
  1004,English,,,award,62.5,"trial exam, term 3"
  1005,English,,,withhold,,left the course
  1006,English,79,B,raise,,oral re-marked

  """

test "results have whole marks, and the rest is as usual" with scenarios {
  stdout = """
    student,course,mark,band,status,reason
    1001,English,78,B,graded,
    1002,English,49,D,graded,
    1003,English,64,C,estimated,
    1004,English,,,review,too little completed work
    1005,English,,,review,a mark is missing
    1006,English,79,B,graded,
    1007,English,100,A,graded,
    1008,English,0,D,graded,

    """
  with_folder(unscaled_english, certificate_marks, () => {
    stderr = "6 graded, 2 sent to review\n"
    expect run_command("results f --whole-marks") == CommandResult { stdout, stderr }
    expect run_command("--whole-marks results f -o out.csv") == CommandResult { stderr }
    expect read_file("out.csv") == stdout
  })
}

test "a whole mark is rounded from two places, and never past the top mark" with scenarios {
  three_scales = Scheme {
    courses: """
      Music,100,own_average,50,1
      Latin,99.95,own_average,50,1
      Physics,1000,own_average,50,1

      """,
    weights: """
      Music,theory,50
      Music,recital,50
      Latin,exam,100
      Physics,exam,100

      """,
    bands: """
      Music,Pass,50
      Music,Fail,0
      Latin,Pass,50
      Latin,Fail,0
      Physics,Pass,500
      Physics,Fail,0

      """,
    anchors: """
      Music,theory,A,0,0
      Music,theory,A,10000,100
      Music,recital,A,0,0
      Music,recital,A,10000,100
      Latin,exam,A,0,0
      Latin,exam,A,80,99.95
      Physics,exam,A,0,0
      Physics,exam,A,2000,1000

      """,
  }

  mark_rows = """
    1,Music,theory,A,7249
    1,Music,recital,A,7249
    2,Music,theory,A,7250
    2,Music,recital,A,7250
    3,Music,theory,A,7249
    3,Music,recital,A,7250
    4,Music,theory,A,950
    4,Music,recital,A,950
    5,Music,theory,A,9950
    5,Music,recital,A,9950
    1,Latin,exam,A,80
    2,Latin,exam,A,79
    1,Physics,exam,A,1999
    2,Physics,exam,A,1201

    """
  stdout = """
    student,course,mark,band,status,reason
    1,Music,72,Pass,graded,
    2,Music,73,Pass,graded,
    3,Music,73,Pass,graded,
    4,Music,10,Fail,graded,
    5,Music,100,Pass,graded,
    1,Latin,99,Pass,graded,
    2,Latin,99,Pass,graded,
    1,Physics,1000,Pass,graded,
    2,Physics,601,Pass,graded,

    """
  with_folder(three_scales, mark_rows, () => {
    expect run_command("results f --whole-marks")
      == CommandResult { stdout, stderr: "9 graded, 0 sent to review\n" }
  })
}

test "49.87 isn't printed as 50 beside a D" with scenarios {
  with_demo(() => {
    expect run_command("results demo --whole-marks").stdout
      .contains("\n1003,English,49,D,graded,\n")
    expect run_command("explain demo 1003 --whole-marks").stdout
      == explanation("1003").replace("for review\n", "for review\n  Whole mark: 49\n")
  })
}

test "decisions are matched to two places, and then rounded" with scenarios {
  stdout = """
    student,course,mark,band,status,reason
    1001,English,78,B,graded,
    1002,English,50,C,raised,script re-read
    1003,English,64,C,confirmed,matches school rank
    1004,English,63,C,awarded,"trial exam, term 3"
    1005,English,,,withheld,left the course
    1006,English,79,B,graded,decision lapsed
    1007,English,100,A,graded,
    1008,English,0,D,graded,

    """
  with_folder(unscaled_english, certificate_marks, () => {
    write_decisions(certificate_decisions)
    expect run_command("results f --whole-marks --decisions panel.csv")
      == CommandResult { stdout, stderr: "7 graded, 0 sent to review\n4 decided, 1 lapsed\n" }
  })
}

test "an explanation ends with the whole mark, if there's a final mark" with scenarios {
  graded = """
    Student 1001, English
      exam, worth 60%: 79 out of 100 on version A
        between the anchors 0 -> 0.00 and 100 -> 100.00
        scaled: 0.00 + (100.00 - 0.00) x 79/100 = 79.00
      oral, worth 40%: 19 out of 25 on version A
        between the anchors 0 -> 0.00 and 25 -> 100.00
        scaled: 0.00 + (100.00 - 0.00) x 19/25 = 76.00
      Completed: 100%, and at least 60% is needed
      Mark: 79.00 x 60% + 76.00 x 40% = 77.80
      Band: B, which starts at 65.00
      Whole mark: 78

    """
  awarded = """
    Student 1004, English
      exam, worth 60%: excused absence
      oral, worth 40%: 20 out of 25 on version A
        between the anchors 0 -> 0.00 and 25 -> 100.00
        scaled: 0.00 + (100.00 - 0.00) x 20/25 = 80.00
      Completed: 40%, and at least 60% is needed
      Sent to review, with no mark or band: too little completed work
      Panel: awarded, 62.50, band C (trial exam, term 3)
      Whole mark: 63

    """
  withheld = """
    Student 1005, English
      exam, worth 60%: 90 out of 100 on version A
        between the anchors 0 -> 0.00 and 100 -> 100.00
        scaled: 0.00 + (100.00 - 0.00) x 90/100 = 90.00
      oral, worth 40%: no mark was supplied
      Completed: 60%, and at least 60% is needed
      Sent to review, with no mark or band: a mark is missing
      Panel: withheld (left the course)

    """
  with_folder(unscaled_english, certificate_marks, () => {
    write_decisions(certificate_decisions)
    options = "--whole-marks --decisions panel.csv"
    expect run_command("explain f 1001 --whole-marks") == CommandResult { stdout: graded }
    expect run_command("explain f 1004 {options}") == CommandResult { stdout: awarded }
    expect run_command("explain f 1005 {options}") == CommandResult { stdout: withheld }
  })
}

test "review and compare refuse whole marks" with scenarios {
  command = each("review f", "compare f revised.csv")
  with_folder(unscaled_english, certificate_marks, () => {
    write_revision(exam_anchors)
    for line in ["{command} --whole-marks", "--whole-marks {command}"] {
      ending = run_command(line)
      expect ending.exit_code == 2 and ending.stdout == ""
      expect ending.stderr.contains("--whole-marks is only for results and explain")
    }
  })
}

test "a second --whole-marks changes nothing" with scenarios {
  with_demo(() => {
    expect run_command("--whole-marks results demo --whole-marks")
      == run_command("results demo --whole-marks")
  })
}

test "a whole mark stays in a band that starts between whole numbers" with scenarios {
  narrow_bands = Scheme {
    ..adjusted_english,
    weights: "English,exam,100\n",
    bands: "English,A,80.75\nEnglish,B,80.25\nEnglish,C,72.25\nEnglish,D,50\nEnglish,E,0\n",
    anchors: "English,exam,A,0,0\nEnglish,exam,A,10000,100\n",
  }

  mark_rows = """
    1,English,exam,A,4987
    2,English,exam,A,7224
    3,English,exam,A,7240
    4,English,exam,A,8040
    5,English,exam,A,8075

    """
  stdout = """
    student,course,mark,band,status,reason
    1,English,49,E,graded,
    2,English,72,D,graded,
    3,English,73,C,graded,
    4,English,80.40,B,graded,
    5,English,81,A,graded,

    """
  with_folder(narrow_bands, mark_rows, () => {
    expect run_command("results f --whole-marks")
      == CommandResult { stdout, stderr: "5 graded, 0 sent to review\n" }
  })
}
