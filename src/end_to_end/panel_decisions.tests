// The review panel's decisions, in each command.
import csv
import server/scenarios { CommandResult, read_file, run_command, write_file }
import ../fixtures { decisions_header }
import ./folders { adjusted_english, changes_header, cut_short, english, english_marks, failure }
import ./folders { folder_files, meeting_marks, reviewed_marks, text_of, two_courses }
import ./folders { unscaled_english, with_folder, write_decisions, write_revision }

const panel_decisions = """
  student,course,mark,band,status,reason,next_band,short_by,decision,award,note
  1002,English,49.2,D,graded,borderline,C,0.8,raise,,script re-read
  1003,English,64,C,estimated,borderline,B,1,confirm,,matches school rank
  1004,English,,,review,too little completed work,,,award,79.5,"trial exam, term 3"
  1005,English,,,review,a mark is missing,,,withhold,,left the course
  1006,English,79.4,B,graded,borderline,A,0.6,,,
  ,,,,,,,,,,

  """

// Adds the panel's three columns to the review list.
fn decide_all(cells: Str) {
  lines = run_command("review f").stdout.lines()
  rows = lines[1..].map(line => "{line},{cells}\n")
  write_file("panel.csv", "{lines[0]},decision,award,note\n" + rows.join(""))
}

test "decided results get their statuses, and leave the review list" with scenarios {
  results = """
    student,course,mark,band,status,reason
    1001,English,77.20,B,graded,
    1002,English,50.00,C,raised,script re-read
    1003,English,64.00,C,confirmed,matches school rank
    1004,English,79.50,B,awarded,"trial exam, term 3"
    1005,English,,,withheld,left the course
    1006,English,79.40,B,graded,

    """
  review = """
    student,course,mark,band,status,reason,next_band,short_by
    1006,English,79.40,B,graded,borderline,A,0.60

    """
  with_folder(unscaled_english, reviewed_marks, () => {
    write_file("panel.csv", panel_decisions)
    expect run_command("results f --decisions panel.csv") == CommandResult {
      stdout: results,
      stderr: "5 graded, 0 sent to review\n4 decided, 0 lapsed\n",
    }

    expect run_command("review f --decisions panel.csv") == CommandResult {
      stdout: review,
      stderr: "1 borderline, 0 with no mark\n4 decided, 0 lapsed\n",
    }
  })
}

test "a decision that lapses isn't applied, and is listed for review" with scenarios {
  mark_rows = """
    1001,English,exam,A,78
    1001,English,oral,A,19
    1002,English,exam,A,51
    1002,English,oral,A,12
    1003,English,exam,A,90
    1003,English,oral,A,20
    1004,English,exam,,excused
    1004,English,oral,A,20
    1005,English,exam,,excused
    1005,English,oral,A,20
    1006,English,exam,A,90
    1007,English,exam,A,90

    """
  decision_rows = """
    1001,English,77.20,B,raise,,appeal
    1002,English,49.20,D,raise,,script re-read
    1003,English,,,award,88,oral lost
    1004,English,,,award,32,oral only
    1005,English,,,award,32.01,school evidence
    1006,English,,,award,54,exam only
    1007,English,,,award,53.99,exam only

    """
  results = """
    student,course,mark,band,status,reason
    1001,English,77.20,B,graded,decision lapsed
    1002,English,49.80,D,graded,decision lapsed
    1003,English,86.00,A,graded,decision lapsed
    1004,English,,,review,too little completed work (decision lapsed)
    1005,English,32.01,D,awarded,school evidence
    1006,English,54.00,C,awarded,exam only
    1007,English,,,review,a mark is missing (decision lapsed)

    """
  review = """
    student,course,mark,band,status,reason,next_band,short_by
    1001,English,77.20,B,graded,decision lapsed,,
    1002,English,49.80,D,graded,borderline (decision lapsed),C,0.20
    1003,English,86.00,A,graded,decision lapsed,,
    1004,English,,,review,too little completed work (decision lapsed),,
    1007,English,,,review,a mark is missing (decision lapsed),,

    """
  with_folder(unscaled_english, mark_rows, () => {
    write_decisions(decision_rows)
    expect run_command("results f --decisions panel.csv") == CommandResult {
      stdout: results,
      stderr: "5 graded, 2 sent to review\n2 decided, 5 lapsed\n",
    }

    expect run_command("review f --decisions panel.csv") == CommandResult {
      stdout: review,
      stderr: "1 borderline, 2 with no mark\n2 decided, 5 lapsed\n",
    }
  })
}

test "compare applies the decisions to each side separately" with scenarios {
  mark_rows = """
    1001,English,exam,A,50
    1001,English,oral,A,12
    1002,English,exam,A,50
    1002,English,oral,B,12
    1003,English,exam,A,50
    1003,English,oral,B,12
    1004,English,exam,,excused
    1004,English,oral,B,20
    1005,English,exam,,excused
    1005,English,oral,B,20
    1006,English,exam,A,64
    1006,English,oral,,excused
    1007,English,exam,A,90

    """
  revision = """
    English,oral,A,0,0
    English,oral,A,12,47.5
    English,oral,A,25,100
    English,oral,B,0,0
    English,oral,B,12,52
    English,oral,B,20,90
    English,oral,B,25,100

    """
  decision_rows = """
    1001,English,49.20,D,raise,,script re-read
    1002,English,49.20,D,raise,,script re-read
    1003,English,49.20,D,confirm,,script re-read
    1004,English,,,award,35,school evidence
    1005,English,,,award,70,school evidence
    1006,English,64.00,C,raise,,school evidence
    1007,English,,,withhold,,left the course

    """
  stdout = """
    student,course,old_mark,old_band,new_mark,new_band,change
    1001,English,50.00,C,49.00,D,down
    1003,English,49.20,D,50.80,C,up
    1004,English,35.00,D,,,to_review

    """
  with_folder(unscaled_english, mark_rows, () => {
    write_decisions(decision_rows)
    write_revision(revision)
    expect run_command("compare f revised.csv --decisions panel.csv") == CommandResult {
      stdout,
      stderr: "3 would change band, 1 of them down\n3 decided, 4 lapsed\n",
    }

    // A course that the revision leaves alone still has its decisions counted.
    expect run_command("compare f f/anchors.csv --decisions panel.csv") == CommandResult {
      stdout: changes_header,
      stderr: "0 would change band, 0 of them down\n7 decided, 0 lapsed\n",
    }
  })
}

test "an explanation ends with the panel's decision" with scenarios {
  stdout = """
    Student 1002, English
      exam, worth 60%: 50 out of 100 on version A
        between the anchors 0 -> 0.00 and 100 -> 100.00
        scaled: 0.00 + (100.00 - 0.00) x 50/100 = 50.00
      oral, worth 40%: 12 out of 25 on version A
        between the anchors 0 -> 0.00 and 25 -> 100.00
        scaled: 0.00 + (100.00 - 0.00) x 12/25 = 48.00
      Completed: 100%, and at least 60% is needed
      Mark: 50.00 x 60% + 48.00 x 40% = 49.20
      Band: D, which starts at 0.00
      Borderline: 0.80 short of C, so it's listed for review
      Panel: raised, 50.00, band C (script re-read)

    """
  with_folder(unscaled_english, reviewed_marks, () => {
    write_file("panel.csv", panel_decisions)
    expect run_command("explain f 1002 --decisions panel.csv") == CommandResult { stdout }
  })
}

test "a review list with no decision filled in changes nothing" with scenarios {
  command = each("results f", "review f")
  with_folder(unscaled_english, reviewed_marks, () => {
    decide_all(",,")
    usual = run_command(command)
    expect run_command("{command} --decisions panel.csv")
      == CommandResult { ..usual, stderr: "{usual.stderr}0 decided, 0 lapsed\n" }
  })
}

test "a review list whose names are guarded can be decided as it stands" with scenarios {
  with_folder(english, english_marks, () => {
    for name in folder_files {
      text = text_of("f/{name}")
      write_file(
        "f/{name}",
        text.replace("English", "@home").replace("1003", "=3").replace(",D,", ",-D,"),
      )
    }

    decide_all("raise,,re-read")
    expect csv.rows(run_command("results f --decisions panel.csv").stdout, ',')[2]
      == ["'=3", "'@home", "50.00", "C", "raised", "re-read"]
  })
}

test "every command checks the decisions as it does any input, and spares them" with scenarios {
  command = each("results f", "review f", "compare f f/anchors.csv", "explain f 1002")
    + " --decisions panel.csv"
  stranger = """
    1002,English,49.20,D,raise,,script re-read
    ,,,,,,
    01004,English,,,award,70,school evidence

    """
  with_folder(unscaled_english, reviewed_marks, () => {
    write_file("panel.csv", panel_decisions)
    for out in ["panel.csv", "f/../panel.csv"] {
      expect run_command("{command} --out {out}") == failure(2, "--out is one of the inputs")
    }

    expect read_file("panel.csv") == panel_decisions
    expect run_command("{command}x") == failure(2, `"panel.csvx": no such file or folder`)

    write_decisions(stranger)
    expect run_command(command)
      == failure(1, `panel.csv, line 4: there's no student "01004" in English`)

    write_file("panel.csv", panel_decisions.trim_suffix("\n"))
    expect run_command(command) == cut_short("panel.csv", 7)
  })
}

test "a second --decisions is refused, and the first file is spared" with scenarios {
  command = each(
    "results f --decisions first.csv --decisions second.csv --out first.csv",
    "--decisions=first.csv review f --decisions second.csv",
    "--decisions first.csv --decisions=second.csv compare f f/anchors.csv",
    "explain f --decisions first.csv 1003 --decisions first.csv",
  )
  first = "{decisions_header}1003,Maths,49.68,D,raise,,re-read\n"
  stdout = """
    student,course,mark,band,status,reason
    1003,Maths,50.00,C,raised,re-read
    1004,Maths,,,review,too little completed work
    1003,English,49.80,D,graded,

    """
  with_folder(two_courses, meeting_marks, () => {
    write_file("first.csv", first)
    write_file("second.csv", "{decisions_header}1004,Maths,,,award,62.5,trial\n")
    ending = run_command(command)
    expect ending.exit_code == 2 and ending.stdout == ""
    expect ending.stderr.contains("--decisions was given twice")
    expect read_file("first.csv") == first
    expect run_command("results f --decisions first.csv")
      == CommandResult { stdout, stderr: "2 graded, 1 sent to review\n1 decided, 0 lapsed\n" }
  })
}

test "an award lapses once the result is graded, and the whole mark ignores it" with scenarios {
  mark_rows = """
    1,English,exam,A,100
    1,English,oral,A,excused
    2,English,exam,A,40
    2,English,oral,A,20

    """
  stdout = """
    Student 1, English
      exam, worth 60%: 100 out of 100 on version A
        100 is an anchor, and scales to 100.00
      oral, worth 40%: excused absence
      Completed: 60%, and at least 60% is needed
      Lead over the cohort's means: ((100.00 - 70.00) x 60%) / 60% = 30.00
      Estimate for oral: 80.00 (the cohort's mean) + 30.00 = 110.00, capped at 100.00
      Mark: 100.00 x 60% + 100.00 x 40% = 100.00
      Band: A, which starts at 80.00
      Panel: lapsed (school evidence)
      Whole mark: 100

    """
  with_folder(adjusted_english, mark_rows, () => {
    write_decisions("1,English,,,award,90,school evidence\n")
    expect run_command("explain f 1 --decisions panel.csv --whole-marks")
      == CommandResult { stdout }
  })
}
