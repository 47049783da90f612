// Estimates for excused absences, in the reports and the explanations.
import server/scenarios { CommandResult, run_command, write_file }
import ./folders { add_lines, adjusted_english, changes_header, explanation, text_of, two_courses }
import ./folders { with_demo, with_folder, write_marks, write_revision }

const absence_marks = """
  1,Maths,algebra,A,16
  1,Maths,calculus,,excused
  1,Maths,project,A,4
  2,Maths,algebra,A,16
  2,Maths,calculus,B,0
  2,Maths,project,A,4
  3,Maths,algebra,A,24
  3,Maths,calculus,,excused
  3,Maths,project,A,6
  4,Maths,algebra,A,25
  4,Maths,calculus,,excused
  4,Maths,project,A,6
  5,Maths,algebra,A,8
  5,Maths,calculus,A,0
  5,Maths,project,,excused
  6,Maths,algebra,A,80
  6,Maths,calculus,,excused
  6,Maths,project,A,4
  7,Maths,algebra,A,80
  7,Maths,calculus,,excused
  7,Maths,project,,absent
  8,Maths,algebra,A,80
  8,Maths,calculus,A,60
  8,Maths,project,,absent
  9,Maths,algebra,,absent
  9,Maths,calculus,,excused
  9,Maths,project,A,20
  10,Maths,algebra,,absent
  10,Maths,calculus,,excused
  1,English,exam,A,70
  1,English,oral,A,10
  1,English,essay,A,35
  2,English,exam,A,6
  2,English,oral,,excused
  2,English,essay,A,5
  3,English,exam,A,60
  3,English,oral,,excused
  3,English,essay,A,30
  4,English,exam,A,60
  4,English,oral,,excused
  4,English,essay,,absent

  """

test "an excused absence doesn't count for less than a raw 0" with scenarios {
  with_demo(() => {
    anchors_text = text_of("demo/anchors.csv")
    write_file("demo/anchors.csv", anchors_text.replace("calculus,A,0,0", "calculus,A,0,30"))
    write_marks(
      "demo",
      "1,Maths,algebra,A,16\n1,Maths,calculus,,excused\n1,Maths,project,A,4\n"
        + "2,Maths,algebra,A,16\n2,Maths,calculus,A,0\n2,Maths,project,A,4\n",
    )
    expect run_command("results demo").stdout.lines()[1..]
      == ["1,Maths,,,review,an excused absence can't be estimated", "2,Maths,23.50,D,graded,"]
  })
}

test "skipping the project doesn't beat doing it" with scenarios {
  with_demo(() => {
    write_file("demo/courses.csv", text_of("demo/courses.csv").replace(",50,", ",40,"))
    write_marks(
      "demo",
      "1,Maths,algebra,A,80\n1,Maths,calculus,,excused\n1,Maths,project,A,4\n"
        + "2,Maths,algebra,A,80\n2,Maths,calculus,,excused\n2,Maths,project,,absent\n",
    )
    expect run_command("results demo").stdout.lines()[1..]
      == ["1,Maths,69.23,C,estimated,", "2,Maths,,,review,an excused absence can't be estimated"]
  })
}

test "under either rule, a low estimate or skipped work sends an excused result to review"
    with scenarios {
  stdout = """
    student,course,mark,band,status,reason
    1,Maths,,,review,an excused absence can't be estimated
    2,Maths,23.50,D,graded,
    3,Maths,,,review,an excused absence can't be estimated
    4,Maths,30.77,D,estimated,
    5,Maths,10.00,D,estimated,
    6,Maths,69.23,C,estimated,
    7,Maths,,,review,an excused absence can't be estimated
    8,Maths,75.00,B,graded,
    9,Maths,,,review,too little completed work
    10,Maths,,,review,a mark is missing
    1,English,67.00,C,graded,
    2,English,,,review,an excused absence can't be estimated
    3,English,63.50,C,estimated,
    4,English,,,review,an excused absence can't be estimated

    """
  with_folder(two_courses, absence_marks, () => {
    expect run_command("results f")
      == CommandResult { stdout, stderr: "7 graded, 7 sent to review\n" }
  })
}

test "a revision reaches a student who was excused from that paper" with scenarios {
  with_demo(() => {
    write_marks(
      "demo",
      "1,English,exam,A,100\n1,English,oral,A,25\n2,English,exam,A,18\n2,English,oral,,excused\n",
    )
    write_revision("English,oral,A,0,0\nEnglish,oral,A,25,40\n")
    expect run_command("compare demo revised.csv").stdout
      == "{changes_header}1,English,100.00,A,76.00,B,down\n2,English,36.00,D,,,to_review\n"
  })
}

test "compare judges an estimate by each side's own anchors" with scenarios {
  revision = """
    Maths,calculus,B,0,29.99
    Maths,calculus,B,60,100
    Maths,project,A,0,10
    Maths,project,A,4,20
    Maths,project,A,20,100

    """
  with_folder(two_courses, absence_marks, () => {
    write_revision(revision)
    expect run_command("compare f revised.csv") == CommandResult {
      stdout: "{changes_header}3,Maths,,,30.00,D,from_review\n5,Maths,10.00,D,,,to_review\n",
      stderr: "2 would change band, 0 of them down\n",
    }
  })
}

test "an explanation says why an estimate was capped or couldn't be made" with scenarios {
  with_demo(() => {
    excused = "1,English,exam,A,100\n1,English,oral,,excused\n2,English,exam,A,0\n"
    write_marks("demo", excused)
    expect explanation("1").contains("Estimate for oral: none, since nobody sat it\n")

    write_marks("demo", "{excused}2,English,oral,A,25\n")
    expect explanation("1").contains("+ 50.00 = 150.00, capped at 100.00\n")

    write_marks("demo", "1,Maths,algebra,A,0\n1,Maths,calculus,A,0\n1,Maths,project,,excused\n")
    expect explanation("1")
      .contains("that average, 0.00, which isn't used, since it isn't above zero")
  })
}

test "an explanation gives the most that a raw 0 scales to, if the estimate is no more"
    with scenarios {
  mark_rows = """
    1,Maths,algebra,A,16
    1,Maths,calculus,A,excused
    1,Maths,project,A,4
    1,English,exam,A,0
    1,English,oral,,excused
    1,English,essay,A,0
    2,English,exam,A,100
    2,English,oral,,excused
    2,English,essay,A,50
    3,English,oral,A,0

    """
  with_folder(two_courses, mark_rows, () => {
    unused = "which isn't used, since a raw 0 can scale to"
    working = run_command("explain f 1").stdout
    expect working.contains("  Estimate for calculus: that average, 20.00, {unused} 30.00\n")
    expect working.contains("20.00 (the cohort's mean) - 50.00 = -30.00, {unused} 20.00\n")

    // A version counts even if nobody sat it.
    add_lines("f/anchors.csv", "English,oral,B,0,100\nEnglish,oral,B,20,100\n")
    expect run_command("explain f 2").stdout.contains("+ 50.00 = 70.00, {unused} 100.00\n")

    add_lines("f/marks.csv", "4,English,oral,B,0\n")
    expect run_command("explain f 2").stdout
      .contains("+ 50.00 = 110.00, capped at 100.00, {unused} 100.00\n")
  })
}

test "an explanation says whether an estimate was too low, or work was skipped" with scenarios {
  mark_rows = """
    1001,Maths,algebra,A,16
    1001,Maths,calculus,,excused
    1001,Maths,project,A,4
    1001,English,exam,A,100
    1001,English,oral,,excused
    1001,English,essay,,absent
    1002,English,exam,A,70
    1002,English,oral,A,10
    1002,English,essay,A,35

    """
  stdout = """
    Student 1001, Maths
      algebra, worth 40%: 16 out of 80 on version A
        between the anchors 0 -> 0.00 and 80 -> 100.00
        scaled: 0.00 + (100.00 - 0.00) x 16/80 = 20.00
      calculus, worth 35%: excused absence
      project, worth 25%: 4 out of 20 on version A
        between the anchors 0 -> 0.00 and 20 -> 100.00
        scaled: 0.00 + (100.00 - 0.00) x 4/20 = 20.00
      Completed: 65%, and at least 40% is needed
      Average of completed work: (20.00 x 40% + 20.00 x 25%) / 65% = 20.00
      Estimate for calculus: that average, 20.00, which isn't used, since a raw 0 can scale to 30.00
      Sent to review, with no mark or band: an excused absence can't be estimated

    Student 1001, English
      exam, worth 50%: 100 out of 100 on version A
        100 is an anchor, and scales to 100.00
      oral, worth 30%: excused absence
      essay, worth 20%: absent without an excuse, which counts as 0.00
      Completed: 50%, and at least 50% is needed
      No estimate is made, since there's also an absence with no excuse
      Sent to review, with no mark or band: an excused absence can't be estimated

    """
  with_folder(two_courses, mark_rows, () => {
    expect run_command("explain f 1001") == CommandResult { stdout }

    // These two have both absences, but too little work and a missing mark come first.
    write_marks("f", absence_marks)
    for student in ["9", "10"] {
      expect run_command("explain f {student}").stdout.contains("is needed\n  Sent to review")
    }
  })
}

test "a revision that lowers the cohort's mean takes an estimate down a band" with scenarios {
  mark_rows = """
    1,English,exam,A,60
    1,English,oral,A,excused
    2,English,exam,A,60
    2,English,oral,A,20
    3,English,exam,A,60
    3,English,oral,A,absent

    """
  with_folder(adjusted_english, mark_rows, () => {
    write_revision("English,oral,A,0,0\nEnglish,oral,A,20,70\nEnglish,oral,A,25,100\n")
    expect run_command("compare f revised.csv") == CommandResult {
      stdout: "{changes_header}1,English,68.00,B,64.00,C,down\n2,English,68.00,B,64.00,C,down\n",
      stderr: "2 would change band, 2 of them down\n",
    }
  })
}
