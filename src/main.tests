// Whether main packs the marks or leaves them plain, and that the answers are the same either way.
// Other tests of whole commands are in end_to_end/, with a file for each subject.
import sim
import system { FakeDisk }
import server/scenarios { CommandResult, read_file, run_command, write_file }
import ./end_to_end/folders { add_lines, demo, failure, with_demo, write_marks }
import ./fixtures { undecided, written }
import ./plain_reports

// Runs the scene on a simulated machine that has the real main and these files.
pub fn with_main(files: [(Str, [u8])], scene: fn()) {
  scenarios.run(main, autostart: false, files: files, scene)
}

// The rows to add to each file for a course that's too much to pack. One of its components has 512
// long papers, and the other 1,024 take a word each.
fn huge_course() -> List<(Text, Text)> {
  small = List.filled_by(1024, at => "Huge,part{at}")
  papers = small.map(part => "{part},A") + List.filled_by(512, at => "Huge,last,v{at}")
  [
    ("demo/courses.csv", "Huge,100,own_average,50,1\n"),
    ("demo/bands.csv", "Huge,pass,0\n"),
    ("demo/weights.csv", small.map(part => "{part},0.09\n").join("") + "Huge,last,7.84\n"),
    ("demo/anchors.csv", papers.map(paper => "{paper},0,0\n{paper},65535,100\n").join("")),
  ]
}

fn disk_with_demo(extra: [(Text, Text)] = []) -> FakeDisk {
  var disk = FakeDisk.new()
  for (name, bytes) in demo { disk.files["demo/{name}"] = copy bytes }
  for (path, rows) in extra { disk.files[path].extend(rows) }

  disk
}

// Rows for the demo's courses, in any order. One sheet in three has a mistake.
fn any_marks(students: Int) -> Text {
  var rows = List<Text>()
  for student in 0..students {
    id = sim.one_of([student.zero_pad(8), "{student}", "S{student}", "\"Ng, {student}\""])
    for paper in [
      "Maths,algebra,B", "Maths,calculus,A", "Maths,project,A", "English,exam,A", "English,oral,A",
    ] {
      mark = if Sim.below(5) > 0 {
        "{Sim.below(21)}"
      } else {
        sim.one_of(["excused", "absent"]) + ""
      }

      if Sim.below(20) > 0 {
        rows.insert(sim.one_of([rows.size, Sim.below(rows.size + 1)]), "{id},{paper},{mark}\n")
      }
    }
  }

  if not rows.is_empty() and Sim.below(3) == 0 {
    row = rows[Sim.below(rows.size)]
    rows.insert(Sim.below(rows.size + 1), sim.one_of([row + "", "x{row.trim()}999\n"]))
  }

  rows.join("")
}

fn demo_sheet(name: Str) -> Sheet {
  Sheet.decode(name, scenarios.read_file_bytes("demo/{name}") else panic("it's in the demo"))
}

fn plain_result(command: Str) -> CommandResult {
  var courses = scheme.read_courses(
    demo_sheet("courses.csv"),
    demo_sheet("weights.csv"),
    demo_sheet("bands.csv"),
  )
  anchors.add_papers(edit courses, demo_sheet("anchors.csv"))
  cohorts = marks.read_cohorts(courses, demo_sheet("marks.csv")) catch mistake {
    return failure(1, mistake.describe())
  }

  report: Report = match command.cut(' ').0 {
    "results" => :results(:two_places)
    "review" => :review
    else => :changes(anchors.revised(courses, demo_sheet("revised-anchors.csv")))
  }

  (stdout, counts) = written(add => plain_reports.write(report, undecided(courses, cohorts), add))
  CommandResult { stdout, stderr: "{report.summary(counts)}\n" }
}

test "a file is packed, and reads the same if one call to the disk fails"
    with Fs, Disk, FileInfo, FileControl = disk_with_demo() {
  courses = read_courses("demo")
  :packed(register) = read_marks(courses, "demo/marks.csv") else panic("a valid file is packed")
  var left_plain = 0
  for call in 0..12 {
    Fs.failing_calls = [call]
    match read_marks(courses, "demo/marks.csv") {
      :packed(again) => expect again.unpack() == register.unpack()
      :plain(cohorts) => {
        expect cohorts == register.unpack()
        left_plain += 1
      }
    }
  }

  expect left_plain > 0
}

test "the huge course is left plain"
    with Fs, Disk, FileInfo, FileControl = disk_with_demo(huge_course()) {
  expect read_marks(read_courses("demo"), "demo/marks.csv") is :plain(_)
}

test "each command gives the same from marks that are left plain" with scenarios {
  set_time_limit(120s)
  command = each(
    "results demo",
    "results demo -o out.csv",
    "results demo --whole-marks",
    "review demo",
    "compare demo demo/revised-anchors.csv",
    "explain demo 1002",
    "explain demo 1003 --whole-marks",
    "explain demo 100",
  )
  with_demo(() => {
    expected = (run_command(command), read_file("out.csv"))
    if expected.1 is not none { write_file("out.csv", "old") }
    for (path, rows) in huge_course() { add_lines(path, rows) }

    expect (run_command(command), read_file("out.csv")) == expected
  })
}

test "an ordinary file gives the plain version's report, or else its mistake and no rows" (
  students: u8,
) with scenarios {
  rows = any_marks(students % 40)
  with_demo(() => {
    write_marks("demo", rows)
    for command in ["results demo", "review demo", "compare demo demo/revised-anchors.csv"] {
      expect run_command(command) == plain_result(command)
    }
  })
}
