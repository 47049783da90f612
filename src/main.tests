// These tests run the real main on a simulated machine that holds the demo folder.
import io
import sim
import system
import system { FakeDisk }
import server/scenarios { CommandResult, check_all_or_nothing, read_file, run_command }
import server/scenarios { start_command, write_file }
import ./end_to_end/folders { add_lines, commands, demo, failure, folder_files, text_of, with_demo }
import ./end_to_end/folders { write_marks }

// Runs the scene on a simulated machine that has the real main and these files.
pub fn with_main(files: [(Str, [u8])], scene: fn()) {
  scenarios.run(main, autostart: false, files: files, scene)
}

test "files that can't be read or written" with scenarios {
  with_demo(() => {
    expect run_command("results x") == failure(2, "\"x/courses.csv\": no such file or folder")
    expect run_command("results demo -o demo/marks.csv") == failure(2, "--out is one of the inputs")
    expect run_command("results demo -o x/results.csv").exit_code == 3
  })
}

test "an --out that can't be looked at is output that can't be written" with scenarios {
  with_demo(() => {
    scenarios.main_host().edit_disk(disk => { disk.denied = ["private.csv"] })
    expect run_command("results demo -o private.csv")
      == failure(3, "the output wasn't written: \"private.csv\": access is denied")
  })
}

test "the exit code says whether an input or the output was at fault" with scenarios {
  command = each(commands)
  with_demo(() => {
    write_file("out.csv", "old")
    scenarios.main_host().edit_disk(disk => { disk.denied = ["private.csv"] })
    for out in ["private.csv", "demo", "missing/out.csv", "out.csv/inside", "x".repeat(300)] {
      expect run_command("{command} -o {out}").exit_code == 3
    }

    for name in folder_files {
      scenarios.main_host().edit_disk(disk => { disk.denied = ["demo/{name}"] })
      expect run_command("{command} -o out.csv").exit_code == 2
    }

    scenarios.main_host().edit_disk(disk => { (disk.denied, disk.free_bytes) = ([], 0) })
    expect run_command("{command} -o out.csv").exit_code == 3
    expect read_file("out.csv") == "old"
  })
}

test "no command overwrites any of its inputs" with scenarios {
  command = each(commands)
  with_demo(() => {
    for (name, bytes) in demo {
      if name == "revised-anchors.csv" and not command.contains(name) { continue }
      expect run_command("{command} -o demo/../demo/{name}")
        == failure(2, "--out is one of the inputs")
      expect read_file("demo/{name}") == bytes.utf8_lossy()
    }
  })
}

test "whatever fails, the saved results are the old ones or the new ones" with scenarios {
  with_demo(() => {
    write_file("results.csv", "old")
    check_all_or_nothing("results demo -o results.csv")
  })
}

// Runs the command once for each of its file operations, and rewrites the file just before that
// one. Returns how the runs end, without repeats.
fn endings_if_rewritten(
  command: Str,
  path: Str,
  old_text: Str,
  new_text: Str,
) -> List<CommandResult> {
  var endings = List<CommandResult>()
  loop {
    write_file(path, old_text)
    (ending, rewrite) = sim.pause_at_file_operation(
      endings.size + 1,
      1m,
      () => run_command(command),
      _ => write_file(path, new_text),
    )

    endings.push(ending)
    if rewrite is none { break }
  }

  endings.dedup()
  endings
}

test "marks that are still being written give no results" with scenarios {
  with_demo(() => {
    text = text_of("demo/marks.csv")
    endings =
      endings_if_rewritten("results demo", "demo/marks.csv", text, "{text}1006,English,oral,A,3\n")
    expect endings.map(ending => ending.exit_code) == [0, 2, 0]
  })
}

test "any input that grows or shrinks as it's read stops the run" with scenarios {
  path = "demo/{each(demo.map(file => file.0))}"
  command = "compare demo demo/revised-anchors.csv"
  with_demo(() => {
    usual = run_command(command)
    text = text_of(path)
    expect endings_if_rewritten(command, path, "{text}\n", text + each("", "\n\n"))
      == [usual, failure(2, "{io.error(system.any_path(path), :changed)}"), usual]
  })
}

test "so do marks that change under the plain reader" with scenarios {
  with_demo(() => {
    // The fast reader gives up on a last row that's half written, so there are two readings.
    text = text_of("demo/marks.csv")
    endings = endings_if_rewritten("results demo", "demo/marks.csv", text[..text.size - 9], text)
    expect endings.map(ending => ending.exit_code) == [0, 2, 0, 2, 1]
  })
}

test "a reader that goes away ends the tool with 141" with scenarios {
  with_demo(() => {
    process = start_command("results demo")
    process.close_output()
    expect process.wait_for_exit(1m) == 141
  })
}

// The rows to add to each file for a course that's too much to pack. One of its components has 512
// long papers, and the other 1,024 take a word each.
fn huge_course() -> List<(Text, Text)> {
  small = List.filled_by(1024, at => "Huge,part{at}")
  papers = small.map(part => "{part},A") + List.filled_by(512, at => "Huge,last,v{at}")
  [
    ("demo/courses.csv", "Huge,100,own_average,50,1\n"),
    ("demo/bands.csv", "Huge,pass,0\n"),
    ("demo/weights.csv", small.map(part => "{part},0.09\n").join("") + "Huge,last,7.84\n"),
    ("demo/anchors.csv", papers.map(paper => "{paper},0,0\n{paper},65535,100\n").join("")),
  ]
}

fn disk_with_demo(extra: [(Text, Text)] = []) -> FakeDisk {
  var disk = FakeDisk.new()
  for (name, bytes) in demo { disk.files["demo/{name}"] = copy bytes }
  for (path, rows) in extra { disk.files[path].extend(rows) }

  disk
}

test "a file is packed, and reads the same if one call to the disk fails"
    with Fs, Disk, FileInfo, FileControl = disk_with_demo() {
  courses = read_courses("demo")
  :packed(register) = read_marks(courses, "demo/marks.csv") else panic("a valid file is packed")
  var left_plain = 0
  for call in 0..12 {
    Fs.failing_calls = [call]
    match read_marks(courses, "demo/marks.csv") {
      :packed(again) => expect again.unpack() == register.unpack()
      :plain(cohorts) => {
        expect cohorts == register.unpack()
        left_plain += 1
      }
    }
  }

  expect left_plain > 0
}

test "the huge course is left plain"
    with Fs, Disk, FileInfo, FileControl = disk_with_demo(huge_course()) {
  expect read_marks(read_courses("demo"), "demo/marks.csv") is :plain(_)
}

test "each command gives the same from marks that are left plain" with scenarios {
  set_time_limit(120s)
  command = each(
    "results demo",
    "results demo -o out.csv",
    "results demo --whole-marks",
    "review demo",
    "compare demo demo/revised-anchors.csv",
    "explain demo 1002",
    "explain demo 1003 --whole-marks",
    "explain demo 100",
  )
  with_demo(() => {
    expected = (run_command(command), read_file("out.csv"))
    if expected.1 is not none { write_file("out.csv", "old") }
    for (path, rows) in huge_course() { add_lines(path, rows) }

    expect (run_command(command), read_file("out.csv")) == expected
  })
}

// Rows for the demo's courses, in any order. One sheet in three has a mistake.
fn any_marks(students: Int) -> Text {
  var rows = List<Text>()
  for student in 0..students {
    id = sim.one_of([student.zero_pad(8), "{student}", "S{student}", "\"Ng, {student}\""])
    for paper in [
      "Maths,algebra,B", "Maths,calculus,A", "Maths,project,A", "English,exam,A", "English,oral,A",
    ] {
      mark = if Sim.below(5) > 0 {
        "{Sim.below(21)}"
      } else {
        sim.one_of(["excused", "absent"]) + ""
      }

      if Sim.below(20) > 0 {
        rows.insert(sim.one_of([rows.size, Sim.below(rows.size + 1)]), "{id},{paper},{mark}\n")
      }
    }
  }

  if not rows.is_empty() and Sim.below(3) == 0 {
    row = rows[Sim.below(rows.size)]
    rows.insert(Sim.below(rows.size + 1), sim.one_of([row + "", "x{row.trim()}999\n"]))
  }

  rows.join("")
}

fn demo_sheet(name: Str) -> Sheet {
  Sheet.decode(name, scenarios.read_file_bytes("demo/{name}") else panic("it's in the demo"))
}

fn plain_result(command: Str) -> CommandResult {
  var courses = scheme.read_courses(
    demo_sheet("courses.csv"),
    demo_sheet("weights.csv"),
    demo_sheet("bands.csv"),
  )
  anchors.add_papers(edit courses, demo_sheet("anchors.csv"))
  cohorts = marks.read_cohorts(courses, demo_sheet("marks.csv")) catch mistake {
    return failure(1, mistake.describe())
  }

  report: Report = match command.cut(' ').0 {
    "results" => :results(:two_places)
    "review" => :review
    else => :changes(anchors.revised(courses, demo_sheet("revised-anchors.csv")))
  }

  var bytes = List<u8>()
  counts = plain_reports.write(
    report,
    courses,
    cohorts,
    panel.no_decisions(courses),
    piece => bytes.extend(piece),
  )
  CommandResult { stdout: bytes.utf8_lossy(), stderr: "{report.summary(counts)}\n" }
}

test "an ordinary file gives the plain version's report, or else its mistake and no rows" (
  students: u8,
) with scenarios {
  rows = any_marks(students % 40)
  with_demo(() => {
    write_marks("demo", rows)
    for command in ["results demo", "review demo", "compare demo demo/revised-anchors.csv"] {
      expect run_command(command) == plain_result(command)
    }
  })
}

test "a second --out is refused, however it's spelt" with scenarios {
  command = each(commands)
  spellings = ["--out ", "--out=", "-o ", "-o"]
  with_demo(() => {
    for one in spellings {
      for other in spellings {
        for line in ["{command} {one}a {other}b", "{one}a {command} {other}b"] {
          ending = run_command(line)
          expect ending.exit_code == 2 and ending.stdout == ""
          expect ending.stderr.contains("--out was given twice")
        }
      }
    }

    expect read_file("a") is none and read_file("b") is none
  })
}
