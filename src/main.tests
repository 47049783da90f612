// These tests run the real main on a simulated machine that holds the demo folder.
import csv
import io
import sim
import system
import system { FakeDisk }
import server/scenarios { CommandResult, check_all_or_nothing, read_file, run_command }
import server/scenarios { start_command, write_file }
import ./fixtures { anchors_header, any_blank_cells, decisions_header, marks_header }
import ./fixtures { with_blank_rows }
import ./end_to_end/folders { add_lines, changes_header, commands, cut_short, demo, english }
import ./end_to_end/folders { english_marks, english_revision, exam_anchors, failure, folder_files }
import ./end_to_end/folders { meeting_marks, oral_anchors, text_of, two_courses, with_demo }
import ./end_to_end/folders { with_folder, write_decisions, write_marks, write_revision }

// Runs the scene on a simulated machine that has the real main and these files.
pub fn with_main(files: [(Str, [u8])], scene: fn()) {
  scenarios.run(main, autostart: false, files: files, scene)
}

test "a mistake in a revision names its file, which is never overwritten" with scenarios {
  with_demo(() => {
    write_revision("English,oral,A,0,0\nEnglish,oral,A,25,101\n")
    expect run_command("compare demo revised.csv") == failure(
      1,
      "revised.csv, line 3: scaled must be from 0.00 to 100.00, with at most two decimal places",
    )
    expect run_command("compare demo revised.csv -o revised.csv")
      == failure(2, "--out is one of the inputs")
  })
}

test "a mistake in the input stops the run, and leaves the old results" with scenarios {
  with_demo(() => {
    write_file("results.csv", "old")
    write_marks("demo", "1,Maths,project,A,20\n2,Maths,project,A,21\n")
    expect run_command("results demo -o results.csv") == failure(
      1,
      "marks.csv, line 3: mark must be a whole number from 0 to 20, excused or absent",
    )
    expect read_file("results.csv") == "old"
  })
}

test "a name that was saved as Windows-1252 is a mistake on its line" with scenarios {
  with_demo(() => {
    rows = text_of("demo/marks.csv")
    write_file("demo/marks.csv", concat([rows, "Zo", [0xeb], ",English,oral,A,3\n"]))
    expect run_command("results demo") == failure(1, "marks.csv, line 24: it isn't UTF-8 text")
  })
}

test "a stray byte anywhere in any input is a mistake on its line" (position: u16, byte: u8)
    with scenarios {
  (name, text) = demo[Sim.below(demo.size)]
  at = Int(position) % (text.size + 1)
  line = text[..at].split('\n').count()

  // The demo is ASCII, so a high byte is never UTF-8. A comma may leave a header valid.
  var bytes = copy text
  bytes.insert(at, if line > 1 and byte < 64 { ',' } else { byte | 0x80 })
  with_demo(() => {
    write_file("demo/{name}", bytes)
    ending = run_command("compare demo demo/revised-anchors.csv")
    expect ending.exit_code == 1 and ending.stdout == ""
    expect ending.stderr.contains("{name}, line {line}: ")
  })
}

test "files that can't be read or written" with scenarios {
  with_demo(() => {
    expect run_command("results x") == failure(2, "\"x/courses.csv\": no such file or folder")
    expect run_command("results demo -o demo/marks.csv") == failure(2, "--out is one of the inputs")
    expect run_command("results demo -o x/results.csv").exit_code == 3
  })
}

test "an --out that can't be looked at is output that can't be written" with scenarios {
  with_demo(() => {
    scenarios.main_host().edit_disk(disk => { disk.denied = ["private.csv"] })
    expect run_command("results demo -o private.csv")
      == failure(3, "the output wasn't written: \"private.csv\": access is denied")
  })
}

test "the exit code says whether an input or the output was at fault" with scenarios {
  command = each(commands)
  with_demo(() => {
    write_file("out.csv", "old")
    scenarios.main_host().edit_disk(disk => { disk.denied = ["private.csv"] })
    for out in ["private.csv", "demo", "missing/out.csv", "out.csv/inside", "x".repeat(300)] {
      expect run_command("{command} -o {out}").exit_code == 3
    }

    for name in folder_files {
      scenarios.main_host().edit_disk(disk => { disk.denied = ["demo/{name}"] })
      expect run_command("{command} -o out.csv").exit_code == 2
    }

    scenarios.main_host().edit_disk(disk => { (disk.denied, disk.free_bytes) = ([], 0) })
    expect run_command("{command} -o out.csv").exit_code == 3
    expect read_file("out.csv") == "old"
  })
}

test "no command overwrites any of its inputs" with scenarios {
  command = each(commands)
  with_demo(() => {
    for (name, bytes) in demo {
      if name == "revised-anchors.csv" and not command.contains(name) { continue }
      expect run_command("{command} -o demo/../demo/{name}")
        == failure(2, "--out is one of the inputs")
      expect read_file("demo/{name}") == bytes.utf8_lossy()
    }
  })
}

test "whatever fails, the saved results are the old ones or the new ones" with scenarios {
  with_demo(() => {
    write_file("results.csv", "old")
    check_all_or_nothing("results demo -o results.csv")
  })
}

// Runs the command once for each of its file operations, and rewrites the file just before that
// one. Returns how the runs end, without repeats.
fn endings_if_rewritten(
  command: Str,
  path: Str,
  old_text: Str,
  new_text: Str,
) -> List<CommandResult> {
  var endings = List<CommandResult>()
  loop {
    write_file(path, old_text)
    (ending, rewrite) = sim.pause_at_file_operation(
      endings.size + 1,
      1m,
      () => run_command(command),
      _ => write_file(path, new_text),
    )

    endings.push(ending)
    if rewrite is none { break }
  }

  endings.dedup()
  endings
}

test "marks that are still being written give no results" with scenarios {
  with_demo(() => {
    text = text_of("demo/marks.csv")
    endings =
      endings_if_rewritten("results demo", "demo/marks.csv", text, "{text}1006,English,oral,A,3\n")
    expect endings.map(ending => ending.exit_code) == [0, 2, 0]
  })
}

test "any input that grows or shrinks as it's read stops the run" with scenarios {
  path = "demo/{each(demo.map(file => file.0))}"
  command = "compare demo demo/revised-anchors.csv"
  with_demo(() => {
    usual = run_command(command)
    text = text_of(path)
    expect endings_if_rewritten(command, path, "{text}\n", text + each("", "\n\n"))
      == [usual, failure(2, "{io.error(system.any_path(path), :changed)}"), usual]
  })
}

test "so do marks that change under the plain reader" with scenarios {
  with_demo(() => {
    // The fast reader gives up on a last row that's half written, so there are two readings.
    text = text_of("demo/marks.csv")
    endings = endings_if_rewritten("results demo", "demo/marks.csv", text[..text.size - 9], text)
    expect endings.map(ending => ending.exit_code) == [0, 2, 0, 2, 1]
  })
}

test "a reader that goes away ends the tool with 141" with scenarios {
  with_demo(() => {
    process = start_command("results demo")
    process.close_output()
    expect process.wait_for_exit(1m) == 141
  })
}

// The rows to add to each file for a course that's too much to pack. One of its components has 512
// long papers, and the other 1,024 take a word each.
fn huge_course() -> List<(Text, Text)> {
  small = List.filled_by(1024, at => "Huge,part{at}")
  papers = small.map(part => "{part},A") + List.filled_by(512, at => "Huge,last,v{at}")
  [
    ("demo/courses.csv", "Huge,100,own_average,50,1\n"),
    ("demo/bands.csv", "Huge,pass,0\n"),
    ("demo/weights.csv", small.map(part => "{part},0.09\n").join("") + "Huge,last,7.84\n"),
    ("demo/anchors.csv", papers.map(paper => "{paper},0,0\n{paper},65535,100\n").join("")),
  ]
}

fn disk_with_demo(extra: [(Text, Text)] = []) -> FakeDisk {
  var disk = FakeDisk.new()
  for (name, bytes) in demo { disk.files["demo/{name}"] = copy bytes }
  for (path, rows) in extra { disk.files[path].extend(rows) }

  disk
}

test "a file is packed, and reads the same if one call to the disk fails"
    with Fs, Disk, FileInfo, FileControl = disk_with_demo() {
  courses = read_courses("demo")
  :packed(register) = read_marks(courses, "demo/marks.csv") else panic("a valid file is packed")
  var left_plain = 0
  for call in 0..12 {
    Fs.failing_calls = [call]
    match read_marks(courses, "demo/marks.csv") {
      :packed(again) => expect again.unpack() == register.unpack()
      :plain(cohorts) => {
        expect cohorts == register.unpack()
        left_plain += 1
      }
    }
  }

  expect left_plain > 0
}

test "the huge course is left plain"
    with Fs, Disk, FileInfo, FileControl = disk_with_demo(huge_course()) {
  expect read_marks(read_courses("demo"), "demo/marks.csv") is :plain(_)
}

test "each command gives the same from marks that are left plain" with scenarios {
  set_time_limit(120s)
  command = each(
    "results demo",
    "results demo -o out.csv",
    "results demo --whole-marks",
    "review demo",
    "compare demo demo/revised-anchors.csv",
    "explain demo 1002",
    "explain demo 1003 --whole-marks",
    "explain demo 100",
  )
  with_demo(() => {
    expected = (run_command(command), read_file("out.csv"))
    if expected.1 is not none { write_file("out.csv", "old") }
    for (path, rows) in huge_course() { add_lines(path, rows) }

    expect (run_command(command), read_file("out.csv")) == expected
  })
}

// Rows for the demo's courses, in any order. One sheet in three has a mistake.
fn any_marks(students: Int) -> Text {
  var rows = List<Text>()
  for student in 0..students {
    id = sim.one_of([student.zero_pad(8), "{student}", "S{student}", "\"Ng, {student}\""])
    for paper in [
      "Maths,algebra,B", "Maths,calculus,A", "Maths,project,A", "English,exam,A", "English,oral,A",
    ] {
      mark = if Sim.below(5) > 0 {
        "{Sim.below(21)}"
      } else {
        sim.one_of(["excused", "absent"]) + ""
      }

      if Sim.below(20) > 0 {
        rows.insert(sim.one_of([rows.size, Sim.below(rows.size + 1)]), "{id},{paper},{mark}\n")
      }
    }
  }

  if not rows.is_empty() and Sim.below(3) == 0 {
    row = rows[Sim.below(rows.size)]
    rows.insert(Sim.below(rows.size + 1), sim.one_of([row + "", "x{row.trim()}999\n"]))
  }

  rows.join("")
}

fn demo_sheet(name: Str) -> Sheet {
  Sheet.decode(name, scenarios.read_file_bytes("demo/{name}") else panic("it's in the demo"))
}

fn plain_result(command: Str) -> CommandResult {
  var courses = scheme.read_courses(
    demo_sheet("courses.csv"),
    demo_sheet("weights.csv"),
    demo_sheet("bands.csv"),
  )
  anchors.add_papers(edit courses, demo_sheet("anchors.csv"))
  cohorts = marks.read_cohorts(courses, demo_sheet("marks.csv")) catch mistake {
    return failure(1, mistake.describe())
  }

  report: Report = match command.cut(' ').0 {
    "results" => :results(:two_places)
    "review" => :review
    else => :changes(anchors.revised(courses, demo_sheet("revised-anchors.csv")))
  }

  var bytes = List<u8>()
  counts = plain_reports.write(
    report,
    courses,
    cohorts,
    panel.no_decisions(courses),
    piece => bytes.extend(piece),
  )
  CommandResult { stdout: bytes.utf8_lossy(), stderr: "{report.summary(counts)}\n" }
}

test "an ordinary file gives the plain version's report, or else its mistake and no rows" (
  students: u8,
) with scenarios {
  rows = any_marks(students % 40)
  with_demo(() => {
    write_marks("demo", rows)
    for command in ["results demo", "review demo", "compare demo demo/revised-anchors.csv"] {
      expect run_command(command) == plain_result(command)
    }
  })
}

test "the demo is refused if it's cut inside a mark or an anchor" with scenarios {
  with_demo(() => {
    whole = text_of("demo/marks.csv")
    write_file("demo/marks.csv", whole.lines()[..6].join("\n").trim_suffix("9"))
    expect run_command("results demo") == cut_short("marks.csv", 6)

    write_file("demo/marks.csv", whole)
    write_file("demo/anchors.csv", text_of("demo/anchors.csv").trim_suffix("0\n"))
    expect run_command("results demo") == cut_short("anchors.csv", 18)
  })
}

test "each command refuses a file that was cut short" with scenarios {
  with_folder(english, english_marks, () => {
    write_file("revised.csv", english_revision.trim_suffix("\n"))
    expect run_command("compare f revised.csv") == cut_short("revised.csv", 4)

    write_marks("f", english_marks.trim_suffix("7\n"))
    expect run_command("results f") == cut_short("marks.csv", 5)

    write_marks("f", "1001,English,exam,A,780\n\n1001,\"Engl")
    expect run_command("review f") == cut_short("marks.csv", 4)

    write_marks("f", english_marks)
    write_file("f/anchors.csv", anchors_header + english.anchors.trim_suffix("0\n"))
    expect run_command("explain f 1001") == cut_short("anchors.csv", 6)
  })
}

test "a cut inside any line of any input is its first mistake, and nothing is written" (
  position: u16,
) with scenarios {
  (name, whole) = demo[Sim.below(demo.size)]
  text = concat([
    sim.one_of(["", "\u{feff}"]),
    whole.replace("\n", sim.one_of(["\n", "\r\n"])),
    sim.one_of(["", "", "    \n", "nonsense\n\"Zoë\n€\",€\n"]),
  ])
  sizes = List.filled_by(text.size, at => text.size - at).filter(size => text[size - 1] != '\n')

  // Half of the cuts are near the end, where what's left is most often valid.
  left = text[..sizes[Int(position) % sim.one_of([12, sizes.size])]]
  is_revision = name == "revised-anchors.csv"
  expected = cut_short(if is_revision { "demo/{name}" } else { name }, left.split('\n').count())
  with_demo(() => {
    write_file("demo/{name}", left)
    write_file("out.csv", "old")
    for command in commands {
      if is_revision and not command.contains(name) { continue }
      expect run_command(command) == expected
      expect run_command("{command} -o out.csv") == expected
    }

    expect read_file("out.csv") == "old"
  })
}

test "a spreadsheet's blank rows are passed over" with scenarios {
  with_folder(english, english_marks, () => {
    add_lines("f/courses.csv", ",,,,\n")
    add_lines("f/weights.csv", "  \n")
    add_lines("f/bands.csv", ",,\n,,\n")
    write_file("f/anchors.csv", "{anchors_header}{exam_anchors},,,,\n{oral_anchors}")
    write_marks(
      "f",
      ",,,,\n1001,English,exam,A,78\n   \n"
        + "1001,English,oral,A,19\n\"\",\" \",\"\",\"\",\"\"\n1003,English,exam,A,34\n, ,\n"
        + "1003,English,oral,A,17\n,,,,,,,\n",
    )
    expect run_command("results f") == CommandResult {
      stdout: "student,course,mark,band,status,reason\n"
        + "1001,English,78.40,B,graded,\n1003,English,49.87,D,graded,\n",
      stderr: "2 graded, 0 sent to review\n",
    }
  })
}

test "blank rows that end in CRLF are passed over, in a revision too" with scenarios {
  with_folder(english, english_marks, () => {
    write_file("f/marks.csv", "{marks_header}{english_marks},,,,\n".replace("\n", "\r\n"))
    write_file("revised.csv", "{english_revision},,,,\r\n")
    expect run_command("compare f revised.csv") == CommandResult {
      stdout: "{changes_header}1003,English,49.87,D,52.70,C,up\n",
      stderr: "1 would change band, 0 of them down\n",
    }
  })
}

test "a blank row's line is counted, and a row with one cell filled is checked" with scenarios {
  (exam, oral) = ("1001,English,exam,A,78", "1001,English,oral,A,19")
  header = marks_header.trim()
  with_folder(english, english_marks, () => {
    write_file("f/marks.csv", "{header}\n{exam}\n,,,,\n  \n{oral}\n,,,,17\n")
    expect run_command("results f") == failure(1, "marks.csv, line 6: student is blank")

    write_file("f/marks.csv", "{header},note\n{exam},\n,,,,,\n{oral},\n,,,,,late script\n")
    expect run_command("results f") == failure(1, "marks.csv, line 5: student is blank")
  })
}

test "blank rows anywhere below the headers never change an answer" (choice: u8) with scenarios {
  command = commands[Int(choice) % commands.size]
  padded = demo.map(((name, bytes)) => ("demo/{name}", with_blank_rows(bytes.utf8_lossy())))
  with_demo(() => {
    expected = run_command(command)
    for (path, text) in padded { write_file(path, text) }

    expect run_command(command) == expected
  })
}

test "a row with anything in it is never passed over, in any input" (position: u16) with scenarios {
  (name, bytes) = demo[Sim.below(demo.size)]
  var cells = any_blank_cells()
  filled = Sim.below(cells.size)
  cells[filled] =
    sim.one_of(["x", "0", "\t", "\0", "\u{a0}", "\u{feff}", `","`, `""""`, "\"\n\"", ` ""`, `"" `])
  var lines = with_blank_rows(bytes.utf8_lossy()).lines().map(line => "{line}\n")
  at = 1 + Int(position) % lines.size
  lines.insert(at, "{cells.join(",")}\n")
  with_demo(() => {
    write_file("demo/{name}", lines.join(""))
    ending = run_command("compare demo demo/revised-anchors.csv")
    expect ending.exit_code == 1 and ending.stdout == ""
    expect ending.stderr.contains("{name}, line {at + 1}: ")
  })
}

test "a second --out is refused, however it's spelt" with scenarios {
  command = each(commands)
  spellings = ["--out ", "--out=", "-o ", "-o"]
  with_demo(() => {
    for one in spellings {
      for other in spellings {
        for line in ["{command} {one}a {other}b", "{one}a {command} {other}b"] {
          ending = run_command(line)
          expect ending.exit_code == 2 and ending.stdout == ""
          expect ending.stderr.contains("--out was given twice")
        }
      }
    }

    expect read_file("a") is none and read_file("b") is none
  })
}

const open_quote = "a quote isn't closed, or a cell has a line break"

test "ditto marks don't swallow a row" with scenarios {
  decision_rows = """
    1004,Maths,,,award,62.5,re-read
    1003,Maths,49.68,D,raise,,"
    1003,English,49.80,D,raise,,"

    """
  commented_marks = """
    {marks_header.trim()},comment
    1003,Maths,algebra,A,39,late
    1003,Maths,calculus,A,27,"
    1003,Maths,project,A,10,"
    1004,Maths,algebra,,excused,
    1004,Maths,calculus,,excused,
    1004,Maths,project,A,18,
    1003,English,exam,A,50,
    1003,English,oral,A,7,
    1003,English,essay,A,26,

    """
  with_folder(two_courses, meeting_marks, () => {
    write_decisions(decision_rows)
    expect run_command("results f --decisions panel.csv")
      == failure(1, "panel.csv, line 3: {open_quote}")

    write_file("f/marks.csv", commented_marks)
    expect run_command("review f") == failure(1, "marks.csv, line 3: {open_quote}")
  })
}

test "a quote that's left open in any cell of any input is a mistake on its line" (position: u16)
    with scenarios {
  name = sim.one_of(demo.map(file => "{file.0}") + ["panel.csv"])
  with_demo(() => {
    write_file("demo/panel.csv", "{decisions_header}1003,Maths,,,,,\n1003,English,,,,,\n")
    var rows = csv.rows(text_of("demo/{name}"), ',')
    if Sim.below(2) == 0 {
      for edit row in rows { row.push("comment") }
    }

    // It's closed in the same column of a later row, or never.
    (at, column) = (Int(position) % rows.size, fixtures.up_to(rows[0].size - 1))
    rows[at][column].insert(0, "\"")
    if edit rows.get(at + 1 + Sim.below(3)) is some(later) { later[column].add("\"") }

    ending = sim.one_of(["\n", "\r\n"])
    write_file("demo/{name}", rows.map(row => row.join(",") + ending).join(""))
    file = if folder_files.has(name) { name } else { "demo/{name}" }
    expect run_command("compare demo demo/revised-anchors.csv --decisions demo/panel.csv")
      == failure(1, "{file}, line {at + 1}: {open_quote}")
  })
}

test "an invisible character doesn't make another student" with scenarios {
  exported = """
    \u{feff}{marks_header.trim()}
    Zoë Li,Maths,algebra,A,40
    Zoë Li,Maths,calculus,A,30
    Zoë Li,Maths,project,A,10
    1003,Maths,algebra,A,39
    1003,Maths,calculus,A,27
    1003,Maths,project,A,10

    """
  with_folder(two_courses, "", () => {
    write_file("f/marks.csv", exported)
    expect run_command("results f").stderr == "2 graded, 0 sent to review\n"
    for (id, code) in [("\u{feff}1003", "FEFF"), ("1003\u{a0}", "00A0")] {
      write_file("f/marks.csv", "{exported}{id},Maths,algebra,A,45\n")
      expect run_command("results f")
        == failure(1, "marks.csv, line 8: student has an invisible character, U+{code}")
    }
  })
}
