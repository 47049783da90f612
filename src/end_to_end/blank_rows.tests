// Blank rows are passed over, and no others are.
import sim
import server/scenarios { CommandResult, run_command, write_file }
import ../fixtures { anchors_header, any_blank_cells, marks_header, with_blank_rows }
import ./folders { add_lines, changes_header, commands, demo, english, english_marks }
import ./folders { english_revision, exam_anchors, failure, fullest_command, oral_anchors }
import ./folders { with_demo, with_folder, write_marks }

test "a spreadsheet's blank rows are passed over" with scenarios {
  with_folder(english, english_marks, () => {
    add_lines("f/courses.csv", ",,,,\n")
    add_lines("f/weights.csv", "  \n")
    add_lines("f/bands.csv", ",,\n,,\n")
    write_file("f/anchors.csv", "{anchors_header}{exam_anchors},,,,\n{oral_anchors}")
    write_marks(
      "f",
      ",,,,\n1001,English,exam,A,78\n   \n"
        + "1001,English,oral,A,19\n\"\",\" \",\"\",\"\",\"\"\n1003,English,exam,A,34\n, ,\n"
        + "1003,English,oral,A,17\n,,,,,,,\n",
    )
    expect run_command("results f") == CommandResult {
      stdout: "student,course,mark,band,status,reason\n"
        + "1001,English,78.40,B,graded,\n1003,English,49.87,D,graded,\n",
      stderr: "2 graded, 0 sent to review\n",
    }
  })
}

test "blank rows that end in CRLF are passed over, in a revision too" with scenarios {
  with_folder(english, english_marks, () => {
    write_file("f/marks.csv", "{marks_header}{english_marks},,,,\n".replace("\n", "\r\n"))
    write_file("revised.csv", "{english_revision},,,,\r\n")
    expect run_command("compare f revised.csv") == CommandResult {
      stdout: "{changes_header}1003,English,49.87,D,52.70,C,up\n",
      stderr: "1 would change band, 0 of them down\n",
    }
  })
}

test "a blank row's line is counted, and a row with one cell filled is checked" with scenarios {
  (exam, oral) = ("1001,English,exam,A,78", "1001,English,oral,A,19")
  header = marks_header.trim()
  with_folder(english, english_marks, () => {
    write_file("f/marks.csv", "{header}\n{exam}\n,,,,\n  \n{oral}\n,,,,17\n")
    expect run_command("results f") == failure(1, "marks.csv, line 6: student is blank")

    write_file("f/marks.csv", "{header},note\n{exam},\n,,,,,\n{oral},\n,,,,,late script\n")
    expect run_command("results f") == failure(1, "marks.csv, line 5: student is blank")
  })
}

test "blank rows anywhere below the headers never change an answer" (choice: u8) with scenarios {
  command = commands[Int(choice) % commands.size]
  padded = demo.map(((name, bytes)) => ("demo/{name}", with_blank_rows(bytes.utf8_lossy())))
  with_demo(() => {
    expected = run_command(command)
    for (path, text) in padded { write_file(path, text) }

    expect run_command(command) == expected
  })
}

test "a row with anything in it is never passed over, in any input" (position: u16) with scenarios {
  (name, bytes) = demo[Sim.below(demo.size)]
  var cells = any_blank_cells()
  filled = Sim.below(cells.size)
  cells[filled] =
    sim.one_of(["x", "0", "\t", "\0", "\u{a0}", "\u{feff}", `","`, `""""`, "\"\n\"", ` ""`, `"" `])
  var lines = with_blank_rows(bytes.utf8_lossy()).lines().map(line => "{line}\n")
  at = 1 + Int(position) % lines.size
  lines.insert(at, "{cells.join(",")}\n")
  with_demo(() => {
    write_file("demo/{name}", lines.join(""))
    ending = run_command(fullest_command)
    expect ending.exit_code == 1 and ending.stdout == ""
    expect ending.stderr.contains("{name}, line {at + 1}: ")
  })
}
