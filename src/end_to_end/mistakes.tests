// A mistake in any input stops the run before anything is written, and says where it is.
import csv
import sim
import server/scenarios { read_file, run_command, write_file }
import ../fixtures { anchors_header, marks_header, up_to }
import ./folders { Scheme, adjusted_english, commands, cut_short, demo, english, english_marks }
import ./folders { english_revision, failure, folder_files, fullest_command, meeting_marks }
import ./folders { oral_anchors, text_of, two_courses, with_demo, with_folder, write_decisions }
import ./folders { write_marks, write_revision }

const open_quote = "a quote isn't closed, or a cell has a line break"
const one_student = "1,English,exam,A,60\n1,English,oral,A,20\n"

test "a mistake in the input stops the run, and leaves the old results" with scenarios {
  with_demo(() => {
    write_file("results.csv", "old")
    write_marks("demo", "1,Maths,project,A,20\n2,Maths,project,A,21\n")
    expect run_command("results demo -o results.csv") == failure(
      1,
      "marks.csv, line 3: mark must be a whole number from 0 to 20, excused or absent",
    )
    expect read_file("results.csv") == "old"
  })
}

test "a mistake in a revision names its file, which is never overwritten" with scenarios {
  with_demo(() => {
    write_revision("English,oral,A,0,0\nEnglish,oral,A,25,101\n")
    expect run_command("compare demo revised.csv") == failure(
      1,
      "revised.csv, line 3: scaled must be from 0.00 to 100.00, with at most two decimal places",
    )
    expect run_command("compare demo revised.csv -o revised.csv")
      == failure(2, "--out is one of the inputs")
  })
}

test "a name that was saved as Windows-1252 is a mistake on its line" with scenarios {
  with_demo(() => {
    rows = text_of("demo/marks.csv")
    write_file("demo/marks.csv", concat([rows, "Zo", [0xeb], ",English,oral,A,3\n"]))
    expect run_command("results demo") == failure(1, "marks.csv, line 24: it isn't UTF-8 text")
  })
}

test "a stray byte anywhere in any input is a mistake on its line" (position: u16, byte: u8)
    with scenarios {
  (name, text) = demo[Sim.below(demo.size)]
  at = Int(position) % (text.size + 1)
  line = text[..at].split('\n').count()

  // The demo is ASCII, so a high byte is never UTF-8. A comma may leave a header valid.
  var bytes = copy text
  bytes.insert(at, if line > 1 and byte < 64 { ',' } else { byte | 0x80 })
  with_demo(() => {
    write_file("demo/{name}", bytes)
    ending = run_command(fullest_command)
    expect ending.exit_code == 1 and ending.stdout == ""
    expect ending.stderr.contains("{name}, line {line}: ")
  })
}

test "the demo is refused if it's cut inside a mark or an anchor" with scenarios {
  with_demo(() => {
    whole = text_of("demo/marks.csv")
    write_file("demo/marks.csv", whole.lines()[..6].join("\n").trim_suffix("9"))
    expect run_command("results demo") == cut_short("marks.csv", 6)

    write_file("demo/marks.csv", whole)
    write_file("demo/anchors.csv", text_of("demo/anchors.csv").trim_suffix("0\n"))
    expect run_command("results demo") == cut_short("anchors.csv", 18)
  })
}

test "each command refuses a file that was cut short" with scenarios {
  with_folder(english, english_marks, () => {
    write_file("revised.csv", english_revision.trim_suffix("\n"))
    expect run_command("compare f revised.csv") == cut_short("revised.csv", 4)

    write_marks("f", english_marks.trim_suffix("7\n"))
    expect run_command("results f") == cut_short("marks.csv", 5)

    write_marks("f", "1001,English,exam,A,780\n\n1001,\"Engl")
    expect run_command("review f") == cut_short("marks.csv", 4)

    write_marks("f", english_marks)
    write_file("f/anchors.csv", anchors_header + english.anchors.trim_suffix("0\n"))
    expect run_command("explain f 1001") == cut_short("anchors.csv", 6)
  })
}

test "a cut inside any line of any input is its first mistake, and nothing is written" (
  position: u16,
) with scenarios {
  (name, whole) = demo[Sim.below(demo.size)]
  text = concat([
    sim.one_of(["", "\u{feff}"]),
    whole.replace("\n", sim.one_of(["\n", "\r\n"])),
    sim.one_of(["", "", "    \n", "nonsense\n\"Zoë\n€\",€\n"]),
  ])
  sizes = List.filled_by(text.size, at => text.size - at).filter(size => text[size - 1] != '\n')

  // Half of the cuts are near the end, where what's left is most often valid.
  left = text[..sizes[Int(position) % sim.one_of([12, sizes.size])]]
  is_named = not folder_files.has(name)
  expected = cut_short(if is_named { "demo/{name}" } else { name }, left.split('\n').count())
  with_demo(() => {
    write_file("demo/{name}", left)
    write_file("out.csv", "old")
    for command in commands + [fullest_command] {
      if is_named and not command.contains(name) { continue }
      expect run_command(command) == expected
      expect run_command("{command} -o out.csv") == expected
    }

    expect read_file("out.csv") == "old"
  })
}

test "ditto marks don't swallow a row" with scenarios {
  decision_rows = """
    1004,Maths,,,award,62.5,re-read
    1003,Maths,49.68,D,raise,,"
    1003,English,49.80,D,raise,,"

    """
  commented_marks = """
    {marks_header.trim()},comment
    1003,Maths,algebra,A,39,late
    1003,Maths,calculus,A,27,"
    1003,Maths,project,A,10,"
    1004,Maths,algebra,,excused,
    1004,Maths,calculus,,excused,
    1004,Maths,project,A,18,
    1003,English,exam,A,50,
    1003,English,oral,A,7,
    1003,English,essay,A,26,

    """
  with_folder(two_courses, meeting_marks, () => {
    write_decisions(decision_rows)
    expect run_command("results f --decisions panel.csv")
      == failure(1, "panel.csv, line 3: {open_quote}")

    write_file("f/marks.csv", commented_marks)
    expect run_command("review f") == failure(1, "marks.csv, line 3: {open_quote}")
  })
}

test "a quote that's left open in any cell of any input is a mistake on its line" (position: u16)
    with scenarios {
  (name, _) = demo[Sim.below(demo.size)]
  with_demo(() => {
    var rows = csv.rows(text_of("demo/{name}"), ',')
    if Sim.below(2) == 0 {
      for edit row in rows { row.push("comment") }
    }

    // It's closed in the same column of a later row, or never.
    (at, column) = (Int(position) % rows.size, up_to(rows[0].size - 1))
    rows[at][column].insert(0, "\"")
    if edit rows.get(at + 1 + Sim.below(3)) is some(later) { later[column].add("\"") }

    ending = sim.one_of(["\n", "\r\n"])
    write_file("demo/{name}", rows.map(row => row.join(",") + ending).join(""))
    file = if folder_files.has(name) { name } else { "demo/{name}" }
    expect run_command(fullest_command) == failure(1, "{file}, line {at + 1}: {open_quote}")
  })
}

test "an invisible character doesn't make another student" with scenarios {
  exported = """
    \u{feff}{marks_header.trim()}
    Zoë Li,Maths,algebra,A,40
    Zoë Li,Maths,calculus,A,30
    Zoë Li,Maths,project,A,10
    1003,Maths,algebra,A,39
    1003,Maths,calculus,A,27
    1003,Maths,project,A,10

    """
  with_folder(two_courses, "", () => {
    write_file("f/marks.csv", exported)
    expect run_command("results f").stderr == "2 graded, 0 sent to review\n"
    for (id, code) in [("\u{feff}1003", "FEFF"), ("1003\u{a0}", "00A0")] {
      write_file("f/marks.csv", "{exported}{id},Maths,algebra,A,45\n")
      expect run_command("results f")
        == failure(1, "marks.csv, line 8: student has an invisible character, U+{code}")
    }
  })
}

test "an open quote is reported ahead of its line's extra cells" with scenarios {
  mark_rows = "{one_student},,,,,,\n2,English,exam,A,70,late,\"see note\n2,English,oral,A,20\n"
  with_folder(adjusted_english, mark_rows, () => {
    expect run_command("review f") == failure(1, "marks.csv, line 5: {open_quote}")
  })
}

test "a second mark is a mistake, even if it agrees with the first" with scenarios {
  mark_rows = "{one_student}2,English,exam,A,70\n2,English,oral,A,20\n1,English,exam,A,60\n"
  with_folder(adjusted_english, mark_rows, () => {
    expect run_command("results f")
      == failure(1, "marks.csv, line 6: 1 already has a mark for this component")
  })
}

test "anchors that fall by even 0.01 are a mistake on that line" with scenarios {
  falling = "English,exam,A,0,0\nEnglish,exam,A,50,60\nEnglish,exam,A,51,59.99\n"
    + "English,exam,A,100,100\n"
  with_folder(Scheme { ..adjusted_english, anchors: falling + oral_anchors }, one_student, () => {
    expect run_command("results f") == failure(
      1,
      "anchors.csv, line 4: English exam version A would scale a raw mark of 51 below a lower one",
    )
  })
}

test "a revision that changes a paper's full marks is a mistake" with scenarios {
  with_folder(adjusted_english, one_student, () => {
    write_revision("English,oral,A,0,0\nEnglish,oral,A,24,100\n")
    expect run_command("compare f revised.csv") == failure(
      1,
      "revised.csv: English oral version A is out of 25, so its last anchor must be there",
    )
  })
}
