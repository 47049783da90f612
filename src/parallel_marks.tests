import sim
import ./fixtures { sample_courses }

// Whatever the chunk size, it reads a valid sheet by itself, and gives up on any other.
fn expect_same_as_plain(text: Str, chunk_size: Size) {
  courses = sample_courses()
  expected: List<Cohort>? = marks.read_cohorts(courses, Sheet { file: "", text }) catch _ { none }
  found: List<Cohort>? = read_in_chunks(courses, text, chunk_size) catch _ { none }
  expect found == expected
}

fn any_valid_sheet(students: Int) -> Text {
  var rows = List<Text>()
  for student in 0..students {
    id = sim.one_of(["{student}", "\"{student}\"", "é{student}", "\"a,\n\"\"{student}\""])
    for paper in ["Maths,exam,A", "Maths,project,A", " Art , folio , A "] {
      mark = sim.one_of(["{Sim.below(21)}", " 07", "excused", "absent"])
      if Sim.below(5) > 0 {
        rows.insert(rows.size - Sim.below(min(rows.size, 4) + 1), "{mark},{paper},note,{id}")
      }
    }
  }

  header = "{sim.one_of(["", "\u{feff}"])}mark,course,component,version,,student"
  ([header] + rows).join(sim.one_of(["\n", "\r\n", "\n\n"])) + sim.one_of(["", "\n"])
}

test "valid sheets are read in chunks, with no help from the plain reader" (
  students: u8,
  size: u8,
) {
  text = any_valid_sheet(students % 20)
  expect read_in_chunks(sample_courses(), text, 1 + Int(size))
    == marks.read_cohorts(sample_courses(), Sheet { file: "", text })
}

test "a damaged sheet is read as the plain reader reads it" (position: u16, size: u8) {
  var bytes = copy any_valid_sheet(5).bytes
  at = Int(position) % bytes.size
  if Sim.below(5) == 0 { bytes.truncate(at) } else { bytes[at] = sim.one_of(" ,\"\r\n019AB".bytes) }
  expect_same_as_plain(bytes.utf8_lossy(), 1 + Int(size))
}

test "a second mark is noticed, in the same chunk or another" {
  rows = "1,Art,folio,A,5\n2,Art,folio,A,5\n1,Art,folio,,excused\n"
  text = "student,course,component,version,mark\n{rows}"
  expect read_in_chunks(sample_courses(), text, each(1, 1000)) fails GaveUp {}
}

test "a byte-order mark inside the file is left to the plain reader" {
  text = "student,course,component,version,mark\n1,Art,folio,A,5\n\u{feff}2,Art,folio,A,5\n"
  expect read_in_chunks(sample_courses(), text, 1) fails GaveUp {}
}
