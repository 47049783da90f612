import sim
import ./fixtures { course_out_of, sample_courses }

const header = "student,course,component,version,mark\n"

// The last course takes two words for each student.
fn courses() -> List<Course> { sample_courses() + [course_out_of(List.filled(5, [999]))] }

fn read_in_pieces(text: [u8], parts: Int, most: Int) -> List<Cohort>? {
  division = Division { parts, block_size: most }
  read_divided(courses(), text.size, division, (at, edit into) => copy_out(text, at, edit into))
    .map(register => register.unpack())
}

fn read_plainly(text: [u8]) -> List<Cohort>? {
  marks.read_cohorts(courses(), Sheet { file: "", text: try text.utf8() }) catch _ { none }
}

// However it's divided, it reads a valid sheet by itself, and gives up on any other.
fn expect_same_as_plain(text: [u8], size: u8) {
  expect read_in_pieces(text, 1 + Sim.below(4), 1 + Int(size)) == read_plainly(text)
}

const papers = [
  "Maths,exam,A", "Maths,project,A", " Art , folio , A ", "Long,part0,v0", "\"Long\",part4,v0",
]

fn any_valid_sheet(students: Int) -> Text {
  var rows = List<Text>()
  for student in 0..students {
    id = sim.one_of(["{student}", "\"{student}\"", "é{student}", "\"a,\n\"\"{student}\""])
    for paper in papers {
      mark = sim.one_of(["{Sim.below(21)}", " 07", "excused", "absent"])
      if Sim.below(5) > 0 {
        rows.insert(rows.size - Sim.below(min(rows.size, 4) + 1), "{mark},{paper},note,{id}")
      }
    }
  }

  start = sim.one_of(["", "\u{feff}"]) + sim.one_of(["", "", "\n\r\n"])
  (["{start}mark,course,component,version,,student"] + rows).join(sim.one_of([
    "\n", "\r\n", "\n\n",
  ])) + sim.one_of(["", "\n"])
}

test "valid sheets are read in pieces, with no help from the plain reader" (
  students: u8,
  size: u8,
) {
  text = any_valid_sheet(students % 20)
  expect read_plainly(text) is not none
  expect read_sheet(courses(), Sheet { file: "", text }) is not none
  expect_same_as_plain(text, size)
}

test "a damaged sheet is read as the plain reader reads it" (position: u16, size: u8) {
  var bytes = copy any_valid_sheet(5).bytes
  at = Int(position) % bytes.size
  if Sim.below(5) == 0 { bytes.truncate(at) } else { bytes[at] = sim.one_of(" ,\"\r\n019AB".bytes) }
  expect_same_as_plain(bytes, size)
  expect_same_as_plain(bytes.utf8_lossy(), size)
}

test "a second mark is noticed, in the same part or another" {
  between = each("", "2,Art,folio,A,5\n")
  text = "{header}1,Art,folio,A,5\n{between}1,Art,folio,{each(",excused", "A,5")}\n"
  expect read_in_pieces(text, each(1, 4), 1000) is none
}

test "a byte-order mark inside the file is part of an id" {
  text = "{header}1,Art,folio,A,5\n\u{feff}1,Art,folio,A,5\n"
  expect read_in_pieces(text, each(1, 4), each(1, 1000)) == read_plainly(text)
  expect read_plainly(text) is not none
}

test "odd ends of a file" {
  text = "{header}1,Art,folio,A,5{each("\r", "\n\r", "\r\r\n", "\n ", "\n\"\"", "\n,,,,", ",")}"
  expect read_in_pieces(text, 1, each(1, 1000)) == read_plainly(text)
}

test "a file that has shrunk is left to the plain reader" {
  text = "{header}{"\n".repeat(1000)}"
  expect read(courses(), text.size, (at, edit into) => {
    if at == 0 { copy_out(text, at, edit into) } else { 0 }
  }) is none
}
