import sim
import ./fixtures { all_texts, course_out_of, marks_header, sample_courses, up_to, with_blank_rows }
import ./marks { Cohort }

// The last course takes two words for each student.
fn courses() -> List<Course> { sample_courses() + [course_out_of(List.filled(5, [999]))] }

fn read_in_pieces(text: [u8], count: Int, most: Int) -> List<Cohort>? {
  division = Division { cores: count, least_part: 1 + text.size / 8, block_size: most }
  read_divided(courses(), text.size, division, (at, edit into) => copy_out(text, at, edit into))
    .map(register => register.unpack())
}

fn read_plainly(text: [u8]) -> List<Cohort>? {
  marks.read_cohorts(courses(), Sheet.decode("", copy text)) catch _ { none }
}

// However it's divided, it reads a valid sheet by itself, and gives up on any other.
fn expect_same_as_plain(text: [u8], size: u8) {
  expect read_in_pieces(text, 1 + Sim.below(4), 1 + Int(size)) == read_plainly(text)

  // This call tries the claim on `read`.
  _ = read(courses(), text.size, (at, edit into) => copy_out(text, at, edit into))
}

const papers = [
  "Maths,exam,A", "Maths,project,A", " Art , folio , A ", "Long,part0,v0", "\"Long\",part4,v0",
]

fn any_valid_sheet(students: Int) -> Text {
  var rows = List<Text>()
  for student in 0..students {
    id = sim.one_of(["{student}", "\"{student}\"", "é{student}", "\"a,\"\"{student}\""])
    for paper in papers {
      mark = sim.one_of(["{Sim.below(21)}", " 07", "excused", "absent"])
      if Sim.below(5) > 0 {
        rows.insert(rows.size - Sim.below(min(rows.size, 4) + 1), "{mark},{paper},note,{id}")
      }
    }
  }

  start = sim.one_of(["", "\u{feff}"]) + sim.one_of(["", "", "\n\r\n"])
  (["{start}mark,course,component,version,,student"] + rows).join(sim.one_of([
    "\n", "\r\n", "\n\n",
  ])) + sim.one_of(["\n", "\r\n"])
}

// Rows as a program writes them, with a few that are valid but not of the usual kind.
fn any_usual_sheet(students: Int) -> Text {
  digits = sim.one_of([1, 2, 5, 7, 8, 8, 8, 9])
  ending = sim.one_of(["\n", "\r\n"])
  var rows = List<Text>()
  for student in 0..students {
    id = (student * sim.one_of([1, 100, 100, 100]) % 100 + student * 100).zero_pad(digits)
    for (paper, full_marks) in [
      ("Maths,exam,B", 70),
      ("Maths,project,A", 20),
      ("Long,part4,v0", 999),
    ] {
      raw = up_to(full_marks)
      row = match Sim.below(20) {
        0 => continue
        1 => "{id},{paper},excused"
        2 => "{id},{paper},absent"
        3 => "{id},{paper.cut_last(',').0},{sim.one_of(["", "?"])},excused"
        4 => "{id},{paper},{raw.zero_pad(1 + Sim.below(6))}"
        5 => sim.one_of(["\"{id},{paper},0\"", "{ending}{id}", "{id} "]) + ",{paper},{raw}"
        else => "{id},{paper},{raw}"
      }

      rows.push(row + ending)
    }
  }

  marks_header + rows.join("")
}

const oddities = [
  "",
  " ",
  "\t",
  "\r",
  "\n",
  "\r\n",
  "\"",
  "\"\"",
  ",",
  "\u{feff}",
  "\u{a0}",
  "\0",
  "é",
  "0",
]

fn any_odd_cell(usual: Str) -> Text {
  if Sim.below(8) > 0 { return usual }
  cell = sim.one_of(oddities) + usual + sim.one_of(oddities)
  if Sim.below(3) == 0 { cell } else { "\"{cell.replace("\"", "\"\"")}\"" }
}

// Enough rows, in runs that are long enough, for the reader's shortcuts around merging.
fn any_long_sheet(students: Int) -> List<Text> {
  prefix = sim.one_of(["", "", "0000", "S", "a name that's kept apart "])
  var rows = List<(Int, Int, Text)>()
  for student in 0..students {
    for at, paper in [
      "Maths,exam,A", "Maths,project,A", "Art,folio,A", "Long,part0,v0", "Long,part4,v0",
    ][..sim.one_of([3, 3, 5])] {
      rows.push((student, at, "{prefix}{1000 + student},{paper},{Sim.below(21)}\n"))
    }
  }

  match Sim.below(4) {
    0 => rows.sort_by(row => row.1)
    1 => rows.sort_by(row => (row.0 / 40, row.1))
    else => {}
  }

  rows.map(row => row.2)
}

test "valid sheets are read in pieces, with no help from the plain reader" (
  students: u8,
  size: u8,
) {
  text = any_valid_sheet(students % 20)
  expect read_plainly(text) is not none
  expect pack_sheet(courses(), Sheet.decode("", copy text.bytes)) is not none
  expect_same_as_plain(text, size)
}

test "a damaged sheet is read as the plain reader reads it" (position: u16, size: u8) {
  var bytes = copy any_valid_sheet(5).bytes
  at = Int(position) % bytes.size
  if Sim.below(5) == 0 { bytes.truncate(at) } else { bytes[at] = sim.one_of(" ,\"\r\n019AB".bytes) }
  expect_same_as_plain(bytes, size)
  expect_same_as_plain(bytes.utf8_lossy(), size)
}

test "a second mark is noticed, in the same part or another" {
  between = each("", "2,Art,folio,A,5\n")
  text = "{marks_header}1,Art,folio,A,5\n{between}1,Art,folio,{each(",excused", "A,5")}\n"
  expect read_in_pieces(text, each(1, 4), 1000) is none
}

test "parts with named students only need merging if they share one" {
  second = each("Ng", "Li")
  (all, text) = (courses(), "Ng,Maths,exam,A,5\n{second},Maths,project,A,5\n")
  format = Format.new(all, marks_header)
  cut = text.lines()[0].size + 1
  var parts = [(0, cut), (cut, text.size)].map(((start, end)) => {
    read_part(
      format,
      PaperTable.new(format),
      start,
      end,
      100,
      (at, edit into) => copy_out(text, at, edit into),
    )
  })

  var names = Names.new()
  for edit part in parts { part.share_names(edit names) }

  expect has_one_visit_each(edit parts) == (second != "Ng")
}

test "a byte-order mark inside the file is refused" {
  text = "{marks_header}{each(1, 2)},Art,folio,A,5\n\u{feff}1,Art,folio,A,5\n"
  expect read_in_pieces(text, each(1, 4), each(1, 1000)) == read_plainly(text)
  expect read_plainly(text) is none
}

test "both readers agree on a byte-order mark at the start of a row that has quotes" {
  row = each(
    "1,Art,folio,A,5,\"a \"\"b\"\"\"",
    "\"1\",Art,folio,A,5,\"\"\"\"",
    "\"1\",Art,folio,A,5,",
  )
  expect_same_as_plain(
    "{marks_header.trim()},note\n{each(1, 2)},Art,folio,A,5,\n\u{feff}{row}\n",
    each(0, 255),
  )
}

test "both readers agree on a file that ends oddly" {
  text =
    "{marks_header}1,Art,folio,A,5{each("\r", "\n\r", "\r\r\n", "\n ", "\n\"\"", "\n,,,,", ",")}"
      + each("", "\n")
  expect read_in_pieces(text, 1, each(1, 1000)) == read_plainly(text)
}

test "wherever a sheet is cut, both readers accept it only if that's after a line ending" {
  text = "{marks_header}1,Art,folio,A,19\n\n\"Zoë\",Art,folio,A,\"7\"\n3,Art,folio,A,25 \n".replace(
    "\n",
    each("\n", "\r\n"),
  )
  for size in 0..=text.size {
    left = text.bytes[..size]
    expect (read_plainly(left) is not none) == left.ends_with("\n")
    for (count, most) in [(1, 1), (1, 1000), (4, 20)] {
      expect read_in_pieces(left, count, most) == read_plainly(left)
    }
  }
}

test "a file that has shrunk is left to the plain reader" {
  text = "{marks_header}{"\n".repeat(1000)}"
  left = each(0, 10, 600, text.size - 1)
  saw_last_byte = each(false, true)
  expect read(courses(), text.size, (at, edit into) => {
    if saw_last_byte and at == text.size - 1 { return copy_out(text, at, edit into) }
    copy_out(text, at, edit into[..(left - at).clamp(0, into.size)])
  }) is none

  // This one shrinks after its last byte and its header have been read.
  division = Division { cores: 4, least_part: 1 << 18, block_size: max_block_size }
  expect read_divided(courses(), text.size, division, (at, edit into) => {
    if at == 0 or at == text.size - 1 { copy_out(text, at, edit into) } else { 0 }
  }) is none
}

test "sheets of the usual kind are read as the plain reader reads them" (students: u8, size: u16) {
  text = any_usual_sheet(students % 60)
  expect read_plainly(text) is not none
  expect read_in_pieces(text, 1 + Sim.below(3), 1 + Int(size) % max_block_size)
    == read_plainly(text)
}

test "damaged sheets of the usual kind are read as the plain reader reads them" (
  position: u16,
  size: u8,
) {
  var bytes = copy any_usual_sheet(4).bytes
  at = Int(position) % bytes.size
  byte = sim.one_of(" ,\"\r\n\0/:019ABé".bytes)
  match Sim.below(3) {
    0 => bytes[at] = byte
    1 => bytes.insert(at, byte)
    else => bytes.remove(at)
  }

  expect_same_as_plain(bytes, size)
}

test "odd cells, in the header or the rows, are read as the plain reader reads them" (size: u8) {
  width = sim.one_of([5, 6])
  rows = [
    "{marks_header.trim()},note",
    "1,Art,folio,A,5,",
    "2,Art,folio,,excused,x",
    "1,Maths,exam,B,7,",
  ]
  text = rows.map(row => {
    row.split(',').list()[..width].map(cell => any_odd_cell(cell)).join(",")
      + sim.one_of(["\n", "\n", "\r\n", "\n\n", "\n" + sim.one_of(oddities)])
  })

  expect_same_as_plain(text.join(""), size)
}

test "a long sheet is read on any number of cores, unless it has a second mark" (
  students: u8,
  size: u16,
) {
  var rows = any_long_sheet(40 + Int(students) % 100)
  (count, most) = (1 + Sim.below(8), sim.one_of([max_block_size, 1 + Int(size) % max_block_size]))
  expected = read_plainly(marks_header + rows.join("")) else panic("the sheet is valid")
  expect read_in_pieces(marks_header + rows.join(""), count, most) == expected

  at = Sim.below(rows.size)
  again = "{rows[at].cut_last(',').0},{sim.one_of(["0", "20", "excused"])}\n"
  rows.insert(sim.one_of([0, at, at + 1, rows.size, Sim.below(rows.size)]), again)
  expect read_in_pieces(marks_header + rows.join(""), count, most) is none
}

test "blank rows are passed over with no help from the plain reader" (students: u8, size: u16) {
  text = marks_header + any_long_sheet(students % 50).join("")
  expected = read_plainly(text) else panic("the sheet is valid")
  most = sim.one_of([max_block_size, 1 + Int(size) % max_block_size])
  expect read_in_pieces(with_blank_rows(text), 1 + Sim.below(8), most) == expected
}

test "both readers agree on which short rows are blank" {
  for row in all_texts(" ,\"", 5) + all_texts(" ,\"\t\r\n0", 3) {
    text = "{marks_header}{row}\n1,Art,folio,A,5\n"
    expect read_in_pieces(text, 1, 1000) == read_plainly(text)
  }
}

test "both readers refuse a cell that spans lines, even if those look like rows" {
  id = each("a\n,,,,\n  \nb", "\n1,Art,folio,A,0\n", "a,\n\"\"1")
  text = "{marks_header}\"{id}\",Art,folio,A,5\n"
  expect read_plainly(text) is none
  expect read_in_pieces(text, each(1, 4), each(1, 1000)) is none
}

test "both readers refuse an id with any invisible character" {
  all = courses()
  for char in fixtures.invisible_chars() {
    for cell in fixtures.cells_with(char) {
      rows = fixtures.sheet_of("marks.csv", "{marks_header}7,Art,folio,A,5\n{cell},Art,folio,A,6")
      expect pack_sheet(all, rows) is none
      found = {
        _ = marks.read_cohorts(all, rows)
        "accepted"
      } catch mistake {
        mistake.describe()
      }

      expect found == "marks.csv, line 3: {fixtures.invisible_message(char)}"
    }
  }
}

test "both readers take any character that isn't invisible as part of an id" {
  invisible = Set.of(fixtures.invisible_chars())
  ids = fixtures.chars_between(0, 0x1_3000)
    .filter(char => not invisible.has(char))
    .map(char => "7{char}7")
  text = marks_header + ids.map(id => "\"{id.replace("\"", "\"\"")}\",Art,folio,A,5\n").join("")
  expect read_plainly(text).map(all => all[1].students) == ids
  expect read_in_pieces(text, 1, max_block_size) == read_plainly(text)
}

test "what's trimmed from an id isn't refused" {
  text = "{marks_header}\t7\u{c},Maths,exam,A,5\n\"7\r\",Maths,project,A,5\n"
  expect read_plainly(text).map(all => all[0].students) == ["7"]
  expect read_in_pieces(text, 1, 1000) == read_plainly(text)
}
