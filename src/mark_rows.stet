// Turns one row of marks.csv into a packed word. It takes any row that the plain reader does, and
// gives up at anything that looks wrong. The plain reader then finds the mistake and its line.
import csv
import ./keys { Names }
import ./marks
import ./packing { Packing }
import ./scheme { Course }

pub data GaveUp {}

// The positions of the columns in the file, and how many there are in all.
pub data Layout {
  student: Size,
  course: Size,
  component: Size,
  version: Size,
  mark: Size,
  width: Size,
}

pub const usual_layout = Layout {
  student: 0,
  course: 1,
  component: 2,
  version: 3,
  mark: 4,
  width: 5,
}

pub type Format {
  pub readonly courses: [Course],
  pub readonly packings: List<Packing>,
  pub readonly layout: Layout,
  numbers: Map<Text, Size>,
}
  claim every name, number in @numbers { number < @courses.size and @courses[number].name == name }

pub fn Format.new(courses: [Course], header: [u8]) -> Format {
  var numbers = Map<Text, Size>()
  for number, course in courses { numbers[course.name] = number }

  Format {
    courses,
    packings: courses.map(course => Packing.of(course) else fail GaveUp {}),
    layout: read_layout(header.utf8() else fail GaveUp {}) catch _ { fail GaveUp {} },
    numbers,
  }
}

fn read_layout(header: Str) -> Layout {
  var reader = csv.named_reader(header, ',')
  reader.rename_columns(name => name.trim())
  Layout {
    student: position(reader.names, "student"),
    course: position(reader.names, "course"),
    component: position(reader.names, "component"),
    version: position(reader.names, "version"),
    mark: position(reader.names, "mark"),
    width: reader.names.size,
  }
}

fn position(names: [Text], column: Str) -> Size {
  names.find_where(name => name == column) else fail GaveUp {}
}

// A row is one line. Returns the size of the first with its line ending, or none if it has none.
pub fn row_size(text: [u8]) -> Size? { (try text.find('\n')) + 1 }

pub fn without_line_ending(row: [u8]) -> [u8] {
  line = row.strip_suffix("\n") else return row
  line.strip_suffix("\r") else line
}

// The row has no line ending.
pub fn is_blank(row: [u8]) -> Bool {
  // This settles most rows in a byte or two, without splitting them.
  if row.any(byte => byte is not ' ' | ',' | '"') { return false }

  // A comma inside quotes leaves a piece with one quote, which isn't blank.
  row.split(',').all(cell => {
    inside = cell.strip_prefix("\"")?.strip_suffix("\"") else cell
    inside.all(byte => byte == ' ')
  })
}

// Returns the position of the row's course, and its word. The row has no line ending. A name's key
// is only a stand-in, until the caller adds the queued names.
pub fn Format.read_row(self, row: [u8], edit names: Names) -> (Size, u64) {
  text = row.utf8() else fail GaveUp {}
  if @layout.split_simple(text) is some(cells) { return @read_cells(cells, edit names) }

  // A reader drops one byte-order mark, so this keeps any that the row itself starts with.
  [all] = (csv.rows("\u{feff}{text}", ',') catch _ { fail GaveUp {} }) else fail GaveUp {}
  if all.size != @layout.width { fail GaveUp {} }
  cells = Cells {
    student: all[@layout.student],
    course: all[@layout.course],
    component: all[@layout.component],
    version: all[@layout.version],
    mark: all[@layout.mark],
  }

  @read_cells(cells, edit names)
}

type Cells { student: Str, course: Str, component: Str, version: Str, mark: Str }

const cell_ends = ascii_set(",\"\r")

// Splits a row without copying it. Returns none unless it's the right width, and no cell has a
// quote inside it.
fn Layout.split_simple(self, row: Str) -> Cells? {
  var cells = Cells { student: "", course: "", component: "", version: "", mark: "" }
  var at: Size = 0
  for column in 0..@width {
    if column > 0 {
      if row.get(at) != ',' { return none }
      at += 1
    }

    is_quoted = row.get(at) == '"'
    start = at + Int(is_quoted)
    rest = row.bytes[start..]
    end = start + if is_quoted { try rest.find('"') } else { rest.find_in_or_end(cell_ends) }
    at = end + Int(is_quoted)

    cell = row[start..end]
    if column == @student { cells.student = cell }
    if column == @course { cells.course = cell }
    if column == @component { cells.component = cell }
    if column == @version { cells.version = cell }
    if column == @mark { cells.mark = cell }
  }

  if at == row.size { cells } else { none }
}

fn Format.read_cells(self, cells: Cells, edit names: Names) -> (Size, u64) {
  // The mark is looked up in the course and component that the row names.
  claim if succeeds { @courses.get(result.0)?.name == cells.course.trim() }
  claim before marks.slot_for(course, component, version, mark) {
    course.name == cells.course.trim()
      and course.components.get(component)?.name == cells.component.trim()
      and version == cells.version.trim()
      and mark == cells.mark.trim()
  }

  id = cells.student.trim()
  if id.is_empty() { fail GaveUp {} }
  key = names.enqueue(id) else fail GaveUp {}
  number = @numbers.get(cells.course.trim()) else fail GaveUp {}
  course = @courses[number]
  component = course.find_component(cells.component.trim()) else fail GaveUp {}
  slot = marks.slot_for(course, component, cells.version.trim(), cells.mark.trim()) catch _ {
    fail GaveUp {}
  }

  (number, @packings[number].fields[component].pack(key, slot))
}
