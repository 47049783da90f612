// Reads marks.csv on all cores, since reading takes far longer than grading. First each chunk of
// the file is sorted into a batch for each course, and then each course's batches become its
// cohort.
//
// It gives up at anything that looks wrong, and the marks module then finds the mistake and its
// line.
import csv
import parallel
import csv/split
import ./marks { Cohort }
import ./scheme { Course }
import ./sheet { Sheet }
import ./slots { Slot }

type GaveUp {}

// The positions of the columns in the file, and how many there are in all.
type Layout { student: Size, course: Size, component: Size, version: Size, mark: Size, width: Size }

// One chunk's rows for one course. `ids` has the students' ids end to end, with just one copy for
// each run of rows about the same student.
type Batch { ids: Text = "", last_id_start: Size = 0, rows: List<BatchRow> = [] }
type BatchRow { id_end: Size, component: u32, slot: Slot }

pub fn read_cohorts(courses: [Course], sheet: Sheet) -> List<Cohort> {
  tested claim same as marks.read_cohorts

  read_in_chunks(courses, sheet.text, 1 << 20) catch _ { marks.read_cohorts(courses, sheet) }
}

fn read_in_chunks(courses: [Course], text: Str, chunk_size: Size) -> List<Cohort> {
  layout = read_layout(text)
  var numbers = Map<Text, Size>()
  for number, course in courses { numbers[course.name] = number }

  bounds: List<Size> = [0] + split.split_offsets(text.bytes, chunk_size) + [text.size]
  chunks = parallel.filled_by(bounds.size - 1, at => {
    chunk = text.slice(bounds[at], bounds[at + 1]) else panic("chunks are cut between rows")
    read_chunk(courses, numbers, layout, chunk, has_header: at == 0)
  })

  parallel.filled_by(courses.size, number => merge(courses[number], chunks, number))
}

fn read_layout(text: Str) -> Layout {
  var reader = csv.named_reader(text, ',')
  reader.rename_columns(name => name.trim())
  Layout {
    student: position(reader.names, "student"),
    course: position(reader.names, "course"),
    component: position(reader.names, "component"),
    version: position(reader.names, "version"),
    mark: position(reader.names, "mark"),
    width: reader.names.size,
  }
}

fn position(names: [Text], column: Str) -> Size {
  names.find_where(name => name == column) else fail GaveUp {}
}

fn read_chunk(
  courses: [Course],
  numbers: Map<Text, Size>,
  layout: Layout,
  chunk: Str,
  has_header: Bool,
) -> List<Batch> {
  // A reader drops a byte-order mark, which is only right at the start of the file.
  if not has_header and chunk.starts_with("\u{feff}") { fail GaveUp {} }
  var reader = csv.reader(chunk, ',')
  if has_header and not reader.next() { fail GaveUp {} }

  var batches = courses.map(_ => Batch {})
  while reader.next() {
    cells = reader.row
    if cells.size != layout.width { fail GaveUp {} }
    number = numbers.get(cells[layout.course].trim()) else fail GaveUp {}
    course = courses[number]
    component = course.find_component(cells[layout.component].trim()) else fail GaveUp {}
    slot =
      marks.slot_for(course, component, cells[layout.version].trim(), cells[layout.mark].trim())
    batches[number].add(cells[layout.student].trim(), u32(component), slot)
  }

  batches
}

fn Batch.add(edit self, id: Str, component: u32, slot: Slot) {
  if id.is_empty() { fail GaveUp {} }
  if @ids[@last_id_start..] != id {
    @last_id_start = @ids.size
    @ids.add(id)
  }

  @rows.push(BatchRow { id_end: @ids.size, component, slot })
}

fn merge(course: Course, chunks: [List<Batch>], number: Size) -> Cohort {
  var places = Map<Text, Size>(), columns = course.components.map(_ => List<Slot>())
  for batches in chunks {
    batch = batches[number]
    var id_start: Size = 0, student: Size = 0
    for row in batch.rows {
      if row.id_end != id_start {
        student = places.get_or_insert(batch.ids[id_start..row.id_end], places.size)
        for edit column in columns { column.grow_to(places.size, slots.missing) }

        id_start = row.id_end
      }

      if columns[row.component][student] != slots.missing { fail GaveUp {} }
      columns[row.component][student] = row.slot
    }
  }

  Cohort { students: places.keys(), columns }
}
