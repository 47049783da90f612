// Reads marks.csv on all cores, a block at a time, since reading takes far longer than grading.
// First each part of the file is sorted into a pile for each course, and then each course's piles
// become its roll.
import cores
import io
import ./cuts { read_until }
import ./ids
import ./keys { Names }
import ./mark_rows { Format, GaveUp, row_size }
import ./marks
import ./packing { Packing }
import ./paper_table { PaperTable }
import ./pile { Pile }
import ./roll { Register, Roll }
import ./scanner { Scanner }
import ./scheme { Course }
import ./sheet { Sheet }
import ./sorter { Sorted, Sorter }
import ./usual_rows { max_block_size }
import ./visits { Visits }

// How finely the file is divided, which doesn't change what's read.
type Division {
  cores: Size where it > 0,
  least_part: Size where it > 0,
  block_size: Size where it > 0,
}

// What's been read from one part of the file. Its keys for names are its own.
type Part { start: Size, sorted: Sorted, names: Names }

// Reads the `size` bytes that `read_at` supplies, as a file's method of that name does. Returns
// none if they have a mistake, or are too much to pack. The plain reader then has to read them.
pub fn read(
  courses: [Course],
  size: Size,
  read_at: concurrent fn(Size, edit [u8]) -> Int fails io.Error,
) -> Register? {
  tested claim is_plain_reading(courses, size, read_at, result)

  division = Division { cores: cores.count(), least_part: 1 << 18, block_size: max_block_size }
  read_divided(courses, size, division, read_at)
}

// Whether it's just what the plain reader gives. So it gives up on every mistake, and on nothing
// else unless a course is too much to pack.
fn is_plain_reading(
  courses: [Course],
  size: Size,
  read_at: fn(Size, edit [u8]) -> Int fails io.Error,
  found: Register?,
) -> Bool {
  bytes = read_until(0, size, _ => none, read_at) catch _ { return found is none }
  cohorts = marks.read_cohorts(courses, Sheet.decode("", bytes)) catch _ { return found is none }
  if found is some(register) {
    register.unpack() == cohorts
  } else {
    courses.any(course => Packing.of(course) is none)
  }
}

pub fn pack_sheet(courses: [Course], sheet: Sheet) -> Register? {
  read(courses, sheet.text.size, (at, edit into) => copy_out(sheet.text, at, edit into))
}

fn copy_out(text: [u8], at: Size, edit into: [u8]) -> Int {
  into.copy_from(text[at..at + into.size])
  into.size
}

fn read_divided(
  courses: [Course],
  size: Size,
  division: Division,
  read_at: concurrent fn(Size, edit [u8]) -> Int fails io.Error,
) -> Register? {
  {
    last_byte = read_until(max(size - 1, 0), size, _ => none, read_at)
    if last_byte != ['\n'] { fail GaveUp {} }

    header = read_until(0, size, header_size, read_at)
    format = Format.new(courses, header)
    papers = PaperTable.new(format)
    bounds = cuts.choose(format, header.size, size, division.cores, division.least_part, read_at)

    // The largest go first, so that the cores finish together.
    ranges = List
      .filled_by(bounds.size - 1, at => (bounds[at], bounds[at + 1]))
      .sorted_by(((start, end)) => start - end)

    var parts = cores.map(ranges, ((start, end)) => {
      read_part(format, papers, start, end, division.block_size, read_at)
    })

    parts.sort_by(part => part.start)
    join(format, parts)
  } catch _ {
    none
  }
}

// The header may come after a byte-order mark and blank lines.
fn header_size(text: [u8]) -> Size? {
  mark_size = if text.starts_with("\u{feff}") { 3 } else { 0 }
  start = text.skip(mark_size, ascii_set("\r\n"))
  start + (try row_size(text[start..]))
}

fn read_part(
  format: Format,
  papers: PaperTable,
  start: Size,
  end: Size,
  most: Size,
  read_at: fn(Size, edit [u8]) -> Int fails io.Error,
) -> Part {
  var scanner = Scanner.new(), sorter = Sorter.new(format.packings), names = Names.new()
  var at = start
  while at < end {
    size = min(most, end - at)
    if read_at(at, edit scanner.block(size)) != size { fail GaveUp {} }
    used = scanner.scan(size, format, papers, edit names)
    at += used
    if used == 0 {
      // The row is longer than a block.
      row = read_until(at, end, row_size, read_at)
      scanner.scan_row(row, format, edit names)
      at += row.size
    }

    (words, courses) = scanner.rows()
    sorter.add(words, courses)
  }

  // Each name is checked once, however many rows it has. Other ids are just digits.
  if names.any(name => ids.first_invisible(name) is not none) { fail GaveUp {} }

  Part { start, sorted: sorter.finish(), names }
}

// A course's piles, and then its roll and the number of marks in it.
type Job { course: Size, piles: List<Pile> = [], roll: Roll, marks: Int = 0 }

fn join(format: Format, take parts: List<Part>) -> Register {
  // Rows are only accepted if each of them added a mark. The second_marks module says why that's
  // enough.
  claim if succeeds {
    result.rolls.sum(roll => roll.mark_count()) == (old parts).sum(part => part.sorted.rows)
  }

  rows = parts.sum(part => part.sorted.rows)
  var names = replace(edit parts[0].names, Names.new())
  for edit part in parts[1..] { part.share_names(edit names) }

  is_by_student = has_one_visit_each(edit parts)
  var jobs = List.filled_by(format.courses.size, course => Job {
    course,
    roll: Roll { packing: format.packings[course], pages: [] },
  })

  for part in take parts {
    for course, pile in take part.sorted.piles { jobs[course].piles.push(pile) }
  }

  // The largest go first, so that the cores finish together.
  jobs.sort_by(job => -job.piles.sum(pile => pile.size()))
  jobs.parallel_each((_, edit job) => {
    job.roll.pages = pile.merge(job.roll.packing, job.piles.take(), is_by_student)
    job.marks = job.roll.count_marks()
  })

  prove every job in jobs { job.marks == job.roll.mark_count() }

  // A row adds one mark, unless the student already has one for that component.
  if jobs.sum(job => job.marks) != rows { fail GaveUp {} }

  prove jobs.sum(job => job.roll.mark_count()) == rows
  jobs.sort_by(job => job.course)
  var rolls = List<Roll>()
  spec all = jobs
  for at, job in take jobs {
    invariant rolls.sum(roll => roll.mark_count()) == all[..at].sum(done => done.roll.mark_count())

    rolls.push(take job.roll)
  }

  Register { rolls, names }
}

fn has_one_visit_each(edit parts: [Part]) -> Bool {
  var all = List<Visits>()
  for edit part in parts { all.push(part.sorted.visits.take() else return false) }

  visits.are_distinct(all)
}

fn Part.share_names(edit self, edit names: Names) {
  own = replace(edit @names, Names.new())
  if own.is_empty() { return }
  new_keys = names.add_from(own) else fail GaveUp {}
  @sorted.visits = @sorted.visits.map(found => found.with_keys_replaced(new_keys))
  @sorted.piles.parallel_each((_, edit pile) => pile.replace_keys(new_keys))
}
