import sim
import ./fixtures { course_out_of }
import ./keys { Key }
import ./roll { Roll }
import ./slots { Slot }

type Row { key: Key, course: Size, component: Size, slot: Slot }

// The last course may take two words for each student.
fn any_packings() -> List<Packing> {
  [4, 2, sim.one_of([1, 6])].map(components => {
    Packing.of(course_out_of(List.filled(components, [300]))) else panic("the course fits")
  })
}

fn any_rows(packings: [Packing], students: Size) -> List<Row> {
  var rows = List<Row>()
  for student in 0..students {
    for course, packing in packings {
      if Sim.below(4) == 0 { continue }
      for component in 0..packing.fields.size {
        slot = Slot(1 + Sim.below(300))
        if Sim.below(30) > 0 {
          rows.push(Row { key: student * 37 % 1000, course, component, slot })
        }
      }
    }
  }

  match Sim.below(7) {
    0 => rows.sort_by(row => (row.course, row.component, row.slot))
    1 => rows.sort_by(row => (row.component, row.course))
    2 => rows.sort_by(row => (row.key / 500, row.course, row.component))
    3 => rows.sort_by(row => row.course)
    4 => rows.sort_by(row => (row.key, row.slot))
    else => {}
  }

  for _ in 0..if rows.is_empty() { 0 } else { sim.one_of([0, 0, 1, 3, 500]) } {
    rows.swap(Sim.below(rows.size), Sim.below(rows.size))
  }

  rows
}

// Sorts the rows in two parts, a block at a time.
fn rolls_of(packings: [Packing], rows: [Row], block_size: Size) -> List<Roll> {
  cut = sim.one_of([0, Sim.below(rows.size + 1)])
  parts = [rows[..cut], rows[cut..]].map(part => {
    var sorter = Sorter.new(packings)
    for block in part.chunks(block_size) {
      words = block.map(row => packings[row.course].fields[row.component].pack(row.key, row.slot))
      sorter.add(words, block.map(row => u32(row.course)))
    }

    sorter.finish()
  })

  is_by_student = parts.all(part => part.visits is not none)
    and visits.are_distinct(parts.filter_map(part => part.visits))
  List.filled_by(packings.size, course => Roll {
    packing: packings[course],
    pages: pile.merge(packings[course], parts.map(part => part.piles[course]), is_by_student),
  })
}

test "rows in any order make the same rolls as a map does" (students: u8, size: u8) {
  packings = any_packings()
  rows = any_rows(packings, students)
  for course, roll in rolls_of(packings, rows, 1 + 2 * Int(size)) {
    var model = Map<Text, List<Slot>>()
    for row in rows.filter(row => row.course == course) {
      blank = List.filled(roll.packing.fields.size, slots.missing)
      model.get_or_insert(row.key.zero_pad(8), blank)[row.component] = row.slot
    }

    cohort = roll.unpack(keys.Names.new())
    expect cohort.students == model.keys()
    for at, column in cohort.columns { expect column == model.map((_, own) => own[at]) }
  }
}

test "a second mark leaves too few, wherever it comes" (students: u8, size: u8) {
  packings = any_packings()
  var rows = any_rows(packings, students)
  if rows.is_empty() { return }
  at = Sim.below(rows.size)
  again = Row { ..rows[at], slot: sim.one_of([rows[at].slot, 1, 256]) }
  rows.insert(sim.one_of([at, at + 1, Sim.below(rows.size)]), again)
  rolls = rolls_of(packings, rows, 1 + 2 * Int(size))
  expect rolls.sum(roll => roll.count_marks()) < rows.size

  // These are what the proof in second_marks.stet takes for granted.
  given = Set.of(rows.map(row => (row.key.zero_pad(8), row.course, row.component)))
  for course, roll in rolls {
    cohort = roll.unpack(keys.Names.new())
    expect Set.of(cohort.students).size == cohort.students.size
    for component, column in cohort.columns {
      for student, slot in column {
        expect slot == slots.missing or given.has((cohort.students[student], course, component))
      }
    }
  }
}

test "a course's papers are merged as they're read" {
  packings = any_packings()
  var sorter = Sorter.new(packings)
  for field in packings[0].fields {
    sorter.add(List.filled_by(100, key => field.pack(key, 5)), List.filled(100, u32(0)))
  }

  expect sorter.finish().piles[0].size() == 100
}

test "a student who comes back is noticed, wherever in a block that is" {
  packings = any_packings()
  var words = List.filled_by(200, at => packings[at % 2].fields[0].pack(at / 2, 5))
  courses = List.filled_by(200, at => u32(at % 2))
  again = each(-1, 3, 62, 63, 64, 65, 127, 128, 129, 192, 193, 199)
  if again >= 0 { words[again] = packings[again % 2].fields[1].pack(0, 5) }
  var sorter = Sorter.new(packings)
  sorter.add(words, courses)
  expect visits.are_distinct([sorter.finish().visits else panic("they're kept")]) == (again < 0)
}
