// Why comparing two counts is enough to notice a second mark. None of this is compiled.
//
// The lemmas take it that a roll has each student once, and no mark that a row didn't give.
// sorter.tests checks that of the code that builds the rolls.
import ./keys { Key }
import ./packing { key_of }
import ./roll { Roll, marks_in }
import ./slots { Slot }

// For each of a course's components, the student of each row that marks.csv has for it.
pub spec data Rows { students: List<List<Key>> }

spec fn Rows.count(self) -> Int { @students.sum(keys => keys.size) }

spec fn Rows.has_second_mark(self) -> Bool { @students.any(keys => has_repeat(keys)) }

spec fn has_repeat(keys: [Key]) -> Bool { keys.any(key => keys.count_of(key) > 1) }

spec fn students_on(roll: Roll) -> [Key] {
  range_list(0, roll.group_count()).flat_map(group => roll.page(group, 0).map(word => key_of(word)))
}

spec fn is_made_from(roll: Roll, rows: Rows) -> Bool {
  rows.students.size == roll.packing.fields.size and every at, field in roll.packing.fields {
    is_column_from(students_on(roll), roll.column(field), rows.students[at])
  }
}

spec fn is_column_from(students: [Key], column: [Slot], rows: [Key]) -> Bool {
  column.size == students.size
    and (every j in 0..students.size {
      every i in 0..j { students[i] != students[j] }
    })
    and every at, slot in column { slot == slots.missing or rows.has(students[at]) }
}

// Nothing else in the file can make up for the mark that a second row fails to add.
pub proof fn leave_too_few(rolls: [Roll], file: [Rows]) {
  require rolls.size == file.size, every course, roll in rolls { is_made_from(roll, file[course]) }
  claim rolls.sum(roll => roll.mark_count()) + Int(file.any(rows => rows.has_second_mark()))
    <= file.sum(rows => rows.count())

  if rolls.last() is some(roll) {
    last = rolls.size - 1
    leave_too_few(rolls[..last], file[..last])
    in_a_course(students_on(roll), roll.all_columns(), file[last].students)
  }
}

proof fn in_a_course(students: [Key], columns: [List<Slot>], rows: [List<Key>]) {
  require columns.size == rows.size,
    every at, column in columns { is_column_from(students, column, rows[at]) }
  claim columns.sum(column => marks_in(column)) + Int(rows.any(keys => has_repeat(keys)))
    <= rows.sum(keys => keys.size)

  if rows.last() is some(keys) {
    last = rows.size - 1
    in_a_course(students, columns[..last], rows[..last])
    in_a_component(
      students,
      columns[last],
      keys,
      keys.first_where(key => keys.count_of(key) > 1) else 0,
    )
  }
}

proof fn in_a_component(students: [Key], column: [Slot], rows: [Key], repeated: Key) {
  require is_column_from(students, column, rows)
  decreases students.size
  claim marks_in(column) + max(rows.count_of(repeated) - 1, 0) <= rows.size

  if students.last() is some(student) {
    last = students.size - 1
    others = rows.filter(key => key != student)
    in_a_component(students[..last], column[..last], others, repeated)
  }
}
