import ./fixtures { course_out_of, sample_courses }
import ./keys { Names }
import ./mark_rows { Format }
import ./paper_table { PaperTable }
import ./scheme { Course }

// Returns whether each row is read as a usual one. Those that are must match the general reader.
fn are_usual(courses: [Course], rows: [Text], digits: Digits = 8) -> List<Bool> {
  format = Format.new(courses, fixtures.marks_header)
  text = rows.map(row => row + "\n").join("")
  var buffer = List.filled(buffer_size, u8(0)), starts = List.filled(buffer_size, u16(0))
  buffer[margin..][..text.size].copy_from(text)
  expect find_lines(buffer, text.size, edit starts) == rows.size

  size = rows.size.round_up(batch_size)
  var words = List.filled(size, u64(0)), found = List.filled(size, u32(0))
  var unusual = List.filled(size / batch_size, u64(0)), names = Names.new()
  match PaperTable.new(format) {
    :short(short) => read(buffer, starts, digits, short, edit words, edit found, edit unusual)
    :long(long) => read(buffer, starts, digits, long, edit words, edit found, edit unusual)
  }

  List.filled_by(rows.size, at => {
    is_usual = ((unusual[at / batch_size] >> (at % batch_size)) & 1) == 0
    if is_usual {
      expect format.read_row(rows[at].trim_suffix("\r"), edit names) == (Int(found[at]), words[at])
    }

    is_usual
  })
}

test "the vector parser reads each kind of mark, with either line ending" {
  ending = each("", "\r")
  marks = ["0", "9", "10", "99", "100", "0007", "9999", "excused", "absent"]
  rows = marks.map(mark => "12345678,Long,part0,v1,{mark}{ending}")
  expect are_usual([course_out_of([[5, 9999]])], rows).all(is_usual => is_usual)
}

test "the vector parser reads ids of each length" {
  digits = Digits(each(1..9))
  rows = ["00000000", "99999999", "90817263"].map(id => "{id[..digits]},Art,folio,A,40")
  expect are_usual(sample_courses(), rows, digits) == [true, true, true]
}

test "every paper of many courses is in the table, whether their names are short or long" {
  prefix = each("C", "Information Processes and Technology ")
  courses = List.filled_by(30, at => Course {
    ..course_out_of(List.filled(5, [100, 100])),
    name: "{prefix}{at}",
  })

  var rows = List<Text>()
  for course in courses {
    for part in 0..5 {
      for rest in ["v0,100", "v1,0", ",absent"] {
        rows.push("12345678,{course.name},part{part},{rest}")
      }
    }
  }

  expect are_usual(courses, rows).all(is_usual => is_usual)
}

test "the vector parser takes no unusual row for a usual one" {
  ends = [
    "A,41", "A,", "A,-1", "A,1 ", "A,1:", "A,/", "A,\05", "A,\0\0\0\05", "A5", "A,,5", "A,5,", ",0",
    "B,5", "A,00005", "A,xcused", "A,Excused", "A,eexcused", "A,bsent", "A,Absent", "A,5\r\r",
    "A,\r",
  ]
  ids = ["1234567", "123456789", "1234567:", "/2345678", "123é678", ""]
  rows = ends.map(end => "12345678,Art,folio,{end}")
    + ids.map(id => "{id},Art,folio,A,5")
    + ["", "5", "\r"]
  expect are_usual(sample_courses(), rows).all(is_usual => not is_usual)
}

test "a name that needs quotes isn't matched without them" {
  course = Course { ..course_out_of([[10]]), name: each("a,b", "a\"b", "a\rb") }
  expect are_usual([course], ["12345678,{course.name},part0,v0,5"]) == [false]
}

test "a paper whose facts don't fit the table is left out" {
  rows = ["v0", "v1", "v2"].map(version => "12345678,Long,part0,{version},5")
  expect are_usual([course_out_of([[65_000, 65_535, 10]])], rows) == [true, false, false]
}

test "a batch of one paper's rows, with a few or many others among them" {
  step = each(1, 7, 31, 100)
  other = each("Art,folio,,excused", "Maths,exam,B,5", "Art,folio,B,5")
  rows = List.filled_by(3 * batch_size, at => {
    "12345678,{if at % step == step - 1 { other } else { "Art,folio,A,{at % 41}" }}"
  })

  expect are_usual(sample_courses(), rows) == rows.map(row => not row.contains("folio,B"))
}
