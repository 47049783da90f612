// Reads the department's CSV files, and says where a mistake in one is.
import ./csv_lines
import ./ids
import ./units { Mark, Weight, parse_hundredths, show }

pub type Sheet { pub readonly file: Text, pub readonly text: Text }
  // No row is read from a file that stops partway through a line.
  claim @text.is_empty() or @text.bytes.last() == '\n'

// A mistake in the input. It has no line if it's about the file as a whole.
pub data Mistake { file: Text, line: Int?, message: Text }

pub fn Mistake.describe(self) -> Text {
  if @line is some(line) { "{@file}, line {line}: {@message}" } else { "{@file}: {@message}" }
}

pub fn Sheet.decode(file: Str, take bytes: List<u8>) -> Sheet {
  // A file is never made to look whole, by adding an ending or dropping its last line.
  claim if succeeds { result.text.bytes == old bytes }

  if not bytes.is_empty() and bytes.last() != '\n' {
    fail Mistake {
      file,
      line: bytes.count(byte => byte == '\n') + 1,
      message: "there's no line ending, so the file may have been cut short; "
        + "if it's whole, add one",
    }
  }

  if bytes.utf8() is none {
    var number = 1
    for line in bytes.split('\n') {
      if line.utf8() is none { break }
      number += 1
    }

    fail Mistake { file, line: number, message: "it isn't UTF-8 text" }
  }

  Sheet { file, text: bytes.into_text() else panic("it was found to be UTF-8") }
}

pub fn Sheet.mistake(self, line: Int?, message: Str) -> Mistake {
  Mistake { file: @file, line, message }
}

pub type Row { sheet: read Sheet, names: [Text], reader: read csv_lines.Reader }

// The header has to name each of `columns`, in any order. Other columns are ignored, and so are
// blank rows. Each line is checked first as CSV, then for its number of cells, and then by
// `handle`.
pub fn Sheet.each_row(self, columns: [Str], handle: fn(Row) fails Mistake) {
  var reader = csv_lines.Reader.new(@text)
  {
    names = reader.read_header()
    for column in columns {
      if not names.any(name => name == column) {
        fail @mistake(none, "there's no column called \"{column}\"")
      }
    }

    while reader.next() {
      if is_blank(reader.cells()) { continue }
      reader.check_width()
      handle(Row { sheet: self, names, reader })
    }
  } catch csv_lines.BadLine(bad) {
    fail @mistake(bad.number, bad.message())
  }
}

fn is_blank(cells: [Text]) -> Bool { cells.all(cell => cell.bytes.all(byte => byte == ' ')) }

pub fn Row.line(self) -> Int { @reader.line() }

pub fn Row.mistake(self, message: Str) -> Mistake { @sheet.mistake(@line(), message) }

pub fn Row.cell(self, column: Str) -> Str {
  at = @names.find_where(name => name == column) else panic("each_row was given this column")
  @reader.cells()[at].trim()
}

pub fn Row.name(self, column: Str) -> Str {
  name = @cell(column)
  if name.is_empty() { fail @mistake("{column} is blank") }
  name
}

pub fn Row.student(self) -> Str {
  id = @name("student")
  if ids.first_invisible(id) is some(char) {
    fail @mistake("student has an invisible character, U+{Int(char).hex(4).upper_ascii()}")
  }

  id
}

pub fn Row.hundredths(self, column: Str, low: Int, high: Int) -> Int {
  claim if succeeds { low <= result <= high }

  if parse_hundredths(@cell(column)) is some(number) and low <= number <= high { return number }
  fail @mistake(
    "{column} must be from {show(low)} to {show(high)}, with at most two decimal places"
  )
}

pub fn Row.mark(self, column: Str, top: Mark) -> Mark { @hundredths(column, 0, top) }

pub fn Row.percent(self, column: Str) -> Weight { @hundredths(column, 1, units.full_weight) }
