// Reads the department's CSV files, and says where a mistake in one is.
import csv
import ./ids
import ./units { Mark, Weight, parse_hundredths, show }

pub type Sheet { pub readonly file: Text, pub readonly text: Text }
  // No row is read from a file that stops partway through a line.
  claim @text.is_empty() or @text.bytes.last() == '\n'

// A mistake in the input. It has no line if it's about the file as a whole.
pub data Mistake { file: Text, line: Int?, message: Text }

pub fn Mistake.describe(self) -> Text {
  if @line is some(line) { "{@file}, line {line}: {@message}" } else { "{@file}: {@message}" }
}

pub fn Sheet.decode(file: Str, take bytes: List<u8>) -> Sheet {
  // A file is never made to look whole, by adding an ending or dropping its last line.
  claim if succeeds { result.text.bytes == old bytes }

  if not bytes.is_empty() and bytes.last() != '\n' {
    fail Mistake {
      file,
      line: bytes.count(byte => byte == '\n') + 1,
      message: "there's no line ending, so the file may have been cut short; "
        + "if it's whole, add one",
    }
  }

  if bytes.utf8() is none {
    var number = 1
    for line in bytes.split('\n') {
      if line.utf8() is none { break }
      number += 1
    }

    fail Mistake { file, line: number, message: "it isn't UTF-8 text" }
  }

  Sheet { file, text: bytes.into_text() else panic("it was found to be UTF-8") }
}

pub fn Sheet.mistake(self, line: Int?, message: Str) -> Mistake {
  Mistake { file: @file, line, message }
}

pub type Row { sheet: read Sheet, names: [Text], reader: read csv.Reader }

// The header has to name each of `columns`, in any order. Other columns are ignored, and so are
// blank rows. No cell can span lines.
pub fn Sheet.each_row(self, columns: [Str], handle: fn(Row) fails Mistake) {
  text = through_odd_quote(@text)
  {
    var header = csv.named_reader(text, ',')
    header.rename_columns(name => name.trim())
    for column in columns {
      if not header.names.any(name => name == column) {
        fail @mistake(none, "there's no column called \"{column}\"")
      }
    }

    // A named reader would refuse a blank row of another width.
    var reader = csv.reader(text, ','), rows_read = 0
    width = header.names.size
    while reader.next() catch error { fail first_error(error, text, rows_read, width) } {
      rows_read += 1
      is_header = rows_read == 1
      if is_header or reader.row.all(cell => cell.bytes.all(byte => byte == ' ')) { continue }
      if reader.row.size != width { fail wrong_width(reader.line) }
      handle(Row { sheet: self, names: header.names, reader })
    }
  } catch csv.ParseError(error) {
    if error.kind is :unclosed_quote {
      fail @mistake(error.line, "a quote isn't closed, or a cell has a line break")
    }

    fail @mistake(error.line, "{error.kind.message()}")
  }

  if text.size < @text.size { panic("a last line with an odd quote is always refused") }
}

const quote_or_newline = ascii_set("\"\n")

// Ends the text after the first line with an odd number of quotes. The CSV reader then refuses that
// line, where it would have gone on to the next for a closing quote.
fn through_odd_quote(text: Str) -> Str {
  var at: Size = 0
  while text.bytes[at..].find('"') is some(before) {
    at += before + 1
    inside = text.bytes[at..].find_in(quote_or_newline) else break
    at += inside + 1
    if text[at - 1] == '\n' { return text[..at] }
  }

  text
}

// Reads a malformed row again, in case its first mistake was to have a cell too many. An open
// quote is given ahead of that.
fn first_error(found: csv.ParseError, text: Str, rows_above: Int, width: Size) -> csv.ParseError {
  if found.kind is :unclosed_quote { return found }

  var reader = csv.reader(text, ',')
  for _ in 0..rows_above { _ = reader.next() }

  reader.max_cells = width
  _ = reader.next() catch error {
    if error.kind is :too_many_cells { return wrong_width(error.line) }
  }

  found
}

fn wrong_width(line: Size) -> csv.ParseError { csv.ParseError { line, kind: :wrong_cell_count } }

pub fn Row.line(self) -> Int { @reader.line }

pub fn Row.mistake(self, message: Str) -> Mistake { @sheet.mistake(@line(), message) }

pub fn Row.cell(self, column: Str) -> Str {
  at = @names.find_where(name => name == column) else panic("each_row was given this column")
  @reader.row[at].trim()
}

pub fn Row.name(self, column: Str) -> Str {
  name = @cell(column)
  if name.is_empty() { fail @mistake("{column} is blank") }
  name
}

pub fn Row.student(self) -> Str {
  id = @name("student")
  if ids.first_invisible(id) is some(char) {
    fail @mistake("student has an invisible character, U+{Int(char).hex(4).upper_ascii()}")
  }

  id
}

pub fn Row.hundredths(self, column: Str, low: Int, high: Int) -> Int {
  claim if succeeds { low <= result <= high }

  if parse_hundredths(@cell(column)) is some(number) and low <= number <= high { return number }
  fail @mistake(
    "{column} must be from {show(low)} to {show(high)}, with at most two decimal places"
  )
}

pub fn Row.mark(self, column: Str, top: Mark) -> Mark { @hundredths(column, 0, top) }

pub fn Row.percent(self, column: Str) -> Weight { @hundredths(column, 1, units.full_weight) }
