// Reads CSV in which each row is one line, and says what's wrong with a line that isn't valid.
import csv

pub data BadLine { number: Size, fault: csv.ErrorKind }

pub fn BadLine.message(self) -> Text {
  if @fault is :unclosed_quote { return "a quote isn't closed, or a cell has a line break" }
  "{@fault.message()}"
}

// `width` is the header's number of cells, once that's been read.
pub type Reader { text: Str, rows: csv.Reader, width: Size? = none }

pub fn Reader.new(text: Str) -> Reader {
  Reader { text, rows: csv.reader(through_odd_quote(text), ',') }
}

// Ends the text after the first line with an odd number of quotes, which is never valid. So the csv
// library refuses that line, and doesn't go on to the next for a closing quote. Its LineReader
// needs no such help, but makes reading a sheet a fifth slower.
fn through_odd_quote(text: Str) -> Str {
  var at: Size = 0
  while text.bytes[at..].find('"') is some(before) {
    at += before + 1
    inside = text.bytes[at..].find_in(quote_or_newline) else break
    at += inside + 1
    if text[at - 1] == '\n' { return text[..at] }
  }

  text
}

const quote_or_newline = ascii_set("\"\n")

// Reads the first row, and returns its names without the spaces around them.
pub fn Reader.read_header(edit self) -> List<Text> {
  if not @next() { return [] }
  names: List<Text> = @cells().map(cell => cell.trim())
  if repeats_a_name(@cells()) or repeats_a_name(names) {
    fail BadLine { number: @line(), fault: :duplicate_column }
  }

  @width = names.size
  names
}

fn repeats_a_name(names: [Text]) -> Bool {
  filled = names.filter(name => not name.is_empty())
  Set.of(filled).size < filled.size
}

// Reads the next line that isn't empty, whatever its width. Returns false if there's none.
pub inline fn Reader.next(edit self) -> Bool {
  @rows.next() catch error {
    fail BadLine { number: error.line, fault: @first_fault(error) }
  }
}

pub inline fn Reader.line(self) -> Size { @rows.line }

pub inline fn Reader.cells(self) -> [Text] { @rows.row }

pub inline fn Reader.check_width(self) {
  if @cells().size != @width { fail BadLine { number: @line(), fault: :wrong_cell_count } }
}

// `error` is the line's leftmost open quote, misplaced quote or lone CR. An open quote is given
// even if the line has too many cells. The others aren't, if they're in a cell beyond the header's.
fn Reader.first_fault(self, error: csv.ParseError) -> csv.ErrorKind {
  if error.kind is not :unclosed_quote and @overflows_first(error.line) {
    :wrong_cell_count
  } else {
    error.kind
  }
}

// Whether the line has a cell too many before anything else goes wrong.
fn Reader.overflows_first(self, number: Size) -> Bool {
  line = @text.split('\n').get(number - 1) else panic("the line has just been read")
  var again = csv.reader_with_blank_lines(line, ',')  // This kind keeps a byte-order mark.
  again.max_cells = @width else return false
  _ = again.next() catch error { return error.kind is :too_many_cells }
  false
}
