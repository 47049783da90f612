import csv
import ./fixtures { all_texts }

const open_quote = "a quote isn't closed, or a cell has a line break"

// Returns the cells of columns a and b, or else the mistake.
fn cells(text: [u8]) -> Text {
  var found = ""
  Sheet.decode("x.csv", copy text).each_row(["a", "b"], row => {
    found.add("{row.line()}:{row.cell("a")}|{row.cell("b")};")
  }) catch mistake {
    return mistake.describe()
  }

  found
}

// What `cells` should give if no row is passed over, and only one can have a mistake.
fn strict_cells(text: Str) -> Text {
  for at, line in text.lines() {
    _ = csv.rows(line, ',') catch error {
      if error.kind is :unclosed_quote { return "x.csv, line {at + 1}: {open_quote}" }
    }
  }

  var found = ""
  {
    var reader = csv.named_reader(text, ',')
    while reader.next() {
      found.add("{reader.line}:{reader.row[0].trim()}|{reader.row[1].trim()};")
    }
  } catch error {
    return "x.csv, line {error.line}: {error.kind.message()}"
  }

  found
}

test "a sheet is read as a spreadsheet saves it" {
  expect cells("\u{feff}b,note, a\r\n1,,\"x, y\"\r\n\r\n 2 ,hi,z\r\n") == "2:x, y|1;4:z|2;"
}

test "a malformed sheet is refused" {
  expect cells("a,c\n1,2\n") == "x.csv: there's no column called \"b\""
  expect cells("") == "x.csv: there's no column called \"a\""
  expect cells("a,b\n1,2\n3\n").starts_with("x.csv, line 3: ")
  expect cells("a,b\n1,\"2\n") == "x.csv, line 2: {open_quote}"
}

test "a last line needs its ending, whatever it holds and whatever else is wrong" {
  before = each("", "a,b\n", "a,a\r\n\r\n", "a,b\n1\n\"2\n")
  last = each("a,b", " ", "\r", "1,2\r", "\"", "\u{feff}")
  stray = List.filled(each(0, 1), u8(0xc3))
  expect cells(concat([stray, before, last, stray]))
    .starts_with("x.csv, line {before.count("\n") + 1}: there's no line ending")
}

test "a short row is like an empty line if it's blank, and is otherwise read strictly" {
  above = each("", " ", ",,,,")
  blank_cells = all_texts(" ", 6).flat_map(spaces => [spaces, "\"{spaces}\""])
  for row in all_texts(" ,\"x", 6) + all_texts(" ,\"\t\u{a0}", 4) + ["\"\n\",", "\"\n\",,\"\"x"] {
    is_cleared = row.split(',').all(cell => blank_cells.any(blank => blank == cell))
    expect cells("a,b\n{above}\n{row}\n1,2\n")
      == strict_cells(if is_cleared { "a,b\n\n\n1,2\n" } else { "a,b\n\n{row}\n1,2\n" })
  }
}

test "a wide blank row doesn't change the next row's mistake" {
  expect cells("a,b\n,,,,\n\"\n") == "x.csv, line 3: {open_quote}"
}

test "only empty lines may come above the header" {
  expect cells("\n\r\na,b\n,\n1,2\n") == "5:1|2;"
  expect cells("{each(",", " ")}\na,b\n1,2\n") == "x.csv: there's no column called \"a\""
}

test "a repeated column name is a mistake, even if the column isn't used" {
  expect cells("a,b,note,{each("note", " note", "a")}\n")
    == "x.csv, line 1: {csv.ErrorKind.duplicate_column.message()}"
}

test "an open quote comes after a mistake on an earlier line, and before a missing column" {
  expect cells("a,b\n1\n2,\"\n3,\"\n") == cells("a,b\n1\n")
  expect cells("\na,\"\n\",c\n") == "x.csv, line 2: {open_quote}"
}

test "no line changes how another is read" {
  ending = each("\n", "\r\n")
  lines = all_texts(",\"x", 4)
  for first in lines {
    above = cells("a,b\n{first}{ending}")
    for second in lines {
      below = cells("a,b\n\n{second}{ending}")
      mistake = [above, below].first_where(found => found.starts_with("x.csv"))
      expect cells("a,b\n{first}{ending}{second}{ending}") == (mistake else (above + below))
    }
  }
}

test "a line's leftmost fault is given, except that an open quote comes before an extra cell" {
  cases: List<(Text, csv.ErrorKind)> = [
    (`1",2,"3`, :bare_quote),
    (`"1"x,2,3`, :text_after_quote),
    ("1,2\r,3", :bare_cr),
    ("\u{feff}\"1\",2,3", :bare_quote),
    (`1,2,3"`, :wrong_cell_count),
    (`1,2,"3"x`, :wrong_cell_count),
  ]
  for (line, fault) in cases {
    expect cells("a,b\n{line}\n") == "x.csv, line 2: {fault.message()}"
  }

  expect cells("a,b\n1,2,\"3\n") == "x.csv, line 2: {open_quote}"
}
