// Returns the cells of columns a and b, or else the mistake.
fn cells(text: [u8]) -> Text {
  var found = ""
  Sheet.decode("x.csv", copy text).each_row(["a", "b"], row => {
    found.add("{row.line()}:{row.cell("a")}|{row.cell("b")};")
  }) catch mistake {
    return mistake.describe()
  }

  found
}

test "a sheet is read as a spreadsheet saves it" {
  expect cells("\u{feff}b,note, a\r\n1,,\"x, y\"\r\n\r\n 2 ,hi,z\r\n") == "2:x, y|1;4:z|2;"
}

test "a malformed sheet is refused" {
  expect cells("a,c\n1,2\n") == "x.csv: there's no column called \"b\""
  expect cells("") == "x.csv: there's no column called \"a\""
  expect cells("a,b\n1,2\n3\n").starts_with("x.csv, line 3: ")
  expect cells("a,b\n1,\"2\n") == "x.csv, line 2: a quote isn't closed"
}

test "a last line needs its ending, whatever it holds and whatever else is wrong" {
  before = each("", "a,b\n", "a,a\r\n\r\n", "a,b\n1\n\"2\n")
  last = each("a,b", " ", "\r", "1,2\r", "\"", "\u{feff}")
  stray = List.filled(each(0, 1), u8(0xc3))
  expect cells(concat([stray, before, last, stray]))
    .starts_with("x.csv, line {before.count("\n") + 1}: there's no line ending")
}
