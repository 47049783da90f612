fn printed(print: fn(edit Printer)) -> Text {
  var printer = Printer {}
  print(edit printer)
  printer.bytes().utf8_lossy()
}

test "a mark is printed as it's shown" (any_mark: Mark) {
  for mark in [any_mark, 0, 9, 99, 100, 999, 1000, 9999, 10_000, 99_999, 100_000] {
    expect printed((edit printer) => printer.add_mark_cell(:two_places, mark))
      == ",{units.show(mark)}"
  }
}

test "a whole mark has no decimal point, and any other keeps its two places" {
  for number in 0..=1000 {
    expect printed((edit printer) => printer.add_mark_cell(:whole, 100 * number)) == ",{number}"
  }

  expect printed((edit printer) => printer.add_mark_cell(:whole, 9950)) == ",99.50"
}

test "every number of four digits is printed with its zeros" {
  for number in 0..10_000 {
    expect four_digits(u32(number)).le_bytes() == number.zero_pad(4).bytes
  }
}

test "an id is printed as it was read" (number: u32) {
  var names = Names.new()
  padded = List.filled_by(9, size => number.zero_pad(10).last_bytes(size + 1) + "")
  for id in padded + ["0", "1", "0000000", "0000001", "00000000", "99999999", "S1"] {
    key = names.add(id) else panic("there are keys left")
    expect printed((edit printer) => printer.add_id(key, names)) == id
  }
}
