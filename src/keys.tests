fn expect_to_read_back(ids: [Text]) {
  var names = Names.new()
  keys = ids.map(id => names.add(id) else panic("there are keys left"))
  for at, key in keys {
    expect names.id(key) == ids[at]
    expect names.find(ids[at]) == key
  }
}

test "ids that are the same number are different students" {
  expect_to_read_back(["7", "07", "0000007", "00000007", "000000007", "+7", "7.0", "7_0", "7"])
}

test "ids at the ends of each range of keys read back" {
  expect_to_read_back(["00000000", "99999999", "0", "9999999", "100000000", "", "é"])
}

test "any ids read back from their keys" (names: List<Text>, numbers: List<u32>) {
  expect_to_read_back(names + numbers.map(number => "{number}"))
}

expect Names.new().find("Ng") is none

test "names on each side of the longest that's kept in place read back" {
  expect_to_read_back(List.filled_by(60, at => "x".repeat(at / 3) + ["", "\0", "y"][at % 3]))
}

test "queued names, and another part's, get the keys that they'd get one at a time" (
  first: List<Text>,
  second: List<Text>,
) {
  ids = (second + first + second).flat_map(id => ["S{id}", "a much longer name {id}"])
  var plain = Names.new(), other = Names.new()
  for id in first { _ = plain.add("a much longer name {id}") }

  var queued = copy plain, joined = copy plain
  expected = ids.map(id => plain.add(id) else panic("there are keys left"))
  stand_ins = ids.map(id => queued.enqueue(id) else panic("there are keys left"))
  from_queue = queued.add_queued() else panic("there are keys left")
  expect stand_ins.map(key => from_queue[key - first_name]) == expected

  own = ids.map(id => other.add(id) else panic("there are keys left"))
  from_other = joined.add_from(other) else panic("there are keys left")
  expect own.map(key => from_other[key - first_name]) == expected
  expect expected.map(key => joined.id(key)) == ids
}
