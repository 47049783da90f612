fn expect_to_read_back(ids: [Text]) {
  var names = Names.new()
  keys = ids.map(id => names.add(id) else panic("there are keys left"))
  for at, key in keys {
    expect names.id(key) == ids[at]
    expect names.find(ids[at]) == key
  }
}

test "ids that are the same number are different students" {
  expect_to_read_back(["7", "07", "0000007", "00000007", "000000007", "+7", "7.0", "7_0", "7"])
}

test "the ends of each range of keys" {
  expect_to_read_back(["00000000", "99999999", "0", "9999999", "100000000", "", "é"])
}

test "any ids read back from their keys" (names: List<Text>, numbers: List<u32>) {
  expect_to_read_back(names + numbers.map(number => "{number}"))
}

expect Names.new().find("Ng") is none
