fn visits_of(keys: [Key]) -> Visits {
  var found = Visits.new()
  for key in keys { found.add(key) }

  found
}

test "visits are distinct unless a student comes back, or is in two parts" (
  first: List<Key>,
  second: List<Key>,
) {
  var runs = [first, second]
  for edit keys in runs { keys.dedup() }

  expect are_distinct([visits_of(first), visits_of(second)])
    == (Set.of(runs[0] + runs[1]).size == runs[0].size + runs[1].size)
}

test "keys that share their low bits are different students" {
  expect are_distinct([visits_of([5, 5, 5 + 64, 5 + (1 << range_bits), (1 << key_bits) - 1])])
}

test "two parts' names are compared by their shared keys" {
  renamed = visits_of([7, first_name]).with_keys_replaced([first_name + 9])
  expect are_distinct([renamed, visits_of([first_name])])
  expect not are_distinct([renamed, visits_of([each(7, first_name + 9)])])

  twice = visits_of([first_name, 7, first_name])
  expect not are_distinct([twice.with_keys_replaced([first_name + 9])])
}
