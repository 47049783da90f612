expect parse_hundredths("12.5") == 1250
expect parse_hundredths("100") == 10_000
expect parse_hundredths("12.345") is none
expect parse_hundredths("") is none

expect show(5) == "0.05"
expect show(-1250) == "-12.50"

test "a tie rounds up, on either side of zero" {
  expect [4, 5, 6].map(total => divide_rounded(total, 10)) == [0, 1, 1]
  expect [-6, -5, -4].map(total => divide_rounded(total, 10)) == [-1, 0, 0]
  expect [1, 2].map(total => divide_rounded(total, 3)) == [0, 1]
}

test "a mark reads back as it was written" (mark: Mark) {
  expect parse_hundredths(show(mark)) == mark
}
