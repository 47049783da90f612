import ./fixtures { course_out_of }

fn whole_texts(marks: [Mark], cutoffs: [Mark] = [0], top: Mark = 10_000) -> List<Text> {
  policy = Policy { ..course_out_of([[100]]).policy, top, cutoffs: copy cutoffs }
  marks.map(mark => {
    Precision.whole.text(policy, mark, plain.band_of(cutoffs, mark))
  })
}

test "a mark goes to the nearest whole number, and a half goes up" {
  expect whole_texts([0, 49, 50, 7249, 7250, 9950, 10_000])
    == ["0", "0", "1", "72", "73", "100", "100"]
  expect whole_texts([99_950, 100_000], top: 100_000) == ["1000", "1000"]
}

test "a whole mark never goes past the top mark" {
  expect whole_texts([9949, 9950, 9995], top: 9995) == ["99", "99", "99"]
  expect whole_texts([50, 99], top: 99) == ["0", "0"]
}

test "a whole mark never goes up into a higher band" {
  expect whole_texts([4949, 4950, 4999, 5000], [0, 5000]) == ["49", "49", "49", "50"]
  expect whole_texts([7250, 7274, 7275], [0, 7275]) == ["72", "72", "73"]
}

test "a whole mark never goes down into a lower band" {
  expect whole_texts([7224, 7225, 7249, 7250], [0, 7225]) == ["72", "73", "73", "73"]
}

test "a band with no whole number in it keeps two places" {
  expect whole_texts([7209, 7210, 7299, 7300], [0, 7210, 7300]) == ["72", "72.10", "72.99", "73"]
  expect whole_texts([9949, 9950, 9995], [0, 9950], top: 9995) == ["99", "99.50", "99.95"]
}
