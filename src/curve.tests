fn curve_of(points: [(Raw, Mark)]) -> Curve {
  Curve.new(points.map(((raw, scaled)) => Anchor { raw, scaled }))
}

test "a mark between two anchors is on the line between them" {
  curve = curve_of([(0, 0), (30, 5000), (80, 10_000)])
  expect curve.full_marks() == 80
  expect [u16(0), 1, 2, 30, 31, 80].map(raw => curve.scale(raw))
    == [0, 167, 333, 5000, 5100, 10_000]
}

test "half a hundredth rounds up" { expect curve_of([(0, 0), (2, 1)]).scale(1) == 1 }

test "a curve may start above zero, and be flat" {
  curve = curve_of([(0, 2000), (5, 2000), (6, 9000)])
  expect [u16(0), 3, 6].map(raw => curve.scale(raw)) == [2000, 2000, 9000]
}

test "the longest paper scales correctly on the largest scale" {
  expect curve_of([(0, 0), (65_535, 100_000)]).scale(65_534) == 99_998
}

test "anchors that don't make a curve are refused" {
  expect curve_of([]) fails :too_few
  expect curve_of([(0, 0)]) fails :too_few
  expect curve_of([(1, 0), (9, 100)]) fails :no_zero
  expect curve_of([(0, 0), (9, 100), (9, 200)]) fails :repeated(9)
  expect curve_of([(0, 0), (5, 100), (9, 99)]) fails :falls(9)
}
