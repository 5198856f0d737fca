import /tests/helpers { ratio }

type Denominator = Int where 1 <= it <= 4

test "a range is counted even if it's far too long to expand" {
  stop = Number.from_integer(Integer.from_int(10).pow(30))
  range = Range.new(ratio(0, 1), ratio(1, 3), stop) else panic("the step isn't 0")
  expect "{range.count}" == "3000000000000000000000000000001"
}

test "a range agrees with counting in twelfths" (tops: [i8; 3], bottoms: [Denominator; 3]) {
  made =
    Range.new(ratio(tops[0], bottoms[0]), ratio(tops[1], bottoms[1]), ratio(tops[2], bottoms[2]))
  expect (made is none) == (tops[1] == 0)
  range = made else return

  step = Int(tops[1]) * 12 / bottoms[1]
  stop = Int(tops[2]) * 12 / bottoms[2]
  var at = Int(tops[0]) * 12 / bottoms[0], expected = List<Number>()
  while (step > 0 and at <= stop) or (step < 0 and at >= stop) {
    expected.push(ratio(at, 12))
    at += step
  }

  expect range.count.to_int() == expected.size
  expect range.expand() == expected
}
