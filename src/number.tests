import /tests/helpers { ratio }

type Nonzero = i16 where it != 0

expect ratio(1, 10).add(ratio(2, 10)) == ratio(3, 10)
expect ratio(1, 2).sub(ratio(1, 3)) == ratio(1, 6)
expect ratio(2, 3).mul(ratio(-3, 2)) == Number.from_int(-1)
expect ratio(1, 2).div(ratio(0, 5)) is none

expect "{ratio(6, -4)} {ratio(-6, -3)} {ratio(0, -7)}" == "-3/2 2 0"

test "a conversion gives none where the number doesn't fit" {
  huge = Number.from_integer(Integer.from_int(10).pow(400))
  expect ratio(6, 3).to_int() == 2 and ratio(1, 4).to_float() == 0.25
  expect ratio(1, 2).to_int() is none and huge.to_int() is none and huge.to_float() is none
}

test "a float is the nearest one, with the number's sign" (top: i32, bottom: Nonzero) {
  expect ratio(top, bottom).to_float() == F64(top) / F64(bottom)
}

expect ratio(-1, 4).to_float() == -0.25 and ratio(-6, 3).to_int() == -2

test "equal fractions compare equal" (top: i16, bottom: Nonzero, factor: Nonzero) {
  expect ratio(Int(top) * factor, Int(bottom) * factor) == ratio(top, bottom)
}

test "arithmetic can be undone, even beyond an Int" (a: Int, b: Nonzero, c: Int, d: Nonzero) {
  x = ratio(a, b)
  y = ratio(c, d)
  expect x.add(y).sub(y) == x and x.add(y.neg()) == x.sub(y)
  if c != 0 { expect x.mul(y).div(y) == x }
}
