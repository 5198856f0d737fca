// Compares `literal` with a plain model, and reads each literal back.

import big { Integer, Nat }
import matrixlit { Limits, Matrix, Number, parse }
import ./helpers { ratio }
import ./models/writer { model_literal }

// A literal is read back within the tightest limits on elements and bits that its matrix fits.
fn check(matrix: Matrix) {
  literal = matrix.literal()
  expect literal == model_literal(matrix)

  shape = matrix.shape()
  limits = Limits {
    max_elements: max(max(shape.rows, shape.columns), shape.rows * shape.columns),
    max_number_bits: matrix.elements().map(number => number.bit_length()).max() else 64,
  }

  expect parse(literal, limits: limits) == matrix
}

test "every small fraction is written as the model writes it" {
  bottom = each(1..=130)
  for top in -20..=20 { check(Matrix.from_number(ratio(top, bottom))) }
}

test "so are the numbers at and around each power of ten" {
  power = "1e{each(-22..=22)}"
  for factor in ["1", "9", "1.01", "(1-1e-20)", "(1+1e-20)", "2^-20", "5^-20", "3^-1"] {
    check(parse("[1; -1]*{power}*{factor}"))
  }
}

test "so is every small shape" { check(parse("eye({each(0..=3)}, {each(0..=3)}) - 0.25")) }

type Limbs = List<u64> where it.size <= 3
type Count = Int where 0 <= it <= 70
type Side = Int where 1 <= it <= 3

// Few random fractions have a decimal, so the denominator is made from its factors.
data Element { is_negative: Bool, top: Limbs, tens: Count, twos: Count, fives: Count, other: u8? }

fn number_of(element: Element) -> Number {
  top = Integer.from_sign_and_magnitude(element.is_negative, Nat.from_limbs(element.top))
  bottom = Integer.from_int(2).pow(element.twos).mul(Integer.from_int(5).pow(element.fives))
  Number.fraction(
    top.mul(Integer.from_int(10).pow(element.tens)),
    bottom.mul_int(Int(element.other else 0) + 1),
  ) else panic("no factor of the denominator is 0")
}

test "so is any matrix" (elements: [Element; 9], height: Side, width: Side) {
  check(
    Matrix.from_rows(
      List.filled_by(
        height,
        row => List.filled_by(width, column => number_of(elements[row * width + column])),
      )
    )
  )
}

test "the longest numbers that the default limits accept are read back within them" {
  matrix = parse(each("2^-4095", "5^-1764", "3^-2584", "1e1233", "-1e-1233", "1-2^-4095", "2^4095"))
  expect parse(matrix.literal()) == matrix
}
