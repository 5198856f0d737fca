// A plain model of how a literal is written. It works a digit at a time, as one would on paper.

import big { Integer }
import matrixlit { Matrix }
import ./fraction { Fraction, fraction, whole }

fn model_number(value: Fraction) -> Text {
  if value.top.is_zero() { return "0" }
  if value.top.negative { return "-" + model_number(value.times(whole(-1))) }
  if not has_decimal(value) {
    one = Integer.from_int(1)
    return "{model_number(fraction(value.top, one))}/{model_number(fraction(value.bottom, one))}"
  }

  is_tiny = is_below(value, whole(10_000).inverse())
  if not is_tiny and is_below(value, whole(1_000_000_000)) { return long_division(value) }

  var scaled = value, exponent = 0
  while is_below(scaled, whole(1)) {
    scaled = scaled.times(whole(10))
    exponent -= 1
  }

  while not is_below(scaled, whole(10)) {
    scaled = scaled.times(whole(10).inverse())
    exponent += 1
  }

  "{long_division(scaled)}e{exponent}"
}

fn is_below(first: Fraction, second: Fraction) -> Bool { first.minus(second).top.negative }

// Whether the denominator is made of just 2s and 5s.
fn has_decimal(value: Fraction) -> Bool {
  var rest = value.bottom
  for factor in [2, 5] {
    while rest.div_rem_floor(Integer.from_int(factor)) is some(division)
        and division.remainder.is_zero() {
      rest = division.quotient
    }
  }

  rest.to_int() == 1
}

fn long_division(value: Fraction) -> Text {
  var text = "", rest = value.top
  loop {
    division = rest.div_rem_floor(value.bottom) else panic("a zero denominator")
    text.add("{division.quotient}")
    if division.remainder.is_zero() { return text }
    if not text.contains(".") { text.add(".") }
    rest = division.remainder.mul_int(10)
  }
}

pub fn model_literal(matrix: Matrix) -> Text {
  shape = matrix.shape()
  if shape.rows == 0 and shape.columns == 0 { return "[]" }
  if shape.rows == 0 or shape.columns == 0 { return "zeros({shape.rows},{shape.columns})" }

  var text = "["
  for row in 0..shape.rows {
    for column in 0..shape.columns {
      if column > 0 { text.add(" ") } else if row > 0 { text.add("; ") }
      number = matrix.at(row, column)
      text.add(model_number(Fraction { top: number.numerator, bottom: number.denominator }))
    }
  }

  text + "]"
}
