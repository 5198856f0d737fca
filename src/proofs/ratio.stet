// Why equal fractions reduce to the same Ratio.

part of ratio

pub proof fn gcd_divides(first: Int, second: Int) {
  decreases second.abs()
  require first != 0 or second != 0

  spec common = gcd(first, second)
  claim first / common * common == first and second / common * common == second

  if second != 0 {
    rest = first.abs() % second.abs()
    gcd_divides(second.abs(), rest)
    times = first.abs() / second.abs() * (second.abs() / common) + rest / common
    divides_exactly(first, common, if first < 0 { -times } else { times })
  }
}

pub proof fn divides_exactly(value: Int, divisor: Int, quotient: Int) {
  require divisor != 0, value == quotient * divisor
  claim value / divisor == quotient
}

proof fn gcd_scales(first: Int, second: Int, factor: Int) {
  decreases second
  require first >= 0, second >= 0, factor > 0
  claim gcd(first * factor, second * factor) == gcd(first, second) * factor

  if second > 0 { gcd_scales(second, first % second, factor) }
}

// Reducing a fraction divides both of its parts by the factor that this returns.
pub spec fn common_factor(top: Int, bottom: Int) -> Int {
  require bottom != 0
  claim result != 0 and (result > 0) == (bottom > 0)
  claim reduced(top, bottom).top * result == top and reduced(top, bottom).bottom * result == bottom

  proof gcd_divides(top, bottom)
  proof unfold reduced(top, bottom)

  if bottom < 0 { -gcd(top, bottom) } else { gcd(top, bottom) }
}

proof fn scaling_changes_nothing(top: Int, bottom: Int, factor: Int) {
  require bottom != 0, factor != 0
  claim reduced(top * factor, bottom * factor) == reduced(top, bottom)

  gcd_scales(top.abs(), bottom.abs(), factor.abs())
  prove (bottom * factor).abs() == bottom.abs() * factor.abs()
  common = common_factor(top, bottom)
  prove common_factor(top * factor, bottom * factor) == common * factor
  scaled = reduced(top * factor, bottom * factor)

  // Both numerators multiply back to the same number, so they're equal.
  prove scaled.top * (common * factor) == reduced(top, bottom).top * (common * factor)

  // So do both denominators.
  prove scaled.bottom * (common * factor) == reduced(top, bottom).bottom * (common * factor)
}

pub proof fn equal_fractions(top: Int, bottom: Int, other_top: Int, other_bottom: Int) {
  require bottom != 0, other_bottom != 0, top * other_bottom == other_top * bottom
  claim reduced(top, bottom) == reduced(other_top, other_bottom)

  scaling_changes_nothing(top, bottom, other_bottom)
  scaling_changes_nothing(other_top, other_bottom, bottom)
}

pub proof fn dividing_by_gcd_reduces(top: Int, bottom: Int, new_top: Int, new_bottom: Int) {
  require bottom > 0, new_top * gcd(top, bottom) == top, new_bottom * gcd(top, bottom) == bottom
  claim is_reduced(new_top, new_bottom)

  prove top.abs() == new_top.abs() * gcd(top, bottom)

  gcd_scales(new_top.abs(), new_bottom, gcd(top, bottom))
}

pub proof fn already_reduced(top: Int, bottom: Int) {
  claim if is_reduced(top, bottom) { reduced(top, bottom) == Ratio { top, bottom } }
}

// Arithmetic on a/b and c/d gives the same answer whether or not they're reduced first.
pub proof fn reducing_first_changes_nothing(a: Int, b: Int, c: Int, d: Int) {
  require b != 0, d != 0

  spec left = reduced(a, b)
  spec right = reduced(c, d)
  claim left.plus(right) == reduced(a * d + c * b, b * d)
  claim left.minus(right) == reduced(a * d - c * b, b * d)
  claim left.times(right) == reduced(a * c, b * d)
  claim if c != 0 { left.over(right) == reduced(a * d, b * c) }

  factor = common_factor(a, b) * common_factor(c, d)

  // Reducing first only divides each cross product by `factor`.
  prove left.top * right.bottom * factor == a * d
  prove right.top * left.bottom * factor == c * b
  bottom = left.bottom * right.bottom
  scaling_changes_nothing(left.top * right.bottom + right.top * left.bottom, bottom, factor)
  scaling_changes_nothing(left.top * right.bottom - right.top * left.bottom, bottom, factor)
  scaling_changes_nothing(left.top * right.top, bottom, factor)
  if c != 0 {
    scaling_changes_nothing(left.top * right.bottom, left.bottom * right.top, factor)
  }
}

pub proof fn negating_first_changes_nothing(top: Int, bottom: Int) {
  require bottom != 0
  claim reduced(top, bottom).negated() == reduced(-top, bottom)

  scaling_changes_nothing(
    -reduced(top, bottom).top,
    reduced(top, bottom).bottom,
    common_factor(top, bottom),
  )
}

// Taking in one more of the exponent's bits squares the power, and multiplies it if that bit is
// set.
pub proof fn next_bit_of_power(base: Ratio, exponent: Int, bit: Int) {
  require base.bottom > 0, exponent >= 0, bit >= 0

  spec done = exponent / power(2, bit + 1)
  spec squared = base.to_the(done).times(base.to_the(done))
  claim base.to_the(exponent / power(2, bit))
    == if exponent / power(2, bit) % 2 == 1 { squared.times(base) } else { squared }

  top = power(base.top, done)
  bottom = power(base.bottom, done)
  square_and_multiply(base.top, exponent, bit)
  square_and_multiply(base.bottom, exponent, bit)
  reducing_first_changes_nothing(top, bottom, top, bottom)
  prove squared == reduced(top * top, bottom * bottom)
  scaling_changes_nothing(
    squared.top * base.top,
    squared.bottom * base.bottom,
    common_factor(top * top, bottom * bottom),
  )
}

pub proof fn power_of_zero(base: Ratio, exponent: Int) {
  require base.bottom > 0, exponent >= 0
  claim (base.to_the(exponent).top == 0) == (base.top == 0 and exponent > 0)

  prove (power(base.top, exponent) == 0) == (base.top == 0 and exponent > 0)
}

pub proof fn reducing_keeps_floor(top: Int, bottom: Int, quotient: Int, remainder: Int) {
  require quotient * bottom + remainder == top, 0 <= remainder < bottom or bottom < remainder <= 0

  spec value = reduced(top, bottom)
  claim value.top.floor_div(value.bottom) == quotient

  rest = value.top - quotient * value.bottom
  prove rest * common_factor(top, bottom) == remainder
  prove 0 <= rest < value.bottom
}
