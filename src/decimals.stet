// Reads a number as it was typed, such as 1.25e-3, into an exact fraction.

import big { Integer, Nat }
import ./number { Number, lowest_terms }
import ./ratio { Ratio, equal_fractions, reduced }

// Returns none if the numerator or the denominator needs more than `max_bits`.
// `spelling` has to be one of the lexer's number tokens.
pub fn read_decimal(spelling: Str, max_bits: Size) -> Number? {
  claim if result is some(number) { number.exact() == decimal_value(spelling) }
  claim if result is some(number) { number.top() == 0 or number.bit_length() <= max_bits }

  lowered = spelling.lower_ascii()
  (mantissa, exponent) = lowered.cut('e')
  (whole, after_point) = mantissa.cut('.')
  digits = "{whole}{after_point else ""}"

  spec places = (after_point else "").size
  spec written = (parsed_int(exponent else "0") else 0) - places
  prove decimal_value(spelling) == shifted(value_of_digits(digits, 10), written)

  first = digits.bytes.find_where(digit => digit != '0') else {
    prove value_of_digits(digits, 10) == 0 by { leading_zeros(digits, digits.size) }
    proof equal_fractions(0, big.power(10, -written), 0, 1)
    return Number.from_int(0)
  }

  last = digits.bytes.find_last_where(digit => digit != '0') else panic("one digit isn't 0")
  scale = i128(try (exponent else "0").to_int()) + whole.size - (last + 1)

  // Without zeros at either end, more digits or places than `max_bits` can't cancel down to fewer
  // bits. So 1e999999999 is refused without being worked out.
  if scale.abs() > max_bits { return none }
  significand = (try Nat.parse_decimal(digits[first..last + 1], max_bits)).to_integer()
  proof zeros_at_the_ends(digits, first, last + 1, written)
  prove decimal_value(spelling) == shifted(significand.value(), scale)

  power = Integer.from_int(10).pow(Size(scale.abs()))
  number = if scale >= 0 {
    Number.from_integer(significand.mul(power))
  } else {
    lowest_terms(significand, power)
  }

  if number.bit_length() <= max_bits { number } else { none }
}

// The digits as a whole number, times ten to the exponent, less the places after the point.
pub spec fn decimal_value(spelling: Str) -> Ratio {
  opaque

  (mantissa, exponent) = spelling.lower_ascii().cut('e')
  (whole, after_point) = mantissa.cut('.')
  places = after_point else ""
  shifted(value_of_digits(whole + places, 10), (parsed_int(exponent else "0") else 0) - places.size)
}

// `big.power` is 1 for a negative exponent.
spec fn shifted(value: Int, exponent: Int) -> Ratio {
  reduced(value * big.power(10, exponent), big.power(10, -exponent))
}

proof fn leading_zeros(digits: [u8], first: Int) {
  decreases digits.size
  require 0 <= first <= digits.size, every at in 0..first { digits[at] == '0' }
  claim value_of_digits(digits, 10) == value_of_digits(digits[first..], 10)

  if digits.size > 0 {
    leading_zeros(digits[..digits.size - 1], min(first, digits.size - 1))
  }
}

proof fn zeros_at_the_ends(digits: [u8], first: Int, end: Int, exponent: Int) {
  decreases digits.size
  require 0 <= first <= end <= digits.size
  require every at, digit in digits { first <= at < end or digit == '0' }
  claim shifted(value_of_digits(digits, 10), exponent)
    == shifted(value_of_digits(digits[first..end], 10), exponent + digits.size - end)

  if end == digits.size {
    leading_zeros(digits, first)
  } else {
    shorter = digits[..digits.size - 1]
    value = value_of_digits(shorter, 10)
    equal_fractions(
      value * 10 * big.power(10, exponent),
      big.power(10, -exponent),
      value * big.power(10, exponent + 1),
      big.power(10, -exponent - 1),
    )
    zeros_at_the_ends(shorter, first, end, exponent + 1)
  }
}
