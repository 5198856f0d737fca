// Reads a number as it was typed, such as 1.25e-3, into an exact fraction.

import big { Integer }
import ./number { Number, lowest_terms }

// Returns none if the numerator or the denominator needs more than `max_bits`.
// `spelling` has to be one of the lexer's number tokens.
pub fn read_decimal(spelling: Str, max_bits: Size) -> Number? {
  lowered = spelling.lower_ascii()
  (mantissa, exponent) = lowered.cut('e')
  (whole, after_point) = mantissa.cut('.')
  digits = "{whole}{after_point else ""}"

  first = digits.bytes.find_where(digit => digit != '0') else return Number.from_int(0)
  last = digits.bytes.find_last_where(digit => digit != '0') else panic("one digit isn't 0")
  scale = i128(try (exponent else "0").to_int()) + whole.size - (last + 1)

  // Without zeros at either end, more digits or places than `max_bits` can't cancel down to fewer
  // bits. So 1e999999999 is refused without being worked out.
  if scale.abs() > max_bits { return none }
  significand = try Integer.parse_decimal(digits[first..last + 1], max_bits)

  power = Integer.from_int(10).pow(Size(scale.abs()))
  number = if scale >= 0 {
    Number.from_integer(significand.mul(power))
  } else {
    lowest_terms(significand, power)
  }

  if number.bit_length() <= max_bits { number } else { none }
}
