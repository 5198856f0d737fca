// Writes a number as people type it, such as -1.25e-7.

import big { Nat }
import ./number { Number }

// Returns `number` as a decimal. If that would never end, it's a fraction, so nothing is rounded.
pub fn numeral(number: Number) -> Text {
  sign = if number.numerator.negative { "-" } else { "" }
  top = number.numerator.magnitude
  bottom = number.denominator.magnitude

  // Each place cancels a 2 and a 5 in the denominator, which has fewer of either than it has bits.
  places = bottom.bit_length() - 1
  scaled = top.mul(Nat.from_u64(10).pow(places))
  division = scaled.div_rem(bottom) else panic("a denominator is never 0")
  if division.remainder.is_zero() { return sign + write_decimal(division.quotient, places) }

  "{sign}{write_decimal(top, 0)}/{write_decimal(bottom, 0)}"
}

// Writes significand / 10^places.
fn write_decimal(significand: Nat, places: Size) -> Text {
  if significand.is_zero() { return "0" }

  // Numbers from 0.0001 to just under 1,000,000,000 take no exponent.
  digits = significand.decimal()
  exponent = digits.size - 1 - places
  if -4 <= exponent < 9 { return with_point(digits, places) }

  "{with_point(digits, digits.size - 1)}e{exponent}"
}

// Puts a point before the last `places` digits, and drops any zeros or point that it would end in.
fn with_point(digits: Str, places: Size) -> Text {
  padded = digits.pad_start(places + 1, '0')
  whole = padded[..padded.size - places]
  fraction = padded[padded.size - places..].trim_end_chars("0")
  if fraction.is_empty() { whole } else { "{whole}.{fraction}" }
}
