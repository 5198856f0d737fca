// Writes a number as people type it, such as -1.25e-7.

part proofs/numerals

import big { Integer, Nat, exponents_add, power }
import ./decimals { decimal_value }
import ./number { Number, minus_is_below_zero }
import ./ratio { equal_fractions, reduced }
import ./writing {
  are_digits, has_one_digit_first, is_decimal_of, is_numeral_of, is_plain, takes_exponent,
}

// Returns `number` as a decimal. If that would never end, it's a fraction, so nothing is rounded.
pub fn numeral(number: Number) -> Text {
  claim is_numeral_of(result, number.top(), number.bottom())

  // Nothing in it can end an element, a row or a line.
  claim every byte in result.bytes { byte is '0'..='9' | '.' | 'e' | '-' | '/' }

  sign = if number.numerator.negative { "-" } else { "" }
  top = number.numerator.magnitude
  bottom = number.denominator.magnitude
  proof minus_is_below_zero(number.numerator)

  // Each place cancels a 2 and a 5 in the denominator, which has fewer of either than it has bits.
  places = bottom.bit_length() - 1
  scaled = top.mul(Nat.from_u64(10).pow(places))
  division = scaled.div_rem(bottom) else panic("a denominator is never 0")
  if division.remainder.is_zero() {
    word = write_decimal(division.quotient, places)
    proof same_value(
      word,
      division.quotient.value(),
      power(10, places),
      top.value(),
      bottom.value(),
    )
    return sign + word
  }

  prove every more: Size { top.value() * power(10, more) % bottom.value() != 0 } by {
    enough_places(top.value(), bottom.value(), places, more)
  }

  "{sign}{write_decimal(top, 0)}/{write_decimal(bottom, 0)}"
}

// Writes significand / 10^places.
fn write_decimal(significand: Nat, places: Size) -> Text {
  claim is_decimal_of(result, significand.value(), power(10, places))
  claim is_unsigned_word(result)

  if significand.is_zero() {
    proof plain_is_decimal("0", 0, places)
    return "0"
  }

  // Numbers from 0.0001 to just under 1,000,000,000 take no exponent.
  digits = significand.decimal()
  exponent = digits.size - 1 - places
  proof digits_of(significand.value())
  proof exponent_decides(significand.value(), digits.size, places)
  if -4 <= exponent < 9 { return with_point(digits, places) }

  mantissa = with_point(digits, digits.size - 1)
  proof scientific_is_decimal(mantissa, exponent, significand.value(), places)
  "{mantissa}e{exponent}"
}

// Puts a point before the last `places` digits, and drops any zeros or point that it would end in.
fn with_point(digits: Str, places: Size) -> Text {
  proved require are_digits(digits) and digits[0] != '0'
  claim is_plain(result) and has_value(result, value_of_digits(digits, 10), places)
  claim if places == digits.size - 1 { has_one_digit_first(result) }

  padded = digits.pad_start(places + 1, '0')
  proof one_byte_each(digits)
  prove padded.bytes == repeated_byte('0', places + 1 - digits.size) + digits.bytes
  prove are_digits(padded)
  proof digits_join(repeated_byte('0', places + 1 - digits.size), digits)
  proof only_zeros(repeated_byte('0', places + 1 - digits.size))
  whole = padded[..padded.size - places]
  fraction = padded[padded.size - places..].trim_end_chars("0")
  spec zeros = padded.bytes[whole.size + fraction.size..]
  prove padded.bytes == whole.bytes + fraction.bytes + zeros
  proof digits_join(whole.bytes + fraction.bytes, zeros)
  proof only_zeros(zeros)
  proof cut_join(whole, '.', fraction)
  if fraction.is_empty() { whole } else { "{whole}.{fraction}" }
}
