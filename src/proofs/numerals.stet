// Why a numeral has its number's value and the right form.

part of numerals

// Whether `word`, which has at most `places` digits after its point, is significand / 10^places.
spec fn has_value(word: [u8], significand: Int, places: Int) -> Bool {
  (whole, after_point) = word.cut('.')
  fraction = after_point else ""
  fraction.size <= places
    and value_of_digits(whole + fraction, 10) * power(10, places - fraction.size) == significand
}

spec fn is_unsigned_word(word: [u8]) -> Bool {
  word.size > 0 and word[0] != '-' and every byte in word { byte is '0'..='9' | '.' | 'e' | '-' }
}

proof fn digits_join(front: [u8], back: [u8]) {
  decreases back.size
  claim value_of_digits(front + back, 10)
    == value_of_digits(front, 10) * power(10, back.size) + value_of_digits(back, 10)

  if back.size > 0 { digits_join(front, back[..back.size - 1]) }
}

proof fn only_zeros(digits: [u8]) {
  decreases digits.size
  require every digit in digits { digit == '0' }
  claim value_of_digits(digits, 10) == 0

  if digits.size > 0 { only_zeros(digits[..digits.size - 1]) }
}

proof fn one_byte_each(digits: [u8]) {
  decreases digits.size
  require every digit in digits { digit < 128 }
  claim digits.char_count() == digits.size

  if digits.size > 0 { one_byte_each(digits[..digits.size - 1]) }
}

proof fn digits_of(value: Int) {
  decreases value
  require value > 0

  spec digits = decimal(value)
  claim are_digits(digits) and digits[0] != '0' and value_of_digits(digits, 10) == value
  claim power(10, digits.size - 1) <= value < power(10, digits.size)

  if value >= 10 { digits_of(value / 10) }
}

// A number that has `size` digits is below 10^exponent just if it has no more digits than that.
proof fn compare_with_power(value: Int, size: Int, exponent: Int) {
  require size >= 1, exponent >= 0, power(10, size - 1) <= value < power(10, size)
  claim (value < power(10, exponent)) == (size <= exponent)
}

proof fn exponent_decides(value: Int, size: Int, places: Int) {
  require size >= 1, places >= 0, power(10, size - 1) <= value < power(10, size)
  claim takes_exponent(value, power(10, places)) == not (-4 <= size - 1 - places < 9)

  compare_with_power(value, size, places + 9)
}

proof fn plain_bytes(word: [u8]) {
  require is_plain(word)
  claim word.size > 0 and every byte in word { byte is '0'..='9' | '.' }
}

proof fn already_lowercase(word: Str) {
  require is_unsigned_word(word)
  claim word.lower_ascii() == word
}

// Moving the point and changing the exponent to match leaves the value as it was.
proof fn same_shift(value: Int, written: Int, dropped: Int, places: Int) {
  require dropped >= 0, places >= 0, written == dropped - places
  claim reduced(value * power(10, written), power(10, -written))
    == reduced(value * power(10, dropped), power(10, places))

  if written >= 0 {
    exponents_add(10, written, places)
  } else {
    exponents_add(10, dropped, -written)
  }

  equal_fractions(
    value * power(10, written),
    power(10, -written),
    value * power(10, dropped),
    power(10, places),
  )
}

proof fn plain_is_decimal(word: Str, significand: Int, places: Int) {
  require is_plain(word), has_value(word, significand, places)
  require not takes_exponent(significand, power(10, places))
  claim is_decimal_of(word, significand, power(10, places)) and is_unsigned_word(word)

  plain_bytes(word)
  already_lowercase(word)
  cut_join(word, 'e', "")
  (whole, after_point) = word.cut('.')
  fraction = after_point else ""
  same_shift(value_of_digits(whole + fraction, 10), -fraction.size, places - fraction.size, places)
  prove decimal_value(word) == reduced(significand, power(10, places)) by {
    prove parsed_int("0") == 0
  }
}

proof fn scientific_is_decimal(mantissa: Str, exponent: Int, significand: Int, places: Int) {
  require is_plain(mantissa), has_one_digit_first(mantissa)
  require places >= 0, has_value(mantissa, significand, places + exponent)
  require takes_exponent(significand, power(10, places))

  spec word = mantissa.bytes + ['e'] + signed_decimal(exponent)
  claim is_decimal_of(word, significand, power(10, places)) and is_unsigned_word(word)

  already_lowercase(word)
  cut_join(mantissa, 'e', signed_decimal(exponent))
  (whole, after_point) = mantissa.cut('.')
  fraction = after_point else ""
  written = exponent - fraction.size
  same_shift(value_of_digits(whole + fraction, 10), written, written + places, places)
}

proof fn same_value(word: [u8], top: Int, bottom: Int, other_top: Int, other_bottom: Int) {
  require bottom > 0, other_bottom > 0, top * other_bottom == other_top * bottom
  require is_decimal_of(word, top, bottom)
  claim is_decimal_of(word, other_top, other_bottom)

  equal_fractions(top, bottom, other_top, other_bottom)
  prove (top == 0) == (other_top == 0)
  prove (top >= 1_000_000_000 * bottom) == (other_top >= 1_000_000_000 * other_bottom)
}

// If top/bottom has a decimal with `more` places, then it has one with `places`.
proof fn enough_places(top: Int, bottom: Int, places: Int, more: Int) {
  decreases places + more
  require top >= 0, places >= 0, more >= 0, 0 < bottom < power(2, places + 1)
  claim if top * power(10, more) % bottom == 0 { top * power(10, places) % bottom == 0 }

  if more > 0 and top * power(10, more) % bottom == 0 {
    times = top * power(10, more) / bottom
    if bottom % 2 == 0 or bottom % 5 == 0 {
      // One place cancels this factor, and leaves a denominator with a bit less.
      factor = if bottom % 2 == 0 { 2 } else { 5 }
      rest = bottom / factor
      is_multiple(top * power(10, more), rest, times * factor)
      enough_places(top, rest, places - 1, more)
    } else {
      // The last place cancels nothing, so it isn't needed.
      last_digit(times, bottom, top * power(10, more - 1))
      enough_places(top, bottom, places, more - 1)
    }
  }
}

proof fn is_multiple(value: Int, divisor: Int, times: Int) {
  require divisor > 0, value == times * divisor
  claim value % divisor == 0
}

proof fn last_digit(times: Int, bottom: Int, tens: Int) {
  require times >= 0, bottom > 0, bottom % 2 != 0, bottom % 5 != 0, times * bottom == tens * 10
  claim times / 10 * bottom == tens

  prove times * bottom == times * (bottom / 10) * 10 + times * (bottom % 10)
  prove times % 10 == 0 by { cases bottom % 10 }
}
