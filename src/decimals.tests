fn shown(spelling: Str, max_bits: Size = 64) -> Text {
  number = read_decimal(spelling, max_bits) else return "too long"
  "{number}"
}

expect shown("0.1") == "1/10"
expect shown(each("1.25e-3", ".00125", "125E-5", "0012500e-7")) == "1/800"
expect shown(each("1200", "1200.", "1.2e3", "12.e+2", "1200.000")) == "1200"
expect shown(each("0", "0.00", "0e99999999999999999999")) == "0"

test "the limit is on the value, and not on how it's spelled" {
  expect shown("255", 8) == "255" and shown("256", 8) == "too long"
  expect shown("0.0078125", 8) == "1/128" and shown("0.00390625", 8) == "too long"
  expect shown("{"0".repeat(99)}1.{"0".repeat(99)}e{"0".repeat(99)}", 8) == "1"
}

test "a huge exponent is refused at once" {
  exponent = each("999999999", "9223372036854775807", "9223372036854775808", "99999999999999999999")
  expect shown("10.5e{each("", "-")}{exponent}") == "too long"
}

test "a decimal is its digits over a power of ten" (whole: u32, fraction: u16, exponent: i8) {
  digits = Integer.from_int(Int(whole) * 100_000 + fraction)
  ten = Integer.from_int(10)
  expected = Number.fraction(digits.mul(ten.pow(Int(exponent) + 128)), ten.pow(5 + 128))
  expect read_decimal("{whole}.{fraction.zero_pad(5)}e{exponent}", 1000) == expected
}
