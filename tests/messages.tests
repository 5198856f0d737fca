// How messages show long numbers and names.

import matrixlit { ParseError, parse }

fn message(text: Str) -> Text {
  _ = parse(text) catch error { return "{error}" }
  "accepted"
}

test "a number of 64 digits or more is cut short" {
  first_60 = "1{"0".repeat(59)}"
  expect message("zeros(1e62,1)")
    == "line 1, column 1: a {first_60}000x1 matrix is too large (max_elements is 100000)"
  expect message("zeros(1e63,1)")
    == "line 1, column 1: a {first_60}...x1 matrix is too large (max_elements is 100000)"
  expect message("1:1e1100")
    == "line 1, column 1: this range has {first_60}... elements (max_elements is 100000)"
}

test "so is a name, though its error holds all of it" {
  name = "x".repeat(64)
  expect message(name) == "line 1, column 1: there's no matrix named {"x".repeat(60)}..."
  expect parse(name) fails ParseError { problem: :unknown_name(held), .. } and held == name
}
