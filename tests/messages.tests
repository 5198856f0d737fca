// How messages show long numbers and names.

import matrixlit { ParseError, Problem, parse }
import ./helpers { error_of, sample_names }

test "a number of 64 digits or more is cut short" {
  first_60 = "1{"0".repeat(59)}"
  expect error_of("zeros(1e62,1)").text()
    == "line 1, column 1: a {first_60}000x1 matrix is too large (max_elements is 100000)"
  expect error_of("zeros(1e63,1)").text()
    == "line 1, column 1: a {first_60}...x1 matrix is too large (max_elements is 100000)"
  expect error_of("1:1e1100").text()
    == "line 1, column 1: this range has {first_60}... elements (max_elements is 100000)"
}

test "so is a name, though its error holds all of it" {
  name = "x".repeat(64)
  expect error_of(name).text() == "line 1, column 1: there's no matrix named {"x".repeat(60)}..."
  expect parse(name) fails ParseError { problem: :unknown_name(held), .. } and held == name
}

// Texts that are refused for a number or a name, each with that word and its message around a ~.
fn refusals(length: Int) -> List<(Text, Text, Text)> {
  digits: Text = "1234567891".repeat(length)[..length]
  too_large = "matrix is too large (max_elements is 100000)"
  no_position = "this index has position ~, which a 1x1 matrix doesn't have"
  [
    ("~", "x{digits[1..]}", "there's no matrix named ~"),
    ("~(1)", "_{digits[1..]}", "there's no matrix named ~"),
    ("1:~", digits, "this range has ~ elements (max_elements is 100000)"),
    ("zeros(~,2)", digits, "a ~x2 {too_large}"),
    ("ones(2,~)", digits, "a 2x~ {too_large}"),
    ("eye(~)", digits, "a ~x~ {too_large}"),
    ("n_1(~)", digits, no_position),
    ("n_1(~)", "-{digits[1..]}", no_position),
    ("n_1(~)", "-1/{digits[3..]}", no_position),
  ]
}

test "every message shows a number or a name whole, or as its first 60 characters" {
  length = each(20, 59, 60, 61, 62, 63, 64, 65, 100, 1200)
  for (text, word, wording) in refusals(length) {
    shown: Text = if length < 64 { word } else { "{word[..60]}..." }
    expect parse(text.replace("~", word), sample_names) fails ParseError { problem, .. }
      and "{problem}" == wording.replace("~", shown)
      and words_held(problem).has(word)
  }
}

fn words_held(problem: Problem) -> List<Text> {
  match problem {
    :unknown_name(name) => [name]
    :no_such_position(position, _) => ["{position}"]
    :range_too_long(count, _) => ["{count}"]
    :filler_too_large(rows, columns, _) => ["{rows}", "{columns}"]
    else => []
  }
}
