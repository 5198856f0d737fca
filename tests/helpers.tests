// What the tests share.

import big { Integer }
import matrixlit { Limits, Matrix, Number, ParseError, Span, parse }

// Returns the shape and rows of a text's matrix, as in "1x2 [[1, -2]]".
pub fn value_of(text: Str, limits: Limits = Limits {}, names: Map<Text, Matrix> = Map()) -> Text {
  matrix = parse(text, names, limits)
  "{matrix.shape()} {matrix.rows}"
}

pub data Accepted { value: Text }

// Returns the error that refuses a text, and fails the test if there's none.
pub fn error_of(
  text: Str,
  limits: Limits = Limits {},
  names: Map<Text, Matrix> = Map(),
) -> ParseError {
  value = value_of(text, limits, names) catch error { return error }
  fail Accepted { value }
}

// Returns the text that a refusal points to, and its reason, as in "<1/0> this divides by zero".
// `with_place` puts the line and column before the reason, as a user sees it.
pub fn refusal_of(
  text: Str,
  limits: Limits = Limits {},
  names: Map<Text, Matrix> = Map(),
  with_place: Bool = false,
) -> Text {
  error = error_of(text, limits, names)
  message = if with_place { "{error}" } else { "{error.problem}" }
  "<{text_at(text, error.span)}> {message}"
}

// The matrices that the tests share. They're plain numbers, so that the model needn't get them from
// the package.
pub const sample_rows: List<(Text, List<List<Int>>)> = [
  ("A", [[1, 2, 3], [4, 5, 6]]),
  ("S", [[1, 2], [3, 4]]),
  ("v", [[10, 20, 30, 40]]),
  ("v_1", [[5, -6, 0]]),
  ("u", [[5, 6]]),
  ("p", [[2], [1]]),
  ("n_1", [[3]]),
]

pub const sample_names: Map<Text, Matrix> =
  Map.of(sample_rows, ((name, rows)) => (name, matrix_of(rows)))

pub fn named_value(text: Str, limits: Limits = Limits {}) -> Text {
  value_of(text, limits, sample_names)
}

pub fn named_refusal(text: Str, limits: Limits = Limits {}) -> Text {
  refusal_of(text, limits, sample_names)
}

pub fn literal_of(text: Str) -> Text { parse(text, sample_names).literal() }

pub fn text_at(text: Str, span: Span) -> Str { text[span.start..span.end] }

pub fn ratio(top: Int, bottom: Int) -> Number {
  Number.fraction(Integer.from_int(top), Integer.from_int(bottom)) else panic("a zero denominator")
}

pub fn matrix_of(rows: List<List<Int>>) -> Matrix {
  Matrix.from_rows(rows.map(row => row.map(value => Number.from_int(value))))
}
