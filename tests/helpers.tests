import matrixlit { Limits, Matrix, Span, parse }

// Returns a literal's shape and rows, as in "1x2 [[1, -2]]".
pub fn value_of(text: Str, limits: Limits = Limits {}) -> Text {
  matrix = parse(text, limits: limits)
  "{matrix.shape()} {matrix.rows}"
}

// Returns the text that a refusal points to, and its reason.
pub fn refusal_of(text: Str, limits: Limits = Limits {}) -> Text {
  value = value_of(text, limits) catch error { return "<{part(text, error.span)}> {error.problem}" }
  "accepted as {value}"
}

pub fn part(text: Str, span: Span) -> Str { text[span.start..span.end] }
