import matrixlit { Limits, Matrix, Span, parse }

// Returns the shape and rows of a text's matrix, as in "1x2 [[1, -2]]".
pub fn value_of(text: Str, limits: Limits = Limits {}, names: Map<Text, Matrix> = Map()) -> Text {
  matrix = parse(text, names, limits)
  "{matrix.shape()} {matrix.rows}"
}

// Returns the text that a refusal points to, and its reason.
pub fn refusal_of(text: Str, limits: Limits = Limits {}, names: Map<Text, Matrix> = Map()) -> Text {
  value = value_of(text, limits, names) catch error {
    return "<{text_at(text, error.span)}> {error.problem}"
  }

  "accepted as {value}"
}

pub const sample_names: Map<Text, Matrix> = Map.of_pairs([
  ("A", parse("[1 2 3; 4 5 6]")),
  ("v", parse("[10 20 30 40]")),
  ("p", parse("[2; 1]")),
])

pub fn named_value(text: Str, limits: Limits = Limits {}) -> Text {
  value_of(text, limits, sample_names)
}

pub fn named_refusal(text: Str, limits: Limits = Limits {}) -> Text {
  refusal_of(text, limits, sample_names)
}

pub fn text_at(text: Str, span: Span) -> Str { text[span.start..span.end] }
