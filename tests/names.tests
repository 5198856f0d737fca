import matrixlit { Block, Limits, Matrix, ParseError, Shape, Span, parse }
import ./helpers { refusal_of, sample_names }

expect parse("[S u'; 1:n_1]", sample_names) == parse("[1 2 5; 3 4 6; 1 2 3]")
expect parse("[S' -S']", sample_names) == parse("[1 3 -1 -3; 2 4 -2 -4]")
expect parse("[S' - S]", sample_names) == parse("[0 1; -1 0]")
expect parse("[u*u' u (1)]", sample_names) == parse("[61 5 6 1]")

expect refusal_of("[1 width]") == "<width> there's no matrix named width"
expect parse("a", sample_names) fails ParseError { problem: :unknown_name("a"), .. }

test "what looks like an implied product isn't taken for two elements" {
  expect parse(each("[u(1)(2)]", "[2u]", "[u'u]"), sample_names) fails ParseError {
    problem: :expected(:separator),
    ..,
  }
}

test "a named block that doesn't fit is pointed to" {
  expect parse("[S u]", sample_names) fails ParseError {
    problem: :blocks_disagree(
      :beside,
      Block { span: Span { start: 1, end: 2, .. }, shape: Shape { rows: 2, columns: 2 } },
      Block { span: Span { start: 3, end: 4, .. }, shape: Shape { rows: 1, columns: 2 } },
    ),
    ..,
  }
}

test "a named matrix has to be within the size limit" {
  expect parse("S", sample_names, Limits { max_elements: 3 }) fails ParseError {
    problem: :too_many_elements(_, 3),
    ..,
  }
}

test "a name's numbers are held to the limit only once they're picked or calculated with" {
  long: Map<Text, Matrix> = Map.of_pairs([("B", parse("[11 12 13; 21 22 23]"))])
  limits = Limits { max_number_bits: 3 }
  expect parse("[B -B]'", long, limits).literal()
    == "[11 21; 12 22; 13 23; -11 -21; -12 -22; -13 -23]"

  text = each("B(1)", "B+0")
  expect refusal_of(text, limits, long)
    == "<{text}> a number here is too long to keep exact (max_number_bits is 3)"
}
