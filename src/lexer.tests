import ./errors { ParseError }

// Returns each token's text, with a bar after all but the empty last one.
fn pieces(text: Str) -> Text {
  tokenize(text).map(token => text[token.span.start..token.span.end]).join("|")
}

expect pieces("[1.5e-3\t.5 2. x_1';-7E2]") == "[|1.5e-3|.5|2.|x_1|'|;|-|7E2|]|"
expect pieces("1./A 2.*A 3.^A A.'") == "1|./|A|2|.*|A|3|.^|A|A|.'|"
expect pieces("1e 1e+x") == "1|e|1|e|+|x|"
expect pieces("") == ""

test "a continuation hides its line break, but the line is still counted" {
  tokens = tokenize(each("1...\n 2", "1 ... \t\r\n 2", "1 ...\n 2 ..."))
  expect tokens.map(token => token.kind) == [:number, :number, :end]
  expect "{tokens[1].span}" == "line 2, column 2"
}

test "text after a continuation is refused, and not dropped" {
  expect tokenize("1 2 ... 10") fails ParseError {
    problem: :text_after_continuation,
    span: Span { column: 9, .. },
  }
}

test "a stray character is pointed to as a whole" {
  expect tokenize("1\n −2") fails ParseError {
    problem: :unexpected_character,
    span: Span { start: 3, end: 6, line: 2, column: 2 },
  }

  expect tokenize(each(".", "1 .. 2", "50%", "1\r2")) fails ParseError {
    problem: :unexpected_character,
    ..,
  }
}
