import ./lexer { tokenize }

// Writes the resolved tokens with no spaces.
fn with_commas(text: Str) -> Text {
  var written = ""
  for token in resolve_spacing(tokenize(text)).tokens {
    written.add(if token.kind is :comma { "," } else { text[token.span.start..token.span.end] })
  }

  written
}

test "a sign starts an element just when it has a space before it and none after" {
  left = each("1", "A", "[1]", "(1)", "A'")
  before = each("", " ", "\t", "...\n")
  sign = each("+", "-")
  after = each("", " ", "\t", "...\n")
  right = each("2", ".5", "B", "[2]", "(2)", "-2")

  comma = if before != "" and after == "" { "," } else { "" }
  expect with_commas("[{left}{before}{sign}{after}{right}]") == "[{left}{comma}{sign}{right}]"
}

test "a space separates any two values" {
  left = each("1", "A", "[1]", "(1)", "A'")
  right = each("2", ".5", "B", "[2]", "(2)")
  expect with_commas("[ {left} {right} ]") == "[{left},{right}]"
}

test "no other operator is split from its operands" {
  operator = each("*", "/", "^", ".*", "./", ".^", ":", ",", ";")
  right = each("2", "-2")
  expect with_commas("[1{each("", " ")}{operator}{each("", " ")}{right}]") == "[1{operator}{right}]"
}

test "only the innermost enclosure counts" {
  expect with_commas("1 -2") == "1-2"
  expect with_commas("[(1 -[2 -3] -4) -5] -6") == "[(1-[2,-3]-4),-5]-6"
  expect with_commas("\n[(1\n-2)\n-3]\n") == "[(1-2)\n-3]"
}

test "the tokens end above the first bare row" {
  Resolved { tokens, bare_row } = resolve_spacing(tokenize("1 *\n-2\n\n -3\n-4"))
  expect tokens.map(token => token.kind) == [:number, :star, :minus, :number, :end]
  expect bare_row == Span { start: 9, end: 10, line: 4, column: 2 }
}
