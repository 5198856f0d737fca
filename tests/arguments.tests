// How a name's arguments are written, whatever they mean.

import ./helpers { named_value, refusal_of }

test "an unknown name is refused before its arguments are looked at" {
  text = each("sin(1)", "sin (1)", "sin\n(1)", "[sin(:, 1\n)]", "(sin(1/0))", "sin(1, 2, 3)")
  expect refusal_of(text) == "<sin> there's no matrix named sin"
}

expect refusal_of(each("A()", "A(1,)")) == "<)> expected a number, a name, [ or ("
expect refusal_of("A(,1)") == "<,> expected a number, a name, [ or ("

expect refusal_of(each("A(:2)", "A(:')", "A((:))", "A(-:)"))
  == "<:> expected a number, a name, [ or ("

expect refusal_of(each("A(1 2)", "[A(1 2)]", "[A(1\n2)]"))
  == "<2> expected an operator, a comma or )"

expect refusal_of("[A(1; 2)]") == "<;> expected an operator, a comma or )"
expect refusal_of(each("A(1", "A(:", "[A(1, 2")) == "<(> this is never closed"

test "only a name takes arguments" {
  expect refusal_of(each("A'(1)", "A(1)(1)", "(A)(1)", "[1 2](1)", "2(1)"))
    == "<(> expected an operator or the end of the text"
}

test "the parentheses of arguments are a level of nesting" {
  expect refusal_of("{"f(".repeat(64)}1{")".repeat(64)}") == "<f> there's no matrix named f"
  expect named_value("{"p(".repeat(64)}1{")".repeat(64)}") == "1x1 [[1]]"
  expect refusal_of("{each("f(", "(", "[").repeat(64)}f({each("1", ":", "")})")
    == "<(> brackets and parentheses can't nest more than 64 deep"
}
