// Text that's malformed, or that nests too deeply.

import ./helpers { refusal_of, value_of }

expect refusal_of("") == "<> expected a number, a name, [ or ("
expect refusal_of(each("[1,,2]", "[,1]")) == "<,> expected a number, a name, [ or ("
expect refusal_of("[1 -]") == "<]> expected a number, a name, [ or ("
expect refusal_of("[1.2.3]") == "<.3> expected an operator, a space, a comma, a semicolon or ]"
expect refusal_of("[[1][2]]") == "<[> expected an operator, a space, a comma, a semicolon or ]"
expect refusal_of("[(1 2)]") == "<2> expected an operator or )"
expect refusal_of("[1] 2") == "<2> expected an operator or the end of the text"
expect refusal_of(each("[", "[1 2", "[1,", "[1;", "[1/0 2")) == "<[> this is never closed"
expect refusal_of("[(1") == "<(> this is never closed"

test "nesting stops at 64 levels" {
  (open, close) = each(("[", "]"), ("(", ")"))
  expect value_of("{open.repeat(64)}1{close.repeat(64)}") == "1x1 [[1]]"
  expect refusal_of("{open.repeat(65)}1{close.repeat(65)}")
    == "<{open}> brackets and parentheses can't nest more than 64 deep"
}

test "the bracket that's too deep is refused, even if no value comes first in it" {
  expect refusal_of("{"[".repeat(65)}{each(";1", "\n1", "")}{"]".repeat(65)}")
    == "<[> brackets and parentheses can't nest more than 64 deep"
}
