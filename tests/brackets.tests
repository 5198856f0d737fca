import matrixlit { Limits }
import ./helpers { error_of, text_at, refusal_of, value_of }

expect value_of("[1 -2; 3 4]") == "2x2 [[1, -2], [3, 4]]"
expect value_of("[0.5 +1e2 --3 -+(4)]") == "1x4 [[1/2, 100, 3, -4]]"
expect value_of(" 7 ") == "1x1 [[7]]"
expect value_of("-[1 -2]") == "1x2 [[-1, 2]]"
expect value_of(each("[]", "[ ]", "[;]", "[[] []; []]")) == "0x0 []"

test "there are many ways to write the same rows" {
  text = each(
    "[1,2;3,4]",
    "[ 1 , 2, ; 3\t4; ]",
    "[\n  1 2\r\n\n  3 4;\n]\n",
    "[1 ...\n 2; 3...\r\n4]",
    "[[1 2]; [3 4]]",
    "[[1; 3] [2; 4]]",
    "[[] [[1] 2]; []; 3 [] 4]",
  )

  expect value_of(text) == "2x2 [[1, 2], [3, 4]]"
}

test "a number that ends with its point can be continued" {
  expect value_of("[1 2....\n3]") == "1x3 [[1, 2, 3]]"
}

test "the blocks of one row needn't line up with those of the next" {
  expect value_of("[[1 2; 4 5] [3; 6]; 7 [8 9]]") == "3x3 [[1, 2, 3], [4, 5, 6], [7, 8, 9]]"
}

fn disagreement(text: Str) -> Text {
  error = error_of(text)
  :blocks_disagree(direction, first, second) = error.problem else return "{error}"
  "<{text_at(text, second.span)}> {second.shape} {direction.name} <{text_at(text, first.span)}> {first.shape}"
}

expect disagreement("[1 2; 3]") == "<3> 1x1 below <1 2> 1x2"
expect disagreement("[1 2,; 3]") == "<3> 1x1 below <1 2,> 1x2"
expect disagreement("[1 2; 3 4; []; 5 -6 7]") == "<5 -6 7> 1x3 below <3 4> 1x2"
expect disagreement("[[1; 2] -(3)]") == "<-(3)> 1x1 beside <[1; 2]> 2x1"
expect disagreement("[0 [1; 2 3] 4]") == "<2 3> 1x2 below <1> 1x1"

// Six elements would fill three rows of two, but not these rows.
expect disagreement("[1 2; 3; 4 5 6]") == "<3> 1x1 below <1 2> 1x2"

test "a message says where both blocks are" {
  expect error_of("[1 2{each("\n", "\r\n")}  3]").text()
    == "line 2, column 3: this 1x1 block can't go below "
      + "the 1x2 block at line 1, column 2: their widths differ"
}

expect refusal_of("[[1; 2] 3]")
  == "<3> this 1x1 block can't go beside the 2x1 block at line 1, column 2: their heights differ"

expect refusal_of("") == "<> expected a number, a name, [ or ("
expect refusal_of(each("[1,,2]", "[,1]")) == "<,> expected a number, a name, [ or ("
expect refusal_of("[1 -]") == "<]> expected a number, a name, [ or ("
expect refusal_of("[1.2.3]") == "<.3> expected an operator, a space, a comma, a semicolon or ]"
expect refusal_of("[[1][2]]") == "<[> expected an operator, a space, a comma, a semicolon or ]"
expect refusal_of("[(1 2)]") == "<2> expected an operator or )"
expect refusal_of("[1] 2") == "<2> expected an operator or the end of the text"
expect refusal_of(each("[", "[1 2", "[1,", "[1;", "[1/0 2")) == "<[> this is never closed"
expect refusal_of("[(1") == "<(> this is never closed"

test "nesting stops at 64 levels" {
  (open, close) = each(("[", "]"), ("(", ")"))
  expect value_of("{open.repeat(64)}1{close.repeat(64)}") == "1x1 [[1]]"
  expect refusal_of("{open.repeat(65)}1{close.repeat(65)}")
    == "<{open}> brackets and parentheses can't nest more than 64 deep"
}

test "the bracket that's too deep is refused, even if no value comes first in it" {
  expect refusal_of("{"[".repeat(65)}{each(";1", "\n1", "")}{"]".repeat(65)}")
    == "<[> brackets and parentheses can't nest more than 64 deep"
}

test "a joined matrix has to be within the size limit" {
  expect value_of("[1 2; 3 4]", Limits { max_elements: 4 }) == "2x2 [[1, 2], [3, 4]]"
  expect refusal_of("[1 2; 3 4]", Limits { max_elements: 3 })
    == "<[1 2; 3 4]> a 2x2 matrix is too large (max_elements is 3)"
}

test "so do the rows of a matrix that has no elements" {
  expect refusal_of("[1:0; 1:0; 1:0]", Limits { max_elements: 2 })
    == "<[1:0; 1:0; 1:0]> a 3x0 matrix is too large (max_elements is 2)"
}

expect refusal_of("[1 1e9999]")
  == "<1e9999> a number here is too long to keep exact (max_number_bits is 4096)"
