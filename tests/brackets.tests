import matrixlit { Limits }
import ./helpers { error_of, text_at, refusal_of, value_of }

expect value_of("[1 -2; 3 4]") == "2x2 [[1, -2], [3, 4]]"
expect value_of("[0.5 +1e2 --3 -+(4)]") == "1x4 [[1/2, 100, 3, -4]]"
expect value_of(" 7 ") == "1x1 [[7]]"
expect value_of("-[1 -2]") == "1x2 [[-1, 2]]"
expect value_of(each("[]", "[ ]", "[;]", "[[] []; []]")) == "0x0 []"

test "there are many ways to write the same rows" {
  text = each(
    "[1,2;3,4]",
    "[ 1 , 2, ; 3\t4; ]",
    "[\n  1 2\r\n\n  3 4;\n]\n",
    "[1 ...\n 2; 3...\r\n4]",
    "[[1 2]; [3 4]]",
    "[[1; 3] [2; 4]]",
    "[[] [[1] 2]; []; 3 [] 4]",
  )

  expect value_of(text) == "2x2 [[1, 2], [3, 4]]"
}

test "the blocks of one row needn't line up with those of the next" {
  expect value_of("[[1 2; 4 5] [3; 6]; 7 [8 9]]") == "3x3 [[1, 2, 3], [4, 5, 6], [7, 8, 9]]"
}

fn disagreement(text: Str) -> Text {
  error = error_of(text)
  :blocks_disagree(direction, first, second) = error.problem else return "{error}"
  "<{text_at(text, second.span)}> {second.shape} {direction.name} <{text_at(text, first.span)}> {first.shape}"
}

expect disagreement("[1 2; 3]") == "<3> 1x1 below <1 2> 1x2"
expect disagreement("[1 2,; 3]") == "<3> 1x1 below <1 2,> 1x2"
expect disagreement("[1 2; 3 4; []; 5 -6 7]") == "<5 -6 7> 1x3 below <3 4> 1x2"
expect disagreement("[[1; 2] -(3)]") == "<-(3)> 1x1 beside <[1; 2]> 2x1"
expect disagreement("[0 [1; 2 3] 4]") == "<2 3> 1x2 below <1> 1x1"

// Six elements would fill three rows of two, but not these rows.
expect disagreement("[1 2; 3; 4 5 6]") == "<3> 1x1 below <1 2> 1x2"

test "a message says where both blocks are" {
  expect error_of("[1 2{each("\n", "\r\n")}  3]").text()
    == "line 2, column 3: this 1x1 block can't go below "
      + "the 1x2 block at line 1, column 2: their widths differ"
}

expect refusal_of("[[1; 2] 3]")
  == "<3> this 1x1 block can't go beside the 2x1 block at line 1, column 2: their heights differ"

test "a joined matrix has to be within the size limit" {
  expect value_of("[1 2; 3 4]", Limits { max_elements: 4 }) == "2x2 [[1, 2], [3, 4]]"
  expect refusal_of("[1 2; 3 4]", Limits { max_elements: 3 })
    == "<[1 2; 3 4]> a 2x2 matrix is too large (max_elements is 3)"
}

test "so do the rows of a matrix that has no elements" {
  expect refusal_of("[1:0; 1:0; 1:0]", Limits { max_elements: 2 })
    == "<[1:0; 1:0; 1:0]> a 3x0 matrix is too large (max_elements is 2)"
}
