import matrixlit { Limits }
import ./helpers { refusal_of, value_of }

expect value_of("[1:3; 5:-2:0]") == "2x3 [[1, 2, 3], [5, 3, 1]]"
expect value_of(each("[3:-1:1]", "[3 : -1 : 1]", "[3 :-1 :1]", "1+2:-1:3-2")) == "1x3 [[3, 2, 1]]"
expect value_of("[1:3 -1]") == "1x4 [[1, 2, 3, -1]]"
expect value_of("[1:3 - 1]") == "1x2 [[1, 2]]"
expect value_of("[0 -1:1]") == "1x4 [[0, -1, 0, 1]]"

test "the end is included just when a step lands on it exactly" {
  expect value_of("0:0.1:0.3") == "1x4 [[0, 1/10, 1/5, 3/10]]"
  expect value_of("0:0.1:0.3-1e-99") == "1x3 [[0, 1/10, 1/5]]"
  expect value_of("(1e30:1e30+2) - 1e30") == "1x3 [[0, 1, 2]]"
  expect value_of(each("2:2", "2:-1:2", "2:9:3")) == "1x1 [[2]]"
}

test "a range that starts past its end is a row with no columns" {
  expect value_of(each("1:0", "1:0.5", "1:-1:1.5", "1e99:0")) == "1x0 [[]]"
  expect value_of("[1:0 5]") == "1x1 [[5]]"
  expect refusal_of("[1:0; 1 2]")
    == "<1 2> this 1x2 block can't go below the 1x0 block at line 1, column 2: their widths differ"
}

test "a range over the limit is refused with its exact count" {
  expect value_of("0:1/3:1", Limits { max_elements: 4 }) == "1x4 [[0, 1/3, 2/3, 1]]"
  expect refusal_of("0:1/3:1", Limits { max_elements: 3 })
    == "<0:1/3:1> this range has 4 elements (max_elements is 3)"

  expect refusal_of("[0 1:1e20]")
    == "<1:1e20> this range has 100000000000000000000 elements (max_elements is 100000)"
}

test "a range's elements have to be within the limit on numbers" {
  expect refusal_of("1/17:1/19:1", Limits { max_number_bits: 8 })
    == "<1/17:1/19:1> a number here is too long to keep exact (max_number_bits is 8)"
}

expect refusal_of("[1:0:1]") == "<1:0:1> a range's step can't be 0"
expect refusal_of("1:2:3:4") == "<:> a range is start:stop or start:step:stop"

test "each part of a range is a single number" {
  (text, column) = each(("[1 2]:3", 1), ("1:[1 2]:3", 3), ("1:1:[1 2]", 5))
  expect refusal_of(text)
    == "<{text}> the 1x2 block at line 1, column {column} has to be a single number"
}
