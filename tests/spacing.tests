// Which spaces separate elements, and how a line is continued.

import ./helpers { value_of }

expect value_of(each("[1 -2]", "[1, - 2]", "[1 -(2)]", "[1...\n-2]")) == "1x2 [[1, -2]]"

expect value_of(each("[1 - 2]", "[1-2]", "[1- 2]", "[(1 -2)]", "1 -2", "[1 -...\n2]"))
  == "1x1 [[-1]]"

expect value_of("[1 - -2 2 * -3 4 +5 + 6]") == "1x4 [[3, -6, 4, 11]]"
expect value_of("[1\n- 2]") == "2x1 [[1], [-2]]"

test "a number that ends with its point can be continued" {
  expect value_of("[1 2....\n3]") == "1x3 [[1, 2, 3]]"
}
