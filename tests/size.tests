import matrixlit { Limits, Matrix, parse }
import ./helpers { named_refusal, named_value, refusal_of, value_of }

test "size gives the rows and columns of any expression" {
  (text, rows, columns) = each(("A", 2, 3), ("[A; 1:3]'*p(1)", 3, 3), ("[]", 0, 0), ("1:0", 1, 0))
  expect named_value("size({text})") == "1x2 [[{rows}, {columns}]]"
  expect named_value("size({text}, 1)") == "1x1 [[{rows}]]"
  expect named_value("size({text}, 4/2)") == "1x1 [[{columns}]]"
}

expect named_value("A - 2*eye(size(A))") == "2x3 [[-1, 2, 3], [4, 3, 6]]"
expect named_value("ones(1, size(A,2))") == "1x3 [[1, 1, 1]]"
expect named_value("v(size(1:end, 2))") == "1x1 [[40]]"

test "a dimension is 1 or 2" {
  dimension = each("3", "0", "3/2", ":", "[]", "[1 2]", "2^64 + 1")
  expect named_refusal("size(A, {dimension})") == "<{dimension}> a dimension has to be 1 or 2"
}

expect refusal_of(each("size(:)", "size(:, 3)")) == "<:> only an index can be : alone"
expect refusal_of("size(1/0, 3)") == "<1/0> this divides by zero"
expect refusal_of("size(:,1,1)") == "<size(:,1,1)> a name takes only one or two arguments"
expect refusal_of("size") == "<size> there's no matrix named size"
expect value_of("size(2)", names: Map.of_pairs([("size", parse("[7 8]"))])) == "1x1 [[8]]"

test "the argument of size and its answer are held to the limits" {
  expect named_refusal("size(A)", Limits { max_elements: 5 })
    == "<A> a 2x3 matrix is too large (max_elements is 5)"
  expect named_refusal("size(v, 2)", Limits { max_number_bits: 2 })
    == "<size(v, 2)> a number here is too long to keep exact (max_number_bits is 2)"
}
