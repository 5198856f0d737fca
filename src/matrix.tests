import /tests/helpers { matrix_of }

expect matrix_of([[1, 2], [3, 4], [5]]) fails RaggedRow { index: 2 }
expect matrix_of([]) == Matrix.empty()
expect matrix_of([[7]]).to_number() == Number.from_int(7)
expect matrix_of([[7, 8]]).to_number() is none

test "a transpose swaps rows and columns" {
  turned = matrix_of([[1, 2, 3], [4, 5, 6]]).transposed()
  expect "{turned.shape()}" == "3x2"
  expect turned.elements().filter_map(number => number.to_int()) == [1, 4, 2, 5, 3, 6]
  expect matrix_of([[]]).transposed().shape() == Shape { rows: 0, columns: 1 }
}

test "blocks are joined side by side and stacked" {
  var whole = matrix_of([[1], [4]])
  join(edit whole, matrix_of([[2, 3], [5, 6]]), :beside)
  join(edit whole, Matrix.empty(), each(Direction.all))
  join(edit whole, matrix_of([[7, 8, 9]]), :below)
  expect whole == matrix_of([[1, 2, 3], [4, 5, 6], [7, 8, 9]])
}
