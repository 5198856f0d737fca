import ./matrix { Shape }

// Makes a block of each shape. Its elements and its column are its place in the list.
fn blocks(shapes: [(Size, Size)]) -> List<Value> {
  List.filled_by(shapes.size, index => {
    (rows, columns) = shapes[index]
    Value {
      span: Span { start: index, end: index + 1, line: 1, column: index + 1 },
      matrix: Matrix.filled_by(Shape { rows, columns }, (_, _) => Number.from_int(index + 1)),
    }
  })
}

expect "{assemble(blocks([(2, 1), (0, 0), (2, 2)]), :beside).rows}" == "[[1, 3, 3], [1, 3, 3]]"
expect "{assemble(blocks([(0, 0), (1, 2), (2, 2)]), :below).rows}" == "[[2, 2], [3, 3], [3, 3]]"
expect assemble([], each(Direction.all)) == Matrix.empty()

test "a refusal names the nearest block that isn't 0x0" {
  expect assemble(blocks([(2, 1), (2, 3), (0, 0), (1, 3)]), :beside) fails ParseError {
    problem: :blocks_disagree(:beside, Block { span: Span { column: 2, .. }, .. }, _),
    span: Span { column: 4, .. },
  }
}

test "a row with no columns fits only where its size agrees" {
  expect assemble(blocks([(1, 0), (1, 2)]), :beside).shape() == Shape { rows: 1, columns: 2 }
  expect assemble(blocks([(1, 0), (1, 2)]), :below) fails ParseError {
    problem: :blocks_disagree(:below, _, _),
    ..,
  }
}
