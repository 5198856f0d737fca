// Rectangles of numbers, the two ways to join them, and `Matrix.literal`, which writes one as text.
// Each number of a literal is written by src/numerals.stet.

part proofs/matrix

import ./number { Number }
import ./numerals { numeral }
import ./writing { is_literal_of, is_row_of }

pub data Shape { rows: Size, columns: Size }

pub Shape is Shown {
  fn text(self) -> Text { "{@rows}x{@columns}" }
}

// The most that it has of rows, columns or elements.
internal spec fn Shape.extent(self) -> Int { max(max(@rows, @columns), @rows * @columns) }

// `width` is stored because a matrix with no rows still has one.
pub type Matrix { pub readonly rows: List<List<Number>>, pub readonly width: Size }
  // Every matrix is a rectangle, however it was made.
  claim every row in @rows { row.size == @width }

pub Matrix is Equal

// The row at `index`, counted from 0, isn't as long as the first row.
pub data RaggedRow { index: Size }

pub RaggedRow is Shown {
  fn text(self) -> LogLine {
    "the row at index {@index} differs in length from the first row"
  }
}

// Returns the matrix with no rows and no columns, which is written [].
pub fn Matrix.empty() -> Matrix { Matrix { rows: [], width: 0 } }

pub fn Matrix.from_number(take number: Number) -> Matrix { Matrix.from_row([number]) }

pub fn Matrix.from_row(take row: List<Number>) -> Matrix { Matrix { width: row.size, rows: [row] } }

pub fn Matrix.from_rows(take rows: List<List<Number>>) -> Matrix fails RaggedRow {
  claim succeeds == every row in old rows { row.size == (old rows)[0].size }
  claim if succeeds { result.rows == old rows }

  width = rows.first()?.size else 0
  if rows.find_where(row => row.size != width) is some(index) { fail RaggedRow { index } }
  Matrix { rows, width }
}

// Makes each element from its row and column, counted from 0.
internal inline fn Matrix.filled_by<E>(
  shape: Shape,
  element: fn(Size, Size) -> Number fails E,
) -> Matrix fails E {
  claim if succeeds { result.shape() == shape }

  var rows = List<List<Number>>()
  for row_index in 0..shape.rows {
    var row = List<Number>()
    row.reserve(shape.columns)
    for column in 0..shape.columns { row.push(element(row_index, column)) }
    rows.push(row)
  }

  Matrix { rows, width: shape.columns }
}

pub fn Matrix.shape(self) -> Shape {
  claim result.rows == @rows.size and every row in @rows { row.size == result.columns }

  Shape { rows: @rows.size, columns: @width }
}

// Returns one element. Rows and columns are counted from 0.
pub fn Matrix.at(self, row: Int, column: Int) -> read Number {
  require 0 <= row < @rows.size, 0 <= column < @width

  @rows[row][column]
}

// Returns a copy of the elements, a row at a time.
pub fn Matrix.elements(self) -> List<Number> { @rows.flat_map(row => row) }

internal fn Matrix.element_count(self) -> Size {
  claim result == @rows.size * @width

  Size.of(i128(@rows.size) * @width) else panic("a matrix's elements are all in memory")
}

pub fn Matrix.is_scalar(self) -> Bool { @rows.size == 1 and @width == 1 }

// Returns the element of a 1x1 matrix, and none for any other shape.
pub fn Matrix.to_number(self) -> Number? {
  if @is_scalar() { @rows[0][0] } else { none }
}

pub fn Matrix.transposed(self) -> Matrix {
  claim result.rows.size == @width and result.width == @rows.size
  claim every row in 0..@rows.size {
    every column in 0..@width { result.rows[column][row] == @rows[row][column] }
  }

  Matrix {
    rows: List.filled_by(@width, column => @rows.map(row => row[column])),
    width: @rows.size,
  }
}

// Returns this matrix as one line that people can edit, such as [0.1 -2; 1/3 4e9]. Nothing is
// rounded, so `parse` gives the same matrix back, if its limits allow.
pub fn Matrix.literal(self) -> Text {
  claim is_literal_of(result, self)
  claim not result.has('\n') and not result.has('\r')
  claim terminates

  if is_nothing(@shape()) { return "[]" }
  if @rows.is_empty() or @width == 0 {
    rows = numeral(Number.from_int(@rows.size))
    columns = numeral(Number.from_int(@width))
    proof cut_join(rows, ',', columns)
    return "zeros({rows},{columns})"
  }

  lines = @rows.map(row_literal)
  proof rows_come_apart(lines)
  "[{lines.join("; ")}]"
}

fn row_literal(row: [Number]) -> Text {
  claim if row.size > 0 { is_row_of(result, row) and is_one_row(result) }

  words = row.map(numeral)
  proof if row.size > 0 { words_come_apart(words) }
  words.join(" ")
}

pub proof fn equal_matrices_have_one_literal(first: Matrix, second: Matrix) {
  claim if first == second { first.literal() == second.literal() }
}

// Where a block goes, in relation to the one before it.
pub type Direction = beside | below

// A 0x0 block fits anywhere. Other empty blocks have a height or a width, which has to agree.
pub fn is_nothing(shape: Shape) -> Bool { shape.rows == 0 and shape.columns == 0 }

// Returns the length of the edge along which a block is joined, which its neighbors must share.
pub fn edge(shape: Shape, direction: Direction) -> Size {
  match direction {
    :beside => shape.rows
    :below => shape.columns
  }
}

pub spec fn fits(first: Shape, second: Shape, direction: Direction) -> Bool {
  first.rows + first.columns == 0
    or second.rows + second.columns == 0
    or if direction is :beside {
      first.rows == second.rows
    } else {
      first.columns == second.columns
    }
}

// Adds `block` to `whole`, in time that depends only on the size of `block`.
pub fn join(edit whole: Matrix, take block: Matrix, direction: Direction) {
  proved require fits(whole.shape(), block.shape(), direction)
  proved require whole.width + block.width <= Size.largest()

  spec first = old whole
  spec second = old block

  claim whole.width == match direction {
    :beside => first.width + second.width
    :below => max(first.width, second.width)
  }

  claim whole.shape().extent() <= first.shape().extent() + second.shape().extent()

  // The result has the blocks' own elements in their order, and no others.
  claim if direction is :below or first.rows.is_empty() or second.rows.is_empty() {
    whole.rows == first.rows + second.rows
  } else {
    whole.rows.size == first.rows.size == second.rows.size
      and every index, row in whole.rows { row == first.rows[index] + second.rows[index] }
  }

  if is_nothing(block.shape()) { return }
  if is_nothing(whole.shape()) {
    whole = block
    return
  }

  match direction {
    :below => whole.rows.append(take block.rows)
    :beside => {
      whole.width += block.width
      for index, row in take block.rows { whole.rows[index].append(row) }
    }
  }
}
