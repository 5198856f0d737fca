// Picks parts out of a matrix, which is only read, and so is neither copied nor paid for.

import ./budget { Budget, is_within }
import ./errors { Problem }
import ./grid { equal_cells, fault_of, grid_of, is_excused }
import ./matrix { Matrix, Shape, is_nothing }
import ./number { Number, is_library_gcd_right }
import ./selection { Selection, crossed, every_position, is_position, picked, selection_of }

// Some of the positions from 1 to `last`. `:` has no list, since a huge matrix's might not fit.
pub type Index { pub readonly last: Size, shape: Shape, listed: List<Size>? }
  claim match @listed {
    none => @shape == Shape { rows: @last, columns: 1 }
    some(positions) => (@shape.rows == 1 or @shape.columns == 1 or is_nothing(@shape))
      and positions.size == @shape.rows * @shape.columns
      and every position in positions { 1 <= position <= @last }
  }

pub spec fn Index.selection(self) -> Selection {
  match @listed {
    none => every_position(@last)
    some(positions) => Selection { is_colon: false, shape: @shape, positions }
  }
}

pub fn Index.all(last: Size) -> Index {
  Index { last, shape: Shape { rows: last, columns: 1 }, listed: none }
}

// Reads the positions in `value`, as an index of a matrix whose shape is `indexed`.
pub fn Index.from_value(value: Matrix, last: Size, indexed: Shape) -> Index fails Problem {
  spec meant = selection_of(grid_of(value), last, indexed)

  claim if succeeds {
    result.last == last and meant returns selection and result.selection() == selection
  }

  claim if fails problem { is_excused(problem) or meant fails fault_of(problem) }

  shape = value.shape()
  if shape.rows != 1 and shape.columns != 1 and not is_nothing(shape) { fail :not_an_index(shape) }

  var positions = List<Size>()
  for offset in 0..value.element_count() {
    number = if shape.rows == 1 { value.at(0, offset) } else { value.at(offset, 0) }
    positions.push(to_position(number, last) else fail :no_such_position(number, indexed))
  }

  Index { last, shape, listed: positions }
}

fn to_position(number: Number, last: Size) -> Size? {
  position = try number.to_int()
  if 1 <= position <= last { position } else { none }
}

fn Index.count(self) -> Size { @listed?.size else @last }

// Returns the position at `offset` in the index. Both are counted from 0.
fn Index.at(self, offset: Int) -> Size {
  proved require 0 <= offset < @count()

  if @listed is some(positions) { positions[offset] - 1 } else { offset }
}

// Returns `matrix(rows, columns)`.
pub fn crossing(matrix: Matrix, rows: Index, columns: Index, edit budget: Budget) -> Matrix
    fails Problem {
  proved require rows.last == matrix.rows.size and columns.last == matrix.width

  shape = Shape { rows: rows.count(), columns: columns.count() }
  budget.admit_shape(shape)
  Matrix.filled_by(
    shape,
    (row, column) => budget.admit_element(matrix.at(rows.at(row), columns.at(column))),
  )
}

// Returns `matrix(index)`.
pub fn pick(matrix: Matrix, index: Index, edit budget: Budget) -> Matrix fails Problem {
  proved require index.last == matrix.rows.size * matrix.width

  shape = picked_shape(matrix.shape(), index)
  budget.admit_shape(shape)

  // The part is a row or a column, so one of `row` and `column` is 0.
  Matrix.filled_by(
    shape,
    (row, column) => budget.admit_element(down_columns(matrix, index.at(row + column))),
  )
}

fn picked_shape(indexed: Shape, index: Index) -> Shape {
  if index.listed is none or is_nothing(index.shape) { return index.shape }
  if indexed.rows == 1 and indexed.columns >= 2 { return Shape { rows: 1, columns: index.count() } }
  if indexed.columns == 1 and indexed.rows >= 2 { return Shape { rows: index.count(), columns: 1 } }
  index.shape
}

// Returns the element at `offset`, counting from 0 down each column in turn.
fn down_columns(matrix: Matrix, offset: Size) -> read Number {
  proved require offset < matrix.rows.size * matrix.width

  matrix.at(offset % matrix.rows.size, offset / matrix.rows.size)
}
