// Picks parts out of a matrix, which is only read, and so is neither copied nor paid for.

import ./budget { Budget, is_within }
import ./errors { Problem }
import ./grid { equal_cells, fault_of, grid_of, is_excused }
import ./matrix { Matrix, Shape, is_nothing }
import ./number { Number, is_library_gcd_right }
import ./selection {
  Selection, crossed, element_at, every_position, is_position, items_of, picked, selection_of,
}

// Some of the positions from 1 to `last`. `:` has no list, since a huge matrix's might not fit.
pub type Index { pub readonly last: Size, shape: Shape, listed: List<Size>? }
  claim match @listed {
    none => @shape == Shape { rows: @last, columns: 1 }
    some(positions) => (@shape.rows == 1 or @shape.columns == 1 or is_nothing(@shape))
      and positions.size == @shape.rows * @shape.columns
      and every position in positions { 1 <= position <= @last }
  }

pub spec fn Index.selection(self) -> Selection {
  match @listed {
    none => every_position(@last)
    some(positions) => Selection { is_colon: false, shape: @shape, positions }
  }
}

pub fn Index.all(last: Size) -> Index {
  Index { last, shape: Shape { rows: last, columns: 1 }, listed: none }
}

// Reads the positions in `value`, as an index of a matrix whose shape is `indexed`.
pub fn Index.from_value(value: Matrix, last: Size, indexed: Shape) -> Index fails Problem {
  spec meant = selection_of(grid_of(value), last, indexed)

  // No position is rounded, wrapped or clamped into the matrix.
  claim if succeeds {
    result.last == last and meant returns selection and result.selection() == selection
  }

  claim if fails problem { is_excused(problem) or meant fails fault_of(problem) }

  shape = value.shape()
  if shape.rows != 1 and shape.columns != 1 and not is_nothing(shape) { fail :not_an_index(shape) }

  spec items = items_of(grid_of(value)) else []
  var positions = List<Size>()
  for offset in 0..value.element_count() {
    invariant positions.size == offset
    invariant every done in 0..offset {
      is_position(items[done], last) and positions[done] == items[done].top
    }

    number = if shape.rows == 1 { value.at(0, offset) } else { value.at(offset, 0) }
    positions.push(to_position(number, last) else fail :no_such_position(number, indexed))
  }

  Index { last, shape, listed: positions }
}

fn to_position(number: Number, last: Size) -> Size? {
  claim match result {
    some(position) => is_position(number.exact(), last) and position == number.exact().top
    none => not is_position(number.exact(), last) or not is_library_gcd_right()
  }

  position = try number.to_int()
  if 1 <= position <= last { position } else { none }
}

fn Index.count(self) -> Size {
  claim result == @selection().positions.size

  @listed?.size else @last
}

// Returns the position at `offset` in the index. Both are counted from 0.
fn Index.at(self, offset: Int) -> Size {
  proved require 0 <= offset < @count()
  claim result < @last and result + 1 == @selection().at(offset)

  if @listed is some(positions) { positions[offset] - 1 } else { offset }
}

// Returns `matrix(rows, columns)`.
pub fn crossing(matrix: Matrix, rows: Index, columns: Index, edit budget: Budget) -> Matrix
    fails Problem {
  proved require rows.last == matrix.rows.size and columns.last == matrix.width

  spec meant =
    crossed(grid_of(matrix), rows.selection(), columns.selection(), old budget.limits.max_elements)

  claim if succeeds { meant returns grid and grid_of(result) == grid }
  claim if fails problem { is_excused(problem) or meant fails fault_of(problem) }
  claim if succeeds {
    result.shape().extent() <= old budget.work_left - budget.work_left
  }

  claim before Matrix.filled_by(made, _) { is_within(made, old budget.limits.max_elements) }

  shape = Shape { rows: rows.count(), columns: columns.count() }
  part = budget.make(shape, (row, column) => inside(matrix, rows.at(row), columns.at(column)))
  prove every row in 0..shape.rows {
    every column in 0..shape.columns {
      part.rows[row][column]
        == matrix.rows[rows.selection().at(row) - 1][columns.selection().at(column) - 1]
    }
  }

  part
}

// As `Matrix.at`, for a place that's proved to be in the matrix.
fn inside(matrix: Matrix, row: Size, column: Size) -> read Number {
  proved require row < matrix.rows.size and column < matrix.width

  matrix.at(row, column)
}

// Returns `matrix(index)`.
pub fn pick(matrix: Matrix, index: Index, edit budget: Budget) -> Matrix fails Problem {
  proved require index.last == matrix.rows.size * matrix.width

  spec meant = picked(grid_of(matrix), index.selection(), old budget.limits.max_elements)

  claim if succeeds { meant returns grid and grid_of(result) == grid }
  claim if fails problem { is_excused(problem) or meant fails fault_of(problem) }
  claim if succeeds {
    result.shape().extent() <= old budget.work_left - budget.work_left
  }

  claim before Matrix.filled_by(made, _) { is_within(made, old budget.limits.max_elements) }

  shape = picked_shape(matrix.shape(), index)

  // The part is a row or a column, so one of `row` and `column` is 0.
  part = budget.make(shape, (row, column) => down_columns(matrix, index.at(row + column)))
  prove every row in 0..shape.rows {
    every column in 0..shape.columns { part.rows[row][column].exact() == meant.at(row, column) }
  }

  proof equal_cells(part, meant)
  part
}

fn picked_shape(indexed: Shape, index: Index) -> Shape {
  claim (result.rows == 1 and result.columns == index.count())
    or (result.columns == 1 and result.rows == index.count())
    or (is_nothing(result) and index.count() == 0)

  if index.listed is none or is_nothing(index.shape) { return index.shape }
  if indexed.rows == 1 and indexed.columns >= 2 { return Shape { rows: 1, columns: index.count() } }
  if indexed.columns == 1 and indexed.rows >= 2 { return Shape { rows: index.count(), columns: 1 } }
  index.shape
}

// Returns the element at `offset`, counting from 0 down each column in turn.
fn down_columns(matrix: Matrix, offset: Size) -> read Number {
  proved require offset < matrix.rows.size * matrix.width

  claim result.exact() == element_at(grid_of(matrix), offset + 1)

  // `element_at` divides just as the code does, so this checks both without dividing: an element
  // comes after the columns to its left, and the elements above it.
  claim every row in 0..matrix.rows.size {
    every column in 0..matrix.width {
      if offset == column * matrix.rows.size + row { result == matrix.rows[row][column] }
    }
  }

  matrix.at(offset % matrix.rows.size, offset / matrix.rows.size)
}
