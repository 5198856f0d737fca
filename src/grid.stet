// What each operator means on whole matrices, for claims to compare the code with. None of it runs.

import ./arithmetic { Operation, Operator }
import ./budget { is_within }
import ./errors { Block, Problem, Span }
import ./filler { Filler }
import ./matrix { Direction, Matrix, Shape, fits }
import ./number { is_library_gcd_right }
import ./ratio { Ratio, step_count, whole }

pub spec data Grid { shape: Shape, rows: List<List<Ratio>> }

// A part of the text, and what it means.
pub spec data Piece { span: Span, grid: Grid }

// Why a text has no meaning.
pub spec type Fault =
  | blocks_disagree(Direction, Block, Block)
  | operands_disagree(Block, Block)
  | not_a_scalar(Block)
  | unknown_name
  | no_such_position(Ratio, Shape)
  | not_an_index(Shape)
  | bad_argument
  | too_many_arguments
  // A division by zero, a fractional exponent or a step of 0.
  | undefined
  | too_large
  | malformed

pub spec fn fault_of(problem: Problem) -> Fault {
  match problem {
    :blocks_disagree(direction, first, second) => :blocks_disagree(direction, first, second)
    :operands_disagree(left, right) => :operands_disagree(left, right)
    :not_a_scalar(block) => :not_a_scalar(block)
    :unknown_name(_) => :unknown_name
    :no_such_position(position, shape) => :no_such_position(position.exact(), shape)
    :not_an_index(shape) => :not_an_index(shape)
    :bad_argument(_) => :bad_argument
    :too_many_arguments => :too_many_arguments
    :division_by_zero | :fractional_exponent | :zero_step => :undefined
    :range_too_long(_, _) | :too_many_elements(_, _) | :filler_too_large(_, _, _) => :too_large
    else => :malformed
  }
}

// The refusals that a text may get even though it has a meaning.
pub spec fn is_excused(problem: Problem) -> Bool {
  problem is :number_too_long(_) | :too_much_work(_) | :nested_too_deeply(_)
    or (problem is :fractional_exponent | :no_such_position(_, _) | :bad_argument(_)
      and not is_library_gcd_right())
}

pub spec fn grid_of(matrix: Matrix) -> Grid {
  opaque

  claim result.shape == Shape { rows: matrix.rows.size, columns: matrix.width }
  claim every row in 0..matrix.rows.size {
    every column in 0..matrix.width { result.at(row, column) == matrix.rows[row][column].exact() }
  }

  filled(
    Shape { rows: matrix.rows.size, columns: matrix.width },
    (row, column) => cell_of(matrix, row, column),
  )
}

spec fn cell_of(matrix: Matrix, row: Int, column: Int) -> Ratio {
  if 0 <= row < matrix.rows.size and 0 <= column < matrix.width {
    matrix.rows[row][column].exact()
  } else {
    whole(0)
  }
}

pub spec fn filled(shape: Shape, cell: fn(Int, Int) -> Ratio) -> Grid {
  claim result.shape == shape and result.is_rectangle()
  claim every row in 0..shape.rows {
    every column in 0..shape.columns { result.at(row, column) == cell(row, column) }
  }

  columns = range_list(0, shape.columns)
  Grid {
    shape,
    rows: range_list(0, shape.rows).map(row => columns.map(column => cell(row, column))),
  }
}

pub spec fn Grid.is_rectangle(self) -> Bool {
  @rows.size == @shape.rows and every row in @rows { row.size == @shape.columns }
}

pub spec fn Grid.at(self, row: Int, column: Int) -> Ratio {
  if 0 <= row < @rows.size and 0 <= column < @rows[row].size {
    @rows[row][column]
  } else {
    whole(0)
  }
}

pub proof fn equal_cells(matrix: Matrix, grid: Grid) {
  require grid.is_rectangle(), grid.shape == Shape { rows: matrix.rows.size, columns: matrix.width }
  require every row in 0..matrix.rows.size {
    every column in 0..matrix.width { matrix.rows[row][column].exact() == grid.at(row, column) }
  }

  claim grid_of(matrix) == grid
}

pub spec fn Grid.is_single(self) -> Bool { @shape.rows == 1 and @shape.columns == 1 }

spec fn Grid.is_nothing(self) -> Bool { @shape.rows == 0 and @shape.columns == 0 }

pub spec fn Piece.block(self) -> Block { Block { span: @span, shape: @grid.shape } }

pub spec fn Piece.scalar(self) -> Ratio fails Fault {
  if @grid.is_single() { @grid.at(0, 0) } else { fail :not_a_scalar(@block()) }
}

pub spec fn Grid.negated(self) -> Grid {
  filled(@shape, (row, column) => @at(row, column).negated())
}

pub spec fn Grid.transposed(self) -> Grid {
  filled(Shape { rows: @shape.columns, columns: @shape.rows }, (row, column) => @at(column, row))
}

pub spec fn single(value: Ratio) -> Grid { filled(Shape { rows: 1, columns: 1 }, (_, _) => value) }

pub spec fn stepped(start: Ratio, step: Ratio, stop: Ratio, max_elements: Size) -> Grid
    fails Fault {
  if step.top == 0 { fail :undefined }

  count = step_count(start, step, stop)
  if count > max_elements { fail :too_large }
  filled(Shape { rows: 1, columns: count }, (_, index) => start.plus(whole(index).times(step)))
}

pub spec fn whole_row(values: [Size], max_elements: Size) -> Grid fails Fault {
  filled(
    shape_within(1, values.size, max_elements),
    (_, column) => whole(values.get(column) else 0),
  )
}

pub spec fn Grid.as_size(self) -> Int? {
  if @is_single() { natural(@at(0, 0)) } else { none }
}

// One size means a square.
pub spec fn Grid.as_sizes(self) -> (Int, Int)? {
  if @as_size() is some(side) { return (side, side) }
  if @shape != (Shape { rows: 1, columns: 2 }) { return none }
  (try natural(@at(0, 0)), try natural(@at(0, 1)))
}

pub spec fn natural(value: Ratio) -> Int? {
  if value.bottom == 1 and value.top >= 0 { value.top } else { none }
}

pub spec fn filled_with(filler: Filler, rows: Int, columns: Int, max_elements: Size) -> Grid
    fails Fault {
  filled(shape_within(rows, columns, max_elements), (row, column) => match filler {
    :zeros => whole(0)
    :ones => whole(1)
    :eye => whole(if row == column { 1 } else { 0 })
  })
}

pub spec fn applied(operator: Operator, left: Piece, right: Piece, max_elements: Size) -> Grid
    fails Fault {
  opaque

  match operator {
    :elementwise(operation) => paired(operation, left, right)
    :product if left.grid.is_single() or right.grid.is_single() => paired(:multiply, left, right)
    :product => multiplied(left, right, max_elements)
    :quotient => {
      _ = right.scalar()
      paired(:divide, left, right)
    }
    :power => {
      _ = left.scalar()
      _ = right.scalar()
      paired(:raise, left, right)
    }
  }
}

// Works on each pair of elements. A single number goes with every element of the other side.
pub spec fn paired(operation: Operation, left: Piece, right: Piece) -> Grid fails Fault {
  if not (left.grid.shape == right.grid.shape or left.grid.is_single() or right.grid.is_single()) {
    fail :operands_disagree(left.block(), right.block())
  }

  shape = if left.grid.is_single() { right.grid.shape } else { left.grid.shape }
  all_defined = every row in 0..shape.rows {
    every column in 0..shape.columns {
      is_defined(operation, left.grid.operand(row, column), right.grid.operand(row, column))
    }
  }

  if not all_defined { fail :undefined }
  filled(
    shape,
    (row, column) => calculated(
      operation,
      left.grid.operand(row, column),
      right.grid.operand(row, column),
    ),
  )
}

pub spec fn Grid.operand(self, row: Int, column: Int) -> Ratio {
  if @is_single() { @at(0, 0) } else { @at(row, column) }
}

pub spec fn is_defined(operation: Operation, left: Ratio, right: Ratio) -> Bool {
  match operation {
    :add | :subtract | :multiply => true
    :divide => right.top != 0
    :raise => right.bottom == 1 and not (left.top == 0 and right.top < 0)
  }
}

pub spec fn calculated(operation: Operation, left: Ratio, right: Ratio) -> Ratio {
  opaque

  match operation {
    :add => left.plus(right)
    :subtract => left.minus(right)
    :multiply => left.times(right)
    :divide => left.over(right)
    :raise => left.to_the(right.top)
  }
}

// The matrix product.
pub spec fn multiplied(left: Piece, right: Piece, max_elements: Size) -> Grid fails Fault {
  terms = left.grid.shape.columns
  if terms != right.grid.shape.rows { fail :operands_disagree(left.block(), right.block()) }

  shape = Shape { rows: left.grid.shape.rows, columns: right.grid.shape.columns }
  if not is_within(shape, max_elements) { fail :too_large }
  filled(shape, (row, column) => dot(left.grid, right.grid, row, column, terms))
}

// The sum of the first `terms` products of a row of `left` and a column of `right`.
pub spec fn dot(left: Grid, right: Grid, row: Int, column: Int, terms: Int) -> Ratio {
  if terms <= 0 { return whole(0) }
  dot(left, right, row, column, terms - 1)
    .plus(left.at(row, terms - 1).times(right.at(terms - 1, column)))
}

// Joins the first `count` pieces.
pub spec fn joined(direction: Direction, pieces: [Piece], count: Int) -> Grid fails Fault {
  decreases count

  if not (0 < count <= pieces.size) {
    return Grid { shape: Shape { rows: 0, columns: 0 }, rows: [] }
  }

  so_far = joined(direction, pieces, count - 1)
  piece = pieces[count - 1]
  if piece.grid.is_nothing() { return so_far }

  neighbor = last_block(pieces, count - 1) else return piece.grid
  if not fits(neighbor.shape, piece.grid.shape, direction) {
    fail :blocks_disagree(direction, neighbor, piece.block())
  }

  glued(direction, so_far, piece.grid)
}

// The last of the first `count` pieces that isn't 0x0.
pub spec fn last_block(pieces: [Piece], count: Int) -> Block? {
  if not (0 < count <= pieces.size) { return none }
  piece = pieces[count - 1]
  if piece.grid.is_nothing() { last_block(pieces, count - 1) } else { piece.block() }
}

pub spec fn glued(direction: Direction, first: Grid, second: Grid) -> Grid fails Fault {
  opaque

  height = first.shape.rows
  width = first.shape.columns
  match direction {
    :beside => filled(
      Shape { rows: height, columns: size_of(width + second.shape.columns) },
      (row, column) => if column < width {
        first.at(row, column)
      } else {
        second.at(row, column - width)
      },
    )
    :below => filled(
      Shape { rows: size_of(height + second.shape.rows), columns: width },
      (row, column) => if row < height {
        first.at(row, column)
      } else {
        second.at(row - height, column)
      },
    )
  }
}

pub spec fn shape_within(rows: Int, columns: Int, max_elements: Size) -> Shape fails Fault {
  shape = Shape { rows: size_of(rows), columns: size_of(columns) }
  if is_within(shape, max_elements) { shape } else { fail :too_large }
}

pub spec fn size_of(count: Int) -> Size fails Fault {
  if 0 <= count <= Size.largest() { count } else { fail :too_large }
}

pub proof fn first_misfit_decides(direction: Direction, pieces: [Piece], count: Int) {
  decreases pieces.size - count
  require 0 <= count <= pieces.size
  claim if joined(direction, pieces, count) fails fault {
    joined(direction, pieces, pieces.size) fails fault
  }

  if count < pieces.size { first_misfit_decides(direction, pieces, count + 1) }
}
