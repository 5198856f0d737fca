// Joins a run of blocks into one rectangle, or finds the two that disagree.

import ./errors { Block, ParseError, Problem, Span, refusal }
import ./grid {
  Piece, equal_cells, fault_of, first_misfit_decides, glued, grid_of, joined, last_block,
}
import ./matrix { Direction, Matrix, edge, fits, is_nothing, join }
import ./number { Number }

// A part of the text, and what it comes to.
pub data Value { span: Span, matrix: Matrix }

pub spec fn Value.piece(self) -> Piece { Piece { span: @span, grid: grid_of(@matrix) } }

pub spec fn Value.extent(self) -> Int { @matrix.shape().extent() }

pub fn Value.block(self) -> Block { Block { span: @span, shape: @matrix.shape() } }

pub fn Value.scalar(self) -> Number fails Problem {
  @matrix.to_number() else fail :not_a_scalar(@block())
}

pub fn assemble(take values: List<Value>, direction: Direction) -> Matrix fails ParseError {
  spec given = old values
  spec pieces = given.map(value => value.piece())

  proved require values.sum(value => value.extent()) <= 1 << 56

  claim succeeds == all_fit(given, direction)
  claim if succeeds {
    result.shape().extent() <= given.sum(value => value.extent())
  }

  // A refusal points to two of the blocks, which really don't fit.
  claim if fails ParseError { problem, .. } {
    problem is :blocks_disagree(way, first, second)
      and way == direction
      and not fits(first.shape, second.shape, direction)
      and (any value in given { value.block() == first })
      and (any value in given { value.block() == second })
  }

  // Nothing is padded, dropped or reordered.
  claim if succeeds { is_joined(result, given, direction) }

  claim if succeeds {
    joined(direction, pieces, pieces.size) returns grid and grid_of(result) == grid
  }

  claim if fails ParseError { problem, .. } {
    joined(direction, pieces, pieces.size) fails fault and fault == fault_of(problem)
  }

  var whole = Matrix.empty(), previous: Block? = none
  proof equal_cells(whole, joined(direction, pieces, 0))
  for index, value in take values {
    // The blocks so far all fit, and `whole` holds just their elements.
    invariant all_fit(given[..index], direction)
    invariant is_joined(whole, given[..index], direction)
    invariant if previous is some(neighbor) {
      (any done in given[..index] { done.block() == neighbor })
        and not is_nothing(neighbor.shape)
        and not is_nothing(whole.shape())
        and edge(whole.shape(), direction) == edge(neighbor.shape, direction)
    } else {
      is_nothing(whole.shape()) and every done in given[..index] { is_nothing(done.matrix.shape()) }
    }

    invariant whole.shape().extent() <= given[..index].sum(done => done.extent())
    invariant previous == last_block(pieces, index)
    invariant joined(direction, pieces, index) returns grid and grid_of(whole) == grid

    prove pieces[index] == value.piece()
    block = value.block()
    if is_nothing(block.shape) { continue }
    if previous is some(neighbor)
        and edge(neighbor.shape, direction) != edge(block.shape, direction) {
      proof first_misfit_decides(direction, pieces, index + 1)
      fail refusal(block.span, :blocks_disagree(direction, neighbor, block))
    }

    spec before = whole
    spec added = value.matrix
    join(edit whole, take value.matrix, direction)
    proof if previous is none {
      prove whole == added
    } else {
      joining_glues(direction, before, added, whole)
    }

    previous = block
  }

  whole
}

spec fn all_fit(values: [Value], direction: Direction) -> Bool {
  every first in values {
    every second in values { fits(first.matrix.shape(), second.matrix.shape(), direction) }
  }
}

spec fn is_joined(whole: Matrix, values: [Value], direction: Direction) -> Bool {
  match direction {
    :below => whole.rows == values.flat_map(value => value.matrix.rows)
    :beside => (every value in values { value.matrix.rows.size <= whole.rows.size })
      and every index, row in whole.rows {
        row == values.flat_map(value => row_of(value.matrix, index))
      }
  }
}

// A 0x0 block has no rows, and adds nothing to those of its neighbors.
spec fn row_of(matrix: Matrix, index: Int) -> [Number] {
  if 0 <= index < matrix.rows.size { matrix.rows[index] } else { [] }
}

proof fn joining_glues(direction: Direction, first: Matrix, second: Matrix, whole: Matrix) {
  require if direction is :below {
    whole.width == first.width == second.width and whole.rows == first.rows + second.rows
  } else {
    whole.width == first.width + second.width
      and whole.rows.size == first.rows.size == second.rows.size
      and every index, row in whole.rows { row == first.rows[index] + second.rows[index] }
  }

  claim glued(direction, grid_of(first), grid_of(second)) returns grid and grid_of(whole) == grid

  unfold glued(direction, grid_of(first), grid_of(second))
  equal_cells(whole, glued(direction, grid_of(first), grid_of(second)))
}
