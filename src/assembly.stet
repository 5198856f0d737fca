// Joins a run of blocks into one rectangle, or finds the two that disagree.

import ./errors { Block, ParseError, Problem, Span, refusal }
import ./grid {
  Piece, equal_cells, fault_of, first_misfit_decides, glued, grid_of, joined, last_block,
}
import ./matrix { Direction, Matrix, edge, is_nothing, join }
import ./number { Number }

// A part of the text, and what it comes to.
pub data Value { span: Span, matrix: Matrix }

pub spec fn Value.piece(self) -> Piece { Piece { span: @span, grid: grid_of(@matrix) } }

pub spec fn Value.extent(self) -> Int { @matrix.shape().extent() }

pub fn Value.block(self) -> Block { Block { span: @span, shape: @matrix.shape() } }

pub fn Value.scalar(self) -> Number fails Problem {
  @matrix.to_number() else fail :not_a_scalar(@block())
}

pub fn assemble(take values: List<Value>, direction: Direction) -> Matrix fails ParseError {
  spec given = old values
  spec pieces = given.map(value => value.piece())
  spec meant = joined(direction, pieces, pieces.size)

  proved require values.sum(value => value.extent()) <= Size.largest()

  // Nothing is padded, dropped or reordered.
  claim if succeeds { meant returns grid and grid_of(result) == grid }

  // A refusal names the first block that doesn't fit, and the nearest before it that isn't 0x0.
  claim if fails ParseError { problem, .. } { meant fails fault and fault == fault_of(problem) }

  // The whole is no larger than its blocks, which were paid for, so joining them can be free.
  claim if succeeds {
    result.shape().extent() <= given.sum(value => value.extent())
  }

  var whole = Matrix.empty(), previous: Block? = none
  proof equal_cells(whole, joined(direction, pieces, 0))
  for index, value in take values {
    invariant joined(direction, pieces, index) returns grid and grid_of(whole) == grid
    invariant previous == last_block(pieces, index)
    invariant whole.shape().extent() <= given[..index].sum(done => done.extent())
    invariant match previous {
      some(neighbor) => not is_nothing(whole.shape())
        and edge(whole.shape(), direction) == edge(neighbor.shape, direction)
      none => is_nothing(whole.shape())
    }

    prove pieces[index] == value.piece()
    block = value.block()
    if is_nothing(block.shape) { continue }
    if previous is some(neighbor)
        and edge(neighbor.shape, direction) != edge(block.shape, direction) {
      proof first_misfit_decides(direction, pieces, index + 1)
      fail refusal(block.span, :blocks_disagree(direction, neighbor, block))
    }

    spec before = whole
    spec added = value.matrix
    join(edit whole, take value.matrix, direction)
    proof if previous is none {
      prove whole == added
    } else {
      joining_glues(direction, before, added, whole)
    }

    previous = block
  }

  whole
}

proof fn joining_glues(direction: Direction, first: Matrix, second: Matrix, whole: Matrix) {
  require if direction is :below {
    whole.width == first.width == second.width and whole.rows == first.rows + second.rows
  } else {
    whole.width == first.width + second.width
      and whole.rows.size == first.rows.size == second.rows.size
      and every index, row in whole.rows { row == first.rows[index] + second.rows[index] }
  }

  claim glued(direction, grid_of(first), grid_of(second)) returns grid and grid_of(whole) == grid

  unfold glued(direction, grid_of(first), grid_of(second))
  equal_cells(whole, glued(direction, grid_of(first), grid_of(second)))
}
