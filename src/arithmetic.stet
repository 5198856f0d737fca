// What the operators do to matrices.

import big
import ./assembly { Value }
import ./budget { Budget }
import ./errors { Problem }
import ./grid {
  applied, calculated, dot, equal_cells, fault_of, grid_of, is_defined, is_excused, multiplied,
  paired,
}
import ./matrix { Matrix, Shape }
import ./number { Number, is_library_gcd_right }
import ./ratio { already_reduced, next_bit_of_power, power_of_zero }

pub type Operation = add | subtract | multiply | divide | raise

pub type Operator =
  // + - .* ./ .^
  | elementwise(Operation)
  // *
  | product
  // /
  | quotient
  // ^
  | power

pub fn apply(operator: Operator, left: Value, right: Value, edit budget: Budget) -> Matrix
    fails Problem {
  spec meant = applied(operator, left.piece(), right.piece(), old budget.limits.max_elements)

  claim if succeeds { meant returns grid and grid_of(result) == grid }
  claim if fails problem {
    is_excused(problem) or (meant fails fault and fault == fault_of(problem))
  }

  claim if succeeds {
    budget.work_left <= old budget.work_left
      and result.shape().extent()
        <= left.extent() + right.extent() + old budget.work_left - budget.work_left
  }

  operation = match operator {
    :elementwise(each_pair) => each_pair
    :product if left.matrix.is_scalar() or right.matrix.is_scalar() => :multiply
    :product => return matrix_product(left, right, edit budget)
    // In linear algebra, a matrix's inverse and powers aren't elementwise, so these would mislead.
    :quotient if not right.matrix.is_scalar() => fail :not_a_scalar(right.block())
    :quotient => :divide
    :power if not left.matrix.is_scalar() => fail :not_a_scalar(left.block())
    :power if not right.matrix.is_scalar() => fail :not_a_scalar(right.block())
    :power => :raise
  }

  elementwise(operation, left, right, edit budget)
}

pub fn negated(matrix: Matrix) -> Matrix {
  claim grid_of(result) == grid_of(matrix).negated() by {
    equal_cells(result, grid_of(matrix).negated())
  }

  Matrix.filled_by(matrix.shape(), (row, column) => matrix.at(row, column).neg())
}

fn elementwise(operation: Operation, left: Value, right: Value, edit budget: Budget) -> Matrix {
  spec meant = paired(operation, left.piece(), right.piece())

  claim if succeeds { meant returns grid and grid_of(result) == grid }
  claim if fails problem {
    is_excused(problem) or (meant fails fault and fault == fault_of(problem))
  }

  claim budget.work_left <= old budget.work_left

  shape = if left.matrix.is_scalar() { right.matrix.shape() } else { left.matrix.shape() }
  if not right.matrix.is_scalar() and right.matrix.shape() != shape {
    fail Problem.operands_disagree(left.block(), right.block())
  }

  budget.admit_elementwise(shape)
  answers = Matrix.filled_by(shape, (row, column) => {
    invariant budget.work_left <= old budget.work_left

    first = operand_at(left.matrix, row, column)
    second = operand_at(right.matrix, row, column)
    calculate(operation, first, second, edit budget)
  })

  prove every row in 0..shape.rows {
    every column in 0..shape.columns {
      first = grid_of(left.matrix).operand(row, column)
      second = grid_of(right.matrix).operand(row, column)
      is_defined(operation, first, second)
        and answers.rows[row][column].exact() == calculated(operation, first, second)
    }
  }

  answers
}

// A 1x1 operand goes with every element of the other.
fn operand_at(matrix: Matrix, row: Size, column: Size) -> read Number {
  proved require matrix.is_scalar() or (row < matrix.rows.size and column < matrix.width)

  if matrix.is_scalar() { matrix.at(0, 0) } else { matrix.at(row, column) }
}

fn matrix_product(left: Value, right: Value, edit budget: Budget) -> Matrix {
  spec meant = multiplied(left.piece(), right.piece(), old budget.limits.max_elements)

  claim if succeeds { meant returns grid and grid_of(result) == grid }
  claim if fails problem {
    is_excused(problem) or (meant fails fault and fault == fault_of(problem))
  }

  claim if succeeds {
    result.width == right.matrix.width
      and result.rows.size * (result.width + 1) <= old budget.work_left - budget.work_left
  }

  if left.matrix.width != right.matrix.rows.size {
    fail Problem.operands_disagree(left.block(), right.block())
  }

  shape = Shape { rows: left.matrix.rows.size, columns: right.matrix.width }
  budget.admit_product(shape)

  product = Matrix.filled_by(
    shape,
    (row, column) => dot_product(left.matrix, right.matrix, row, column, edit budget),
  )
  prove every row in 0..shape.rows {
    every column in 0..shape.columns {
      product.rows[row][column].exact()
        == dot(grid_of(left.matrix), grid_of(right.matrix), row, column, left.matrix.width)
    }
  }

  product
}

fn dot_product(
  left: Matrix,
  right: Matrix,
  row: Size,
  column: Size,
  edit budget: Budget,
) -> Number {
  require row < left.rows.size, column < right.width, left.width == right.rows.size
  claim if succeeds {
    result.exact() == dot(grid_of(left), grid_of(right), row, column, left.width)
  }

  claim if fails problem { is_excused(problem) }

  var total = Number.from_int(0)
  for index in 0..left.width {
    invariant total.exact() == dot(grid_of(left), grid_of(right), row, column, index)

    term = calculate(:multiply, left.at(row, index), right.at(index, column), edit budget)
    total = calculate(:add, total, term, edit budget)
  }

  total
}

fn calculate(operation: Operation, left: Number, right: Number, edit budget: Budget) -> Number {
  spec has_value = is_defined(operation, left.exact(), right.exact())

  claim if succeeds {
    has_value and result.exact() == calculated(operation, left.exact(), right.exact())
  }

  claim budget.work_left <= old budget.work_left
  claim if succeeds { result.bit_length() <= budget.limits.max_number_bits }
  claim if fails problem {
    is_excused(problem) or (not has_value and fault_of(problem) is :undefined)
  }

  answer = match operation {
    :add => left.add(right)
    :subtract => left.sub(right)
    :multiply => left.mul(right)
    :divide => left.div(right) else fail Problem.division_by_zero
    :raise => raise(left, right, edit budget)
  }

  budget.admit_calculation(left, right, answer)
  answer
}

// Squares and multiplies, from the exponent's top bit down. No value on the way is longer than the
// answer, so checking each one stops 9^1e99 early, and refuses nothing that would have fit.
fn raise(base: Number, exponent: Number, edit budget: Budget) -> Number {
  spec times = exponent.exact()
  spec divides_by_zero = base.exact().top == 0 and times.top < 0

  claim if succeeds {
    times.bottom == 1 and not divides_by_zero and result.exact() == base.exact().to_the(times.top)
  }

  claim if fails problem {
    match problem {
      :fractional_exponent => times.bottom != 1 or not is_library_gcd_right()
      :division_by_zero => times.bottom == 1 and divides_by_zero
      else => problem is :number_too_long(_) | :too_much_work(_)
    }
  }

  // Most roots have no exact value.
  proof already_reduced(exponent.top(), exponent.bottom())
  if not exponent.is_whole() { fail Problem.fractional_exponent }

  spec size = exponent.numerator.magnitude.value()
  prove times.top == exponent.top() and times.bottom == 1
  var power = Number.from_int(1)
  for bit in reverse 0..exponent.numerator.magnitude.bit_length() {
    invariant power.exact() == base.exact().to_the(size / big.power(2, bit))

    proof next_bit_of_power(base.exact(), size, bit)
    power = power.mul(power)
    if exponent.numerator.magnitude.has_bit(bit) { power = power.mul(base) }
    budget.admit_partial_power(power)
  }

  proof power_of_zero(base.exact(), size)
  if not exponent.numerator.negative { return power }
  Number.from_int(1).div(power) else fail Problem.division_by_zero
}
