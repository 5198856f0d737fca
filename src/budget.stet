// The limits that keep a short text from taking a lot of memory or time, and what each step costs.
//
// A number's work is 1 for every 64 bits of its length, or part of that. Only this module can spend
// work, so these are all the costs. Anything else is free, such as joining blocks.
//
//   Step                     Work                                              Method
//   A typed number           Its work                                          read_number
//   A name, -A or A'         1 for each row, and the work of each number.      pay_for_copy
//                            With no rows, 1 for each column
//   A part, filler or size   As for a copy of it                               make, make_row
//   A range                  For each number, the work of the longer of its    admit_range
//                            start and its step
//   An elementwise operator  1 for each row, and a calculation for each        admit_elementwise
//                            element. * / and ^ with a single number count
//                            as elementwise
//   A matrix product         1 for each row and each element, and two          admit_product
//                            calculations for each term of each element
//   A calculation            The work of the longest of its operands and its   admit_calculation
//                            answer
//   A power                  A calculation, and for each bit of its exponent,  admit_partial_power
//                            the work of the power so far

import big { Integer }
import ./decimals { decimal_value, read_decimal }
import ./errors { Problem }
import ./matrix { Matrix, Shape }
import ./number { Number }
import ./range { Range }

pub data Limits {
  // The most elements, rows or columns in the result, or in any range or block on the way to it.
  max_elements: Size = 100_000,
  // The most bits in a numerator or a denominator. The default holds 1,233 decimal digits.
  max_number_bits: Size = 4_096,
  // The most work in one call. Making or copying a row counts as 1, and a number as 1 for every 64
  // bits of its length. Copying a matrix that has no rows counts as 1 for each column.
  max_work: Size = 1_000_000,
}

const bits_per_work = 64

pub type Budget { pub readonly limits: Limits, pub readonly work_left: Size }

pub fn Budget.new(limits: Limits) -> Budget { Budget { limits, work_left: limits.max_work } }

pub fn Budget.check_shape(self, shape: Shape) fails Problem {
  claim succeeds == is_within(shape, @limits.max_elements)

  limit = @limits.max_elements
  if max(shape.rows, shape.columns) > limit or i128(shape.rows) * shape.columns > limit {
    fail :too_many_elements(shape, limit)
  }
}

// Returns the shape with these sizes. One that's too large for a Shape is over any limit.
pub fn Budget.to_shape(self, rows: Integer, columns: Integer) -> Shape fails Problem {
  claim succeeds == (0 <= rows.value() <= Size.largest() and 0 <= columns.value() <= Size.largest())
  claim if succeeds {
    result.rows == rows.value() and result.columns == columns.value()
  }

  if rows.to_int() is some(height)
      and columns.to_int() is some(width)
      and 0 <= height <= Size.largest()
      and 0 <= width <= Size.largest() {
    return Shape { rows: height, columns: width }
  }

  fail :filler_too_large(rows, columns, @limits.max_elements)
}

pub fn Budget.check_number(self, number: Number) fails Problem {
  if number.bit_length() > @limits.max_number_bits {
    fail :number_too_long(@limits.max_number_bits)
  }
}

// Reads one of the lexer's numbers. A short spelling can stand for a huge number, so this reads no
// more than can be paid for. One that's over both limits is refused for the tighter.
pub fn Budget.read_number(edit self, spelling: Str) -> Number fails Problem {
  claim if succeeds {
    result.exact() == decimal_value(spelling) and @work_left < old @work_left
  }

  claim if fails problem { problem is :number_too_long(_) | :too_much_work(_) }

  max_bits = min(@limits.max_number_bits, @work_left * bits_per_work)
  number = read_decimal(spelling, max_bits) else {
    if max_bits < @limits.max_number_bits { fail :too_much_work(@limits.max_work) }
    fail :number_too_long(max_bits)
  }

  @spend(work_for(number))
  number
}

pub fn Budget.pay_for_copy(edit self, matrix: Matrix) fails Problem {
  claim if succeeds { matrix.shape().extent() <= old @work_left - @work_left }

  // Without rows, a width takes no memory, but a transpose would turn it into rows.
  if matrix.rows.is_empty() { @spend(matrix.width) }
  for index, row in matrix.rows {
    invariant index * (matrix.width + 1) <= old @work_left - @work_left

    @spend(1)
    for number in row { @spend(work_for(number)) }
  }
}

// Makes a part or filler, from copies of the numbers that `element` gives. It costs what a copy of
// it would, and nothing is made until it's checked and paid for.
pub inline fn Budget.make(edit self, shape: Shape, element: fn(Size, Size) -> read Number) -> Matrix
    fails Problem {
  @admit_shape(shape)
  Matrix.filled_by(shape, (row, column) => {
    invariant shape.extent() <= old @work_left - @work_left

    number = element(row, column)
    @admit_element(number)
    number
  })
}

// As `make`, for a row of numbers that are already made, and so needn't be copied.
pub fn Budget.make_row(edit self, take numbers: List<Number>) -> Matrix fails Problem {
  shape = Shape { rows: 1, columns: numbers.size }
  @admit_shape(shape)
  for number in numbers {
    invariant shape.extent() <= old @work_left - @work_left

    @admit_element(number)
  }

  Matrix.from_row(numbers)
}

// Checks a matrix that's about to be made, and pays as if all its numbers were short.
fn Budget.admit_shape(edit self, shape: Shape) fails Problem {
  claim if succeeds {
    is_within(shape, @limits.max_elements) and shape.extent() <= old @work_left - @work_left
  }

  @check_shape(shape)
  @spend(if shape.rows == 0 { shape.columns } else { i128(shape.rows) * (shape.columns + 1) })
}

// Checks a number for such a matrix, and pays for any extra length.
fn Budget.admit_element(edit self, number: Number) fails Problem {
  claim if succeeds { number.bit_length() <= @limits.max_number_bits }
  claim if fails problem { problem is :number_too_long(_) | :too_much_work(_) }
  claim @work_left <= old @work_left

  @check_number(number)
  @spend(work_for(number) - 1)
}

// Checks and pays for a range that's about to be expanded.
pub fn Budget.admit_range(edit self, range: Range) fails Problem {
  spec count = range.count.value()

  claim if succeeds {
    count <= @limits.max_elements and count <= old @work_left - @work_left
  }

  size = @check_range(range)
  @spend(i128(size) * max(work_for(range.start), work_for(range.step)))
}

// Returns the range's count, if that's within the limit.
fn Budget.check_range(self, range: Range) -> Size fails Problem {
  claim succeeds == (range.count.value() <= @limits.max_elements)

  if range.count.to_int() is some(count) and count <= @limits.max_elements { return count }
  fail :range_too_long(range.count, @limits.max_elements)
}

// Pays for the rows of an elementwise answer. Its shape is an operand's, so it needs no check.
pub fn Budget.admit_elementwise(edit self, shape: Shape) fails Problem { @spend(shape.rows) }

// Checks a product that's about to be made, since a column times a row is far larger than either.
// Pays for its rows, and for the zero that each element's sum starts from.
//
// Unlike `admit_shape`, this charges nothing if there are no rows. The right operand has the same
// columns, and has paid for them.
pub fn Budget.admit_product(edit self, shape: Shape) fails Problem {
  @check_shape(shape)
  @spend(i128(shape.rows) * (shape.columns + 1))
}

// Checks and pays for the `answer` of one operation on two numbers.
pub fn Budget.admit_calculation(edit self, left: Number, right: Number, answer: Number)
    fails Problem {
  @check_number(answer)
  @spend(max(work_for(answer), max(work_for(left), work_for(right))))
}

// Checks and pays for a power of the base, on the way to the one that was asked for.
pub fn Budget.admit_partial_power(edit self, power: Number) fails Problem {
  @check_number(power)
  @spend(work_for(power))
}

fn Budget.spend(edit self, work: i128) fails Problem {
  require work >= 0

  if work > @work_left { fail :too_much_work(@limits.max_work) }
  @work_left -= Int(work)
}

fn work_for(number: Number) -> Size {
  claim result >= 1

  number.bit_length().ceil_div(bits_per_work)
}

pub spec fn is_within(shape: Shape, limit: Int) -> Bool {
  shape.rows <= limit and shape.columns <= limit and shape.rows * shape.columns <= limit
}
