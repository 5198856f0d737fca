// The limits that keep a short literal from taking a lot of memory or time.

import big { Integer }
import ./errors { Problem }
import ./matrix { Matrix, Shape }
import ./number { Number }
import ./range { Range }

pub data Limits {
  // The most elements, rows or columns in the result, or in any range or block on the way to it.
  max_elements: Size = 100_000,
  // The most bits in a numerator or a denominator. The default holds 1,233 decimal digits.
  max_number_bits: Size = 4_096,
  // The most work in one call. Making or copying a row counts as 1, and a number as 1 for every 64
  // bits of its length. Copying a matrix that has no rows counts as 1 for each column.
  max_work: Size = 1_000_000,
}

const bits_per_work = 64

pub type Budget { pub readonly limits: Limits, pub readonly work_left: Size }

pub fn Budget.new(limits: Limits) -> Budget { Budget { limits, work_left: limits.max_work } }

pub fn Budget.check_shape(self, shape: Shape) fails Problem {
  claim succeeds == is_within(shape, @limits.max_elements)

  limit = @limits.max_elements
  if max(shape.rows, shape.columns) > limit or i128(shape.rows) * shape.columns > limit {
    fail :too_many_elements(shape, limit)
  }
}

// Returns the shape with these sizes. One that's too large for a Shape is over any limit.
pub fn Budget.to_shape(self, rows: Integer, columns: Integer) -> Shape fails Problem {
  claim succeeds == (0 <= rows.value() <= 1 << 56 and 0 <= columns.value() <= 1 << 56)
  claim if succeeds {
    result.rows == rows.value() and result.columns == columns.value()
  }

  if rows.to_int() is some(height)
      and columns.to_int() is some(width)
      and 0 <= height <= 1 << 56
      and 0 <= width <= 1 << 56 {
    return Shape { rows: height, columns: width }
  }

  fail :filler_too_large(rows, columns, @limits.max_elements)
}

// Returns the range's count, if that's within the limit.
pub fn Budget.check_range(self, range: Range) -> Size fails Problem {
  claim succeeds == (range.count.value() <= @limits.max_elements)

  if range.count.to_int() is some(count) and count <= @limits.max_elements { return count }
  fail :range_too_long(range.count, @limits.max_elements)
}

pub fn Budget.check_number(self, number: Number) fails Problem {
  if number.bit_length() > @limits.max_number_bits {
    fail :number_too_long(@limits.max_number_bits)
  }
}

pub fn Budget.spend(edit self, work: i128) fails Problem {
  require work >= 0

  if work > @work_left { fail :too_much_work(@limits.max_work) }
  @work_left -= Int(work)
}

// Returns the most bits that the work that's left can pay for in one number.
pub fn Budget.affordable_bits(self) -> Int { @work_left * bits_per_work }

// Pays for a copy of `matrix`.
pub fn Budget.pay_for(edit self, matrix: Matrix) fails Problem {
  claim if succeeds { matrix.shape().extent() <= old @work_left - @work_left }

  // Without rows, a width takes no memory, but a transpose would turn it into rows.
  if matrix.rows.is_empty() { @spend(matrix.width) }
  for index, row in matrix.rows {
    invariant index * (matrix.width + 1) <= old @work_left - @work_left

    @spend(1)
    for number in row { @spend(work_for(number)) }
  }
}

// Makes a part, filler or the answer of `size`, from copies of the numbers that `element` gives.
// It costs what a copy of it would, and nothing is made until it's checked and paid for.
pub inline fn Budget.make(edit self, shape: Shape, element: fn(Size, Size) -> read Number) -> Matrix
    fails Problem {
  @admit_shape(shape)
  Matrix.filled_by(shape, (row, column) => {
    invariant shape.extent() <= old @work_left - @work_left

    @admit_element(element(row, column))
  })
}

// Checks a matrix that's about to be made, and pays as if all its numbers were short.
fn Budget.admit_shape(edit self, shape: Shape) fails Problem {
  claim if succeeds {
    is_within(shape, @limits.max_elements) and shape.extent() <= old @work_left - @work_left
  }

  @check_shape(shape)
  @spend(if shape.rows == 0 { shape.columns } else { i128(shape.rows) * (shape.columns + 1) })
}

// Returns a copy of `number` for such a matrix, once it's checked and any extra length is paid for.
fn Budget.admit_element(edit self, number: Number) -> Number fails Problem {
  claim if succeeds {
    result == number and number.bit_length() <= @limits.max_number_bits
  }

  claim if fails problem { problem is :number_too_long(_) | :too_much_work(_) }
  claim @work_left <= old @work_left

  @check_number(number)
  @spend(work_for(number) - 1)
  number
}

pub fn work_for(number: Number) -> Size {
  claim result >= 1

  number.bit_length().ceil_div(bits_per_work)
}

pub spec fn is_within(shape: Shape, limit: Int) -> Bool {
  shape.rows <= limit and shape.columns <= limit and shape.rows * shape.columns <= limit
}
