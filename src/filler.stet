// Blocks of zeros, of ones and of the identity, and the sizes that they're made from.

import big { Integer }
import ./budget { Budget }
import ./errors { Problem }
import ./matrix { Matrix, Shape }
import ./number { Number }

// Each case has the name that it's typed with.
pub type Filler = zeros | ones | eye

// Returns one of two sizes, if `value` is a single whole number, 0 or more.
pub fn read_size(value: Matrix) -> Integer? { to_size(try value.to_number()) }

// Returns the rows and columns that a lone argument asks for: a square, or a row of two sizes.
pub fn read_sizes(value: Matrix) -> (Integer, Integer)? {
  if value.rows.size != 1 or not (1 <= value.width <= 2) { return none }
  (try to_size(value.at(0, 0)), try to_size(value.at(0, value.width - 1)))
}

fn to_size(number: Number) -> Integer? {
  if number.is_whole() and not number.numerator.negative { number.numerator } else { none }
}

pub fn fill(filler: Filler, rows: Integer, columns: Integer, edit budget: Budget) -> Matrix
    fails Problem {
  shape = budget.to_shape(rows, columns)
  budget.admit_shape(shape)
  zero = Number.from_int(0)
  one = Number.from_int(1)
  Matrix.filled_by(shape, (row, column) => {
    is_one = filler is :ones or (filler is :eye and row == column)
    budget.admit_element(if is_one { one } else { zero })
  })
}

// Returns the rows of `shape` if `dimension` is 1, and its columns if it's 2.
pub fn size_along(shape: Shape, dimension: Matrix) -> Size? {
  match try (try dimension.to_number()).to_int() {
    1 => shape.rows
    2 => shape.columns
    else => none
  }
}

pub fn row_of_sizes(sizes: [Size], edit budget: Budget) -> Matrix fails Problem {
  shape = Shape { rows: 1, columns: sizes.size }
  budget.admit_shape(shape)
  Matrix.filled_by(shape, (_, column) => budget.admit_element(Number.from_int(sizes[column])))
}
