// Blocks of zeros, of ones and of the identity, and the sizes that they're made from.

import big { Integer }
import ./budget { Budget, is_within }
import ./errors { Problem }
import ./grid { fault_of, filled_with, grid_of, is_excused, natural, whole_row }
import ./matrix { Matrix, Shape }
import ./number { Number, is_library_gcd_right, minus_is_below_zero }
import ./ratio { already_reduced, whole }

// Each case has the name that it's typed with.
pub type Filler = zeros | ones | eye

// Returns one of two sizes, if `value` is a single whole number, 0 or more.
pub fn read_size(value: Matrix) -> Integer? {
  claim match result {
    some(size) => grid_of(value).as_size() == size.value()
    none => grid_of(value).as_size() is none or not is_library_gcd_right()
  }

  to_size(try value.to_number())
}

// Returns the rows and columns that a lone argument asks for: a square, or a row of two sizes.
pub fn read_sizes(value: Matrix) -> (Integer, Integer)? {
  claim match result {
    some((rows, columns)) => grid_of(value).as_sizes() == (rows.value(), columns.value())
    none => grid_of(value).as_sizes() is none or not is_library_gcd_right()
  }

  if value.rows.size != 1 or not (1 <= value.width <= 2) { return none }
  (try to_size(value.at(0, 0)), try to_size(value.at(0, value.width - 1)))
}

fn to_size(number: Number) -> Integer? {
  claim match result {
    some(size) => natural(number.exact()) == size.value()
    none => natural(number.exact()) is none or not is_library_gcd_right()
  }

  // An importer's `stet prove` doesn't find this step by itself.
  proof minus_is_below_zero(number.numerator)
  proof already_reduced(number.top(), number.bottom())
  if number.is_whole() and number.numerator.sign() >= 0 { number.numerator } else { none }
}

pub fn fill(filler: Filler, rows: Integer, columns: Integer, edit budget: Budget) -> Matrix
    fails Problem {
  spec meant = filled_with(filler, rows.value(), columns.value(), old budget.limits.max_elements)

  claim if succeeds { meant returns grid and grid_of(result) == grid }
  claim if fails problem { is_excused(problem) or meant fails fault_of(problem) }
  claim if succeeds {
    result.shape().extent() <= old budget.work_left - budget.work_left
  }

  claim before Matrix.filled_by(made, _) { is_within(made, old budget.limits.max_elements) }

  shape = budget.to_shape(rows, columns)
  zero = Number.from_int(0)
  one = Number.from_int(1)
  block = budget.make(shape, (row, column) => {
    is_one = filler is :ones or (filler is :eye and row == column)
    if is_one { one } else { zero }
  })

  prove every row in 0..shape.rows {
    every column in 0..shape.columns { block.rows[row][column].exact() == meant.at(row, column) }
  }

  block
}

// Returns the rows of `shape` if `dimension` is 1, and its columns if it's 2.
pub fn size_along(shape: Shape, dimension: Matrix) -> Size? {
  spec asked = grid_of(dimension).as_size()

  claim match result {
    some(size) => (asked == 1 and size == shape.rows) or (asked == 2 and size == shape.columns)
    none => asked is not some(1 | 2) or not is_library_gcd_right()
  }

  match try (try read_size(dimension)).to_int() {
    1 => shape.rows
    2 => shape.columns
    else => none
  }
}

pub fn row_of_sizes(sizes: [Size], edit budget: Budget) -> Matrix fails Problem {
  spec meant = whole_row(sizes, old budget.limits.max_elements)

  claim if succeeds { meant returns grid and grid_of(result) == grid }
  claim if fails problem { is_excused(problem) or meant fails fault_of(problem) }
  claim if succeeds {
    result.shape().extent() <= old budget.work_left - budget.work_left
  }

  claim before Matrix.from_row(numbers) {
    is_within(Shape { rows: 1, columns: numbers.size }, old budget.limits.max_elements)
  }

  row = budget.make_row(sizes.map(Number.from_int))
  prove every column in 0..sizes.size { row.rows[0][column].exact() == whole(sizes[column]) }
  row
}
