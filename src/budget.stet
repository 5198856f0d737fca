// The limits that keep a short literal from taking a lot of memory or time.

import ./errors { Problem }
import ./matrix { Shape }
import ./number { Number }
import ./range { Range }

pub data Limits {
  // The most elements, rows or columns in the result, or in any range or block on the way to it.
  max_elements: Size = 100_000,
  // The most bits in a numerator or a denominator. The default holds 1,233 decimal digits.
  max_number_bits: Size = 4_096,
}

pub data Budget { limits: Limits }

pub fn Budget.check_shape(self, shape: Shape) fails Problem {
  claim succeeds == is_within(shape, @limits.max_elements)

  limit = @limits.max_elements
  if max(shape.rows, shape.columns) > limit or i128(shape.rows) * shape.columns > limit {
    fail :too_many_elements(shape, limit)
  }
}

pub fn Budget.check_range(self, range: Range) fails Problem {
  claim succeeds == (range.count.value() <= @limits.max_elements)

  if range.count.to_int() is some(count) and count <= @limits.max_elements { return }
  fail :range_too_long(range.count, @limits.max_elements)
}

pub fn Budget.check_number(self, number: Number) fails Problem {
  if number.bit_length() > @limits.max_number_bits {
    fail :number_too_long(@limits.max_number_bits)
  }
}

pub spec fn is_within(shape: Shape, limit: Int) -> Bool {
  shape.rows <= limit and shape.columns <= limit and shape.rows * shape.columns <= limit
}
