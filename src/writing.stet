// How a matrix and its numbers have to be written, for claims to compare literals with. None of
// it runs: the code that writes them is `Matrix.literal` in src/matrix.stet, and src/numerals.stet.

import big { power }
import ./decimals { decimal_value }
import ./matrix { Matrix }
import ./number { Number }
import ./ratio { reduced }

// Whether `text` is the literal of `matrix`, with each element in its own row and column.
pub spec fn is_literal_of(text: [u8], matrix: Matrix) -> Bool {
  height = matrix.rows.size
  if height == 0 and matrix.width == 0 { return text == "[]" }
  if height == 0 or matrix.width == 0 {
    return between(text, "zeros(", ")") is some(sizes)
      and sizes.cut(',') is (rows, some(columns))
      and is_numeral_of(rows, height, 1)
      and is_numeral_of(columns, matrix.width, 1)
  }

  inside = between(text, "[", "]") else return false
  lines = inside.text_parts("; ")
  lines.size == height and every index, line in lines { is_row_of(line, matrix.rows[index]) }
}

pub spec fn is_row_of(text: [u8], row: [Number]) -> Bool {
  opaque

  words = text.parts(' ')
  words.size == row.size
    and every index, word in words { is_numeral_of(word, row[index].top(), row[index].bottom()) }
}

spec fn between(text: [u8], open: [u8], close: [u8]) -> [u8]? {
  end = text.size - close.size
  if open.size <= end and text[..open.size] == open and text[end..] == close {
    text[open.size..end]
  } else {
    none
  }
}

// Whether `word` is top/bottom, with any minus sign first. It's a fraction only if no decimal is.
pub spec fn is_numeral_of(word: [u8], top: Int, bottom: Int) -> Bool {
  opaque

  if word.size == 0 or (word[0] == '-') != (top < 0) { return false }
  (above, below) = word[Int(top < 0)..].cut('/')
  match below {
    none => is_decimal_of(above, top.abs(), bottom)
    some(divisor) => is_decimal_of(above, top.abs(), 1)
      and is_decimal_of(divisor, bottom, 1)
      and has_no_decimal(top.abs(), bottom)
  }
}

spec fn has_no_decimal(top: Int, bottom: Int) -> Bool {
  bottom > 0 and every places: Size { top * power(10, places) % bottom != 0 }
}

// Whether `word` is read as exactly top/bottom, and has an exponent just if that calls for one.
pub spec fn is_decimal_of(word: [u8], top: Int, bottom: Int) -> Bool {
  opaque

  (mantissa, exponent) = word.cut('e')
  is_utf8(word)
    and decimal_value(word) == reduced(top, bottom)
    and is_plain(mantissa)
    and (exponent is not none) == takes_exponent(top, bottom)
    and if exponent is some(digits) {
      has_one_digit_first(mantissa) and digits == signed_decimal(parsed_int(digits) else 0)
    }
}

pub spec fn takes_exponent(top: Int, bottom: Int) -> Bool {
  top != 0 and (top * 10_000 < bottom or top >= 1_000_000_000 * bottom)
}

// A point has a digit on each side, and no zeros pad either end.
pub spec fn is_plain(word: [u8]) -> Bool {
  (whole, after_point) = word.cut('.')
  are_digits(whole)
    and (whole.size == 1 or whole[0] != '0')
    and if after_point is some(places) { are_digits(places) and places[places.size - 1] != '0' }
}

pub spec fn has_one_digit_first(mantissa: [u8]) -> Bool {
  whole = mantissa.cut('.').0
  whole.size == 1 and whole[0] is '1'..='9'
}

pub spec fn are_digits(word: [u8]) -> Bool {
  word.size > 0 and every byte in word { byte is '0'..='9' }
}
