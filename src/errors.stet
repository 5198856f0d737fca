// Why a text was refused, and where.

part underline

import big { Integer }
import ./matrix { Direction, Shape }
import ./number { Number }

// A part of the text. `start` and `end` are byte offsets, and `end` is just past the last byte.
// `line` and `column` say where it starts, counted from 1.
pub data Span { start: Size, end: Size, line: Int, column: Int }

pub Span is Shown {
  fn text(self) -> LogLine { "line {@line}, column {@column}" }
}

// A part of the text, and the shape of its value.
pub data Block { span: Span, shape: Shape }

pub Block is Shown {
  fn text(self) -> LogLine { "the {@shape} block at {@span}" }
}

// For `:blocks_disagree`, `span` is that of the second block.
pub data ParseError { problem: Problem, span: Span }

pub ParseError is Shown {
  fn text(self) -> LogLine { "{@span}: {@problem}" }
}

pub type Expected = value | separator | closing_parenthesis | end_of_argument | end

// What an argument of filler or `size` has to be.
pub type Wanted = size | sizes | value | dimension

pub type Problem =
  // Two neighbors differ in height if they're side by side, or in width if they're stacked.
  | blocks_disagree(Direction, Block, Block)
  | operands_disagree(Block, Block)
  | not_a_scalar(Block)
  | unknown_name(Text)
  // An index's first position that's fractional or outside the matrix, and that matrix's shape.
  | no_such_position(Number, Shape)
  // An index has this shape, and so isn't a row, a column or [].
  | not_an_index(Shape)
  | bad_argument(Wanted)
  | too_many_arguments
  | division_by_zero
  | fractional_exponent
  | zero_step
  | too_many_colons
  | unexpected_character
  | text_after_continuation
  // A line has just `...`, as other programs print in place of rows.
  | rows_left_out
  // Outside all brackets and parentheses, a sign starts a line below a complete value.
  | rows_need_brackets
  | expected(Expected)
  | unclosed
  // Each of these ends with the limit that was exceeded.
  | nested_too_deeply(Size)
  | range_too_long(Integer, Size)
  | too_many_elements(Shape, Size)
  // As `too_many_elements`, for rows or columns that are too many even for a Shape.
  | filler_too_large(Integer, Integer, Size)
  | number_too_long(Size)
  | too_much_work(Size)

pub Problem is Shown {
  fn text(self) -> LogLine {
    match self {
      :blocks_disagree(:beside, first, second) =>
        "this {second.shape} block can't go beside {first}: their heights differ"
      :blocks_disagree(:below, first, second) =>
        "this {second.shape} block can't go below {first}: their widths differ"
      :operands_disagree(left, right) => "this operator can't combine {left} with {right}"
      :not_a_scalar(block) => "{block} has to be a single number"
      :unknown_name(name) => "there's no matrix named {shortened(name)}"
      :no_such_position(position, shape) =>
        "this index has position {shortened(position)}, which a {shape} matrix doesn't have"
      :not_an_index(shape) => "an index is a row, a column or [], not {shape}"
      :bad_argument(:size) => "a size has to be a single whole number, 0 or more"
      :bad_argument(:sizes) =>
        "this has to be one size or a row of two, each a whole number, 0 or more"
      :bad_argument(:value) => "only an index can be : alone"
      :bad_argument(:dimension) => "a dimension has to be 1 or 2"
      :too_many_arguments => "a name takes only one or two arguments"
      :division_by_zero => "this divides by zero"
      :fractional_exponent => "an exponent has to be a whole number"
      :zero_step => "a range's step can't be 0"
      :too_many_colons => "a range is start:stop or start:step:stop"
      :unexpected_character => "this character isn't part of the notation"
      :text_after_continuation => "nothing may follow ... on its line"
      :rows_left_out => "rows can't be left out with ..."
      :rows_need_brackets => "rows need brackets around them"
      :expected(:value) => "expected a number, a name, [ or ("
      :expected(:separator) => "expected an operator, a space, a comma, a semicolon or ]"
      :expected(:closing_parenthesis) => "expected an operator or )"
      :expected(:end_of_argument) => "expected an operator, a comma or )"
      :expected(:end) => "expected an operator or the end of the text"
      :unclosed => "this is never closed"
      :nested_too_deeply(limit) => "brackets and parentheses can't nest more than {limit} deep"
      :range_too_long(count, limit) =>
        "this range has {shortened(count)} elements (max_elements is {limit})"
      :too_many_elements(shape, limit) => "a {shape} matrix is too large (max_elements is {limit})"
      :filler_too_large(rows, columns, limit) =>
        "a {shortened(rows)}x{shortened(columns)} matrix is too large (max_elements is {limit})"
      :number_too_long(limit) =>
        "a number here is too long to keep exact (max_number_bits is {limit})"
      :too_much_work(limit) => "this takes too much work (max_work is {limit})"
    }
  }
}

// Cuts a long number or name short for a message. A LogLine would quote a word of 64 bytes or more.
fn shortened<T: Shown>(word: T) -> Text {
  whole = "{word}"
  if whole.size < 64 { whole } else { "{whole.first_bytes(60)}..." }
}

// Whether the problem is that the text isn't in the notation.
pub spec fn is_syntax(problem: Problem) -> Bool {
  problem is :unexpected_character
    | :text_after_continuation
    | :rows_left_out
    | :rows_need_brackets
    | :expected(_)
    | :unclosed
    | :too_many_colons
}

pub fn refusal(span: Span, take problem: Problem) -> ParseError { ParseError { problem, span } }
