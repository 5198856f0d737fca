// Parses matrices that people type, such as [1 -2; 3 4], with exact arithmetic.

pub module

// Anyone may type the text, so every index, sum and conversion has to be proved safe.
must only panic explicitly

import ./src/budget { is_within }
import ./src/errors
import ./src/evaluator { Evaluator }
import ./src/grid { fault_of, grid_of, is_excused }
import ./src/lexer { starts_line_of_dots, tokenize }
import ./src/matrix
import ./src/meaning { Scope, text_meaning }
import ./src/number
import ./src/parser { parse_tree }
import ./src/range { Range }
import ./src/spacing { starts_bare_row }

pub type Number = number.Number
pub type Matrix = matrix.Matrix
pub type Shape = matrix.Shape
pub type Direction = matrix.Direction
pub type RaggedRow = matrix.RaggedRow
pub type Limits = budget.Limits
pub type ParseError = errors.ParseError
pub type Problem = errors.Problem
pub type Expected = errors.Expected
pub type Wanted = errors.Wanted
pub type Block = errors.Block
pub type Span = errors.Span

// Returns the matrix that `text` stands for. The text can refer to the matrices in `names`.
pub fn parse(text: Str, names: Map<Text, Matrix> = Map(), limits: Limits = Limits {}) -> Matrix
    fails ParseError {
  spec scope = Scope { names, end: none, max_elements: limits.max_elements }

  // The result is just what the text means, by the spacing rule, the grammar and exact arithmetic.
  claim if succeeds {
    tokenize(text) returns tokens
      and text_meaning(text, tokens, scope) returns grid
      and grid_of(result) == grid
  }

  // A refusal gives the first reason why the text has no meaning, with the blocks that were typed.
  // Only the limits on bits, work and nesting can refuse one that has a meaning, or a fault in the
  // library's gcd.
  claim if fails ParseError { problem, .. } and not is_excused(problem) {
    if tokenize(text) returns tokens { text_meaning(text, tokens, scope) fails fault_of(problem) }
  }

  // Rows that were pasted without their brackets are never added up.
  claim if succeeds {
    tokenize(text) returns tokens
      and every index in 0..tokens.size { not starts_bare_row(tokens, index) }
  }

  // A printout with rows left out is never taken as whole.
  claim if succeeds {
    every start in 0..text.size { not starts_line_of_dots(text, start) }
  }

  claim terminates
  claim if succeeds { is_within(result.shape(), limits.max_elements) }

  // Every row, column and element was paid for, so `max_work` limits them even by itself.
  claim if succeeds { is_within(result.shape(), limits.max_work) }

  // No range is expanded unless its exact count is within the limit.
  claim before Range.expand(expanded) { expanded.count.value() <= limits.max_elements }

  var evaluator = Evaluator.new(names, limits)
  evaluator.evaluate(parse_tree(text)).matrix
}
