// What a text means, for the claims of `parse` and the evaluator. None of it runs.

import ./budget { is_within }
import ./decimals { decimal_value }
import ./errors { Problem }
import ./filler { Filler }
import ./grid {
  Fault, Grid, Piece, applied, fault_of, filled_with, grid_of, is_excused, joined, single, size_of,
  stepped, whole_row,
}
import ./lexer { Token }
import ./matrix { Matrix, Shape }
import ./parser { Action, Argument, Call, Expression, Form, Link, tree_of }
import ./ratio { whole }
import ./selection { Selection, crossed, every_position, picked, selection_of }

// `end` is the last position for the innermost index, and none outside any.
pub spec data Scope { names: Map<Text, Matrix>, end: Grid?, max_elements: Size }

pub spec fn Scope.named(self, name: Str) -> Grid? {
  if name == "end" and @end is not none { return @end }
  grid_of(try @names.get(name))
}

// A meaning as one value, for the evaluator's claims: a grid, or the reason why there's none.
pub spec type Outcome = value(Grid) | fault(Fault)

pub spec fn outcome(work_out: fn() -> Grid fails Fault) -> Outcome {
  Outcome.value(work_out()) catch fault { :fault(fault) }
}

pub spec fn Outcome.gives(self, matrix: Matrix) -> Bool { self == :value(grid_of(matrix)) }

// Whether code may refuse with `problem`, because that's the fault, or is excused in any case.
pub spec fn Outcome.allows(self, problem: Problem) -> Bool {
  self == :fault(fault_of(problem)) or is_excused(problem)
}

pub spec fn text_meaning(text: Str, tokens: [Token], scope: Scope) -> Grid fails Fault {
  meaning(tree_of(text, tokens) else fail :malformed, scope).grid
}

pub spec fn meaning(expression: Expression, scope: Scope) -> Piece fails Fault {
  grid = form_meaning(expression.form, scope)
  if not is_within(grid.shape, scope.max_elements) { fail :too_large }
  Piece { span: expression.span, grid }
}

pub spec fn form_meaning(form: Form, scope: Scope) -> Grid fails Fault {
  match form {
    :number(spelling) => single(decimal_value(spelling))
    :name(name) => scope.named(name) else fail :unknown_name
    :call(call) => call_meaning(call, scope)
    :negated(operand) => meaning(operand, scope).grid.negated()
    :range(start, step, stop) => stepped(
      meaning(start, scope).scalar(),
      if step is some(written) { meaning(written, scope).scalar() } else { whole(1) },
      meaning(stop, scope).scalar(),
      scope.max_elements,
    )
    :joined(direction, blocks) =>
      joined(direction, meanings(blocks, blocks.size, scope), blocks.size)
    :chain(first, links) => after_links(meaning(first, scope), links, links.size, scope).grid
  }
}

pub spec fn call_meaning(call: Call, scope: Scope) -> Grid fails Fault {
  if scope.named(call.name.text) is some(named) { return part_meaning(named, call, scope) }
  if call.name.text == "zeros" { return filler_meaning(:zeros, call, scope) }
  if call.name.text == "ones" { return filler_meaning(:ones, call, scope) }
  if call.name.text == "eye" { return filler_meaning(:eye, call, scope) }
  if call.name.text == "size" { return size_meaning(call, scope) }
  fail :unknown_name
}

pub spec fn part_meaning(named: Grid, call: Call, scope: Scope) -> Grid fails Fault {
  shape = named.shape
  match call.arguments {
    [only] => picked(
      named,
      index_meaning(only, size_of(shape.rows * shape.columns), shape, scope),
      scope.max_elements,
    )
    [rows, columns] => crossed(
      named,
      index_meaning(rows, shape.rows, shape, scope),
      index_meaning(columns, shape.columns, shape, scope),
      scope.max_elements,
    )
    else => fail :too_many_arguments
  }
}

pub spec fn index_meaning(index: Argument, last: Size, indexed: Shape, scope: Scope) -> Selection
    fails Fault {
  match index {
    :colon(_) => every_position(last)
    :given(expression) => {
      within = Scope { ..scope, end: single(whole(last)) }
      selection_of(meaning(expression, within).grid, last, indexed)
    }
  }
}

pub spec fn filler_meaning(filler: Filler, call: Call, scope: Scope) -> Grid fails Fault {
  (rows, columns) = match call.arguments {
    [only] => argument_meaning(only, scope).as_sizes() else fail :bad_argument
    [first, second] => (
      argument_meaning(first, scope).as_size() else fail :bad_argument,
      argument_meaning(second, scope).as_size() else fail :bad_argument,
    )
    else => fail :too_many_arguments
  }

  filled_with(filler, rows, columns, scope.max_elements)
}

pub spec fn size_meaning(call: Call, scope: Scope) -> Grid fails Fault {
  match call.arguments {
    [only] => {
      shape = argument_meaning(only, scope).shape
      whole_row([shape.rows, shape.columns], scope.max_elements)
    }
    [first, second] => {
      shape = argument_meaning(first, scope).shape
      match argument_meaning(second, scope).as_size() {
        some(1) => whole_row([shape.rows], scope.max_elements)
        some(2) => whole_row([shape.columns], scope.max_elements)
        else => fail :bad_argument
      }
    }
    else => fail :too_many_arguments
  }
}

pub spec fn argument_meaning(argument: Argument, scope: Scope) -> Grid fails Fault {
  match argument {
    :colon(_) => fail :bad_argument
    :given(expression) => meaning(expression, scope).grid
  }
}

// The meanings of the first `count` blocks.
pub spec fn meanings(blocks: [Expression], count: Int, scope: Scope) -> List<Piece> fails Fault {
  if not (0 < count <= blocks.size) { return [] }
  meanings(blocks, count - 1, scope) + [meaning(blocks[count - 1], scope)]
}

pub spec fn after_links(first: Piece, links: [Link], count: Int, scope: Scope) -> Piece
    fails Fault {
  if not (0 < count <= links.size) { return first }

  link = links[count - 1]
  Piece {
    span: link.span,
    grid: acted_on(after_links(first, links, count - 1, scope), link.action, scope),
  }
}

pub spec fn acted_on(left: Piece, action: Action, scope: Scope) -> Grid fails Fault {
  match action {
    :transpose => left.grid.transposed()
    :apply(operator, right) => applied(operator, left, meaning(right, scope), scope.max_elements)
  }
}

pub proof fn first_bad_block_decides(blocks: [Expression], count: Int, scope: Scope) {
  decreases blocks.size - count
  require 0 <= count <= blocks.size
  claim if meanings(blocks, count, scope) fails fault {
    meanings(blocks, blocks.size, scope) fails fault
  }

  if count < blocks.size { first_bad_block_decides(blocks, count + 1, scope) }
}

pub proof fn first_bad_link_decides(first: Piece, links: [Link], count: Int, scope: Scope) {
  decreases links.size - count
  require 0 <= count <= links.size
  claim if after_links(first, links, count, scope) fails fault {
    after_links(first, links, links.size, scope) fails fault
  }

  if count < links.size { first_bad_link_decides(first, links, count + 1, scope) }
}
