// Works out the matrix that a tree stands for.
//
// A Problem is reported at the innermost expression or link that it came from.
//
// The claims of each step compare it with `meant`, which is what its part of the tree means by
// src/meaning.stet. If the step succeeds, it gives just that value, and has paid for it. If it
// fails, that's for the reason why there's no value, or for a limit that the meaning leaves out.

import ./arithmetic { apply, negated }
import ./assembly { Value, assemble }
import ./budget { Budget, Limits, is_within }
import ./errors { ParseError, Problem, Wanted, refusal }
import ./filler { Filler, fill, read_size, read_sizes, row_of_sizes, size_along }
import ./grid { equal_cells, fault_of, grid_of, is_excused, single, stepped }
import ./matrix { Matrix, Shape }
import ./meaning {
  Scope, acted_on, after_links, argument_meaning, call_meaning, filler_meaning,
  first_bad_block_decides, first_bad_link_decides, form_meaning, index_meaning, meaning, meanings,
  outcome, part_meaning, size_meaning,
}
import ./number { Number }
import ./parser { Action, Argument, Call, Expression, Form, Link }
import ./parts { Index, crossing, pick }
import ./range { Range }
import ./ratio { whole }

// The caller's names, and within an index, the last position. That hides any `end` of the caller's.
data Names { given: read Map<Text, Matrix>, end: read Matrix? = none }

fn Names.get(self, name: Str) -> read Matrix? {
  if name == "end" and @end is some(last) { last } else { @given.get(name) }
}

pub type Evaluator { names: Names, budget: Budget }
  // No step changes what a name means, or the limits.
  claim every method {
    identical(@scope(), (old self).scope()) and @budget.limits == old @budget.limits
  }

pub fn Evaluator.new(names: Map<Text, Matrix>, limits: Limits) -> Evaluator {
  Evaluator { names: Names { given: names }, budget: Budget.new(limits) }
}

spec fn Evaluator.scope(self) -> Scope {
  Scope {
    names: @names.given,
    end: if @names.end is some(last) { grid_of(last) } else { none },
    max_elements: @budget.limits.max_elements,
  }
}

// Whether the work that's been spent since `before` covers the rows, columns and elements of
// `matrix`. That's what lets `max_work` limit the size of a result by itself.
spec fn Evaluator.has_paid_for(self, matrix: Matrix, before: Evaluator) -> Bool {
  matrix.shape().extent() <= before.budget.work_left - @budget.work_left
}

pub fn Evaluator.evaluate(edit self, expression: Expression) -> Value fails ParseError {
  spec meant = meaning(expression, (old self).scope())

  claim if succeeds { meant returns piece and result.piece() == piece }
  claim if fails ParseError { problem, .. } { is_excused(problem) or meant fails fault_of(problem) }
  claim if succeeds {
    is_within(result.matrix.shape(), @budget.limits.max_elements)
  }

  claim if succeeds { @has_paid_for(result.matrix, old self) }
  claim before Range.expand(expanded) { expanded.count.value() <= old @budget.limits.max_elements }

  {
    matrix = @evaluate_form(expression.form)
    @budget.check_shape(matrix.shape())
    Value { span: expression.span, matrix }
  } catch Problem(problem) {
    fail refusal(expression.span, problem)
  }
}

fn Evaluator.evaluate_form(edit self, form: Form) -> Matrix fails ParseError | Problem {
  spec meant = outcome(() => form_meaning(form, (old self).scope()))

  claim if succeeds { meant.gives(result) and @has_paid_for(result, old self) }
  claim if fails ParseError { problem, .. } | Problem(problem) { meant.allows(problem) }

  match form {
    :number(spelling) => @evaluate_number(spelling)
    :name(name) => @evaluate_name(name)
    :call(call) => @evaluate_call(call)
    :negated(operand) => {
      value = @evaluate(operand)
      @budget.pay_for_copy(value.matrix)
      negated(value.matrix)
    }
    :range(start, step, stop) => {
      first = @evaluate(start).scalar()
      stride = if step is some(written) { @evaluate(written).scalar() } else { Number.from_int(1) }
      last = @evaluate(stop).scalar()
      @expand(first, stride, last)
    }
    :joined(direction, blocks) => assemble(@evaluate_each(blocks), direction)
    :chain(first, links) => @follow_links(@evaluate(first), links)
  }
}

fn Evaluator.evaluate_number(edit self, spelling: Str) -> Matrix fails Problem {
  number = @budget.read_number(spelling)
  proof equal_cells(Matrix.from_number(number), single(number.exact()))
  Matrix.from_number(number)
}

fn Evaluator.evaluate_name(edit self, name: Str) -> Matrix fails Problem {
  named = @names.get(name) else fail :unknown_name(name)
  @budget.pay_for_copy(named)
  named
}

fn Evaluator.evaluate_call(edit self, call: Call) -> Matrix fails ParseError | Problem {
  spec meant = outcome(() => call_meaning(call, (old self).scope()))

  claim if succeeds { meant.gives(result) and @has_paid_for(result, old self) }
  claim if fails ParseError { problem, .. } | Problem(problem) { meant.allows(problem) }

  name = call.name
  if @names.get(name.text) is some(named) { return @evaluate_part(named, call) }
  if Filler.from_name(name.text) is some(filler) { return @evaluate_filler(filler, call) }
  if name.text == "size" { return @evaluate_size(call) }
  fail refusal(name.span, :unknown_name(name.text))
}

fn Evaluator.evaluate_part(edit self, named: Matrix, call: Call) -> Matrix
    fails ParseError | Problem {
  spec meant = outcome(() => part_meaning(grid_of(named), call, (old self).scope()))

  claim if succeeds { meant.gives(result) and @has_paid_for(result, old self) }
  claim if fails ParseError { problem, .. } | Problem(problem) { meant.allows(problem) }

  shape = named.shape()
  match call.arguments {
    [only] => {
      index = @evaluate_index(only, named.element_count(), shape)
      pick(named, index, edit @budget)
    }
    [first, second] => {
      rows = @evaluate_index(first, shape.rows, shape)
      columns = @evaluate_index(second, shape.columns, shape)
      crossing(named, rows, columns, edit @budget)
    }
    else => fail refusal(call.span, :too_many_arguments)
  }
}

fn Evaluator.evaluate_index(edit self, argument: Argument, last: Size, indexed: Shape) -> Index
    fails ParseError {
  spec meant = index_meaning(argument, last, indexed, (old self).scope())

  claim if succeeds {
    result.last == last and meant returns selection and result.selection() == selection
  }

  claim if fails ParseError { problem, .. } { is_excused(problem) or meant fails fault_of(problem) }
  claim if succeeds { @budget.work_left <= old @budget.work_left }

  :given(expression) = argument else return Index.all(last)
  end = Matrix.from_number(Number.from_int(last))
  proof equal_cells(end, single(whole(last)))
  var within = Evaluator { names: Names { given: @names.given, end }, budget: @budget }
  value = within.evaluate(expression)
  @budget = within.budget
  Index.from_value(value.matrix, last, indexed) catch problem { fail refusal(value.span, problem) }
}

fn Evaluator.evaluate_filler(edit self, filler: Filler, call: Call) -> Matrix
    fails ParseError | Problem {
  spec meant = outcome(() => filler_meaning(filler, call, (old self).scope()))

  claim if succeeds { meant.gives(result) and @has_paid_for(result, old self) }
  claim if fails ParseError { problem, .. } | Problem(problem) { meant.allows(problem) }

  (rows, columns) = match call.arguments {
    [only] => read_sizes(@evaluate_argument(only, :sizes)) else fail unwanted(only, :sizes)
    [first, second] => (
      read_size(@evaluate_argument(first, :size)) else fail unwanted(first, :size),
      read_size(@evaluate_argument(second, :size)) else fail unwanted(second, :size),
    )
    else => fail refusal(call.span, :too_many_arguments)
  }

  fill(filler, rows, columns, edit @budget)
}

fn Evaluator.evaluate_size(edit self, call: Call) -> Matrix fails ParseError | Problem {
  spec meant = outcome(() => size_meaning(call, (old self).scope()))

  claim if succeeds { meant.gives(result) and @has_paid_for(result, old self) }
  claim if fails ParseError { problem, .. } | Problem(problem) { meant.allows(problem) }

  match call.arguments {
    [only] => {
      shape = @evaluate_argument(only, :value).shape()
      row_of_sizes([shape.rows, shape.columns], edit @budget)
    }
    [first, second] => {
      shape = @evaluate_argument(first, :value).shape()
      dimension = @evaluate_argument(second, :dimension)
      size = size_along(shape, dimension) else fail unwanted(second, :dimension)
      row_of_sizes([size], edit @budget)
    }
    else => fail refusal(call.span, :too_many_arguments)
  }
}

// Works out an argument that isn't an index, and so can't be `:`.
fn Evaluator.evaluate_argument(edit self, argument: Argument, wanted: Wanted) -> Matrix
    fails ParseError {
  spec meant = outcome(() => argument_meaning(argument, (old self).scope()))

  claim if succeeds { meant.gives(result) and @has_paid_for(result, old self) }
  claim if fails ParseError { problem, .. } { meant.allows(problem) }

  :given(expression) = argument else fail unwanted(argument, wanted)
  @evaluate(expression).matrix
}

fn unwanted(argument: Argument, wanted: Wanted) -> ParseError {
  refusal(argument.span(), :bad_argument(wanted))
}

fn Evaluator.evaluate_each(edit self, blocks: [Expression]) -> List<Value> fails ParseError {
  spec scope = (old self).scope()
  spec meant = meanings(blocks, blocks.size, scope)

  claim if succeeds {
    meant returns pieces
      and result.map(value => value.piece()) == pieces
      and result.size == blocks.size
  }

  claim if fails ParseError { problem, .. } { is_excused(problem) or meant fails fault_of(problem) }
  claim if succeeds {
    result.sum(value => value.extent()) <= old @budget.work_left - @budget.work_left
  }

  var values = List<Value>()
  values.reserve(blocks.size)
  for index, block in blocks {
    invariant meanings(blocks, index, scope) returns pieces
      and values.map(value => value.piece()) == pieces

    // If this block has no meaning, its fault is the fault of them all.
    proof first_bad_block_decides(blocks, index + 1, scope)
    values.push(@evaluate(block))
  }

  values
}

// Applies each link of a chain in turn to the value so far.
fn Evaluator.follow_links(edit self, take first: Value, links: [Link]) -> Matrix fails ParseError {
  spec scope = (old self).scope()
  spec start = (old first).piece()
  spec meant = outcome(() => after_links(start, links, links.size, scope).grid)

  claim if succeeds { meant.gives(result) }
  claim if fails ParseError { problem, .. } { meant.allows(problem) }
  claim if succeeds {
    result.shape().extent() <= (old first).extent() + old @budget.work_left - @budget.work_left
  }

  var value = first
  for index, link in links {
    invariant after_links(start, links, index, scope) returns piece and value.piece() == piece

    proof first_bad_link_decides(start, links, index + 1, scope)
    matrix = @act_on(value, link.action) catch Problem(problem) { fail refusal(link.span, problem) }
    value = Value { span: link.span, matrix }
  }

  take value.matrix
}

fn Evaluator.act_on(edit self, value: Value, action: Action) -> Matrix fails ParseError | Problem {
  spec meant = outcome(() => acted_on(value.piece(), action, (old self).scope()))

  claim if succeeds { meant.gives(result) }
  claim if fails ParseError { problem, .. } | Problem(problem) { meant.allows(problem) }
  claim if succeeds {
    result.shape().extent() <= value.extent() + old @budget.work_left - @budget.work_left
  }

  match action {
    :transpose => {
      // It's safe to make this first, since `value` was paid for, and is about as large.
      turned = value.matrix.transposed()
      @budget.pay_for_copy(turned)
      turned
    }
    :apply(operator, operand) => {
      right = @evaluate(operand)
      apply(operator, value, right, edit @budget)
    }
  }
}

fn Evaluator.expand(edit self, start: Number, step: Number, stop: Number) -> Matrix fails Problem {
  spec meant = stepped(start.exact(), step.exact(), stop.exact(), old @budget.limits.max_elements)

  claim if succeeds { meant returns grid and grid_of(result) == grid }
  claim if fails problem { is_excused(problem) or meant fails fault_of(problem) }
  claim if succeeds { result.width <= old @budget.work_left - @budget.work_left }

  range = Range.new(start, step, stop) else fail :zero_step
  @budget.admit_range(range)

  numbers = range.expand()
  for number in numbers { @budget.check_number(number) }
  row = Matrix.from_row(numbers)
  proof equal_cells(row, meant)
  row
}
