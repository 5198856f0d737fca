// Works out the matrix that a tree stands for.
//
// A Problem is reported at the innermost expression or link that it came from.

import ./arithmetic { apply, negated }
import ./assembly { Value, assemble }
import ./budget { Budget, is_within, work_for }
import ./decimals { read_decimal }
import ./errors { ParseError, Problem, refusal }
import ./matrix { Matrix }
import ./number { Number }
import ./parser { Action, Expression, Form }
import ./range { Range }

pub data Evaluator { names: read Map<Text, Matrix>, budget: Budget }

pub fn Evaluator.evaluate(edit self, expression: Expression) -> Value fails ParseError {
  claim @budget.limits == old @budget.limits
  claim if succeeds {
    is_within(result.matrix.shape(), @budget.limits.max_elements)
  }

  claim before Range.expand(expanded) { expanded.count.value() <= old @budget.limits.max_elements }

  {
    matrix = @evaluate_form(expression.form)
    @budget.check_shape(matrix.shape())
    Value { span: expression.span, matrix }
  } catch Problem(problem) {
    fail refusal(expression.span, problem)
  }
}

fn Evaluator.evaluate_form(edit self, form: Form) -> Matrix fails ParseError | Problem {
  match form {
    :number(spelling) => {
      max_bits = @budget.limits.max_number_bits
      number = read_decimal(spelling, max_bits) else fail Problem.number_too_long(max_bits)
      @budget.spend(work_for(number))
      Matrix.from_number(number)
    }
    :name(name) => @budget.pay_for(@names.get(name) else fail Problem.unknown_name(name))
    :negated(operand) => {
      value = @evaluate(operand)
      @budget.pay_for(negated(value.matrix))
    }
    :range(start, step, stop) => {
      first = @evaluate(start).scalar()
      stride = if step is some(written) { @evaluate(written).scalar() } else { Number.from_int(1) }
      last = @evaluate(stop).scalar()
      @expand(Range.new(first, stride, last) else fail Problem.zero_step)
    }
    :joined(direction, blocks) => assemble(blocks.map(block => @evaluate(block)), direction)
    :chain(first, links) => {
      var value = @evaluate(first)
      for link in links {
        matrix = @act_on(value, link.action) catch Problem(problem) {
          fail refusal(link.span, problem)
        }

        value = Value { span: link.span, matrix }
      }

      take value.matrix
    }
  }
}

fn Evaluator.act_on(edit self, value: Value, action: Action) -> Matrix fails ParseError | Problem {
  match action {
    :transpose => @budget.pay_for(value.matrix.transposed())
    :apply(operator, operand) => {
      right = @evaluate(operand)
      apply(operator, value, right, edit @budget)
    }
  }
}

fn Evaluator.expand(edit self, range: Range) -> Matrix fails Problem {
  count = @budget.check_range(range)
  @budget.spend(i128(count) * max(work_for(range.start), work_for(range.step)))

  numbers = range.expand()
  for number in numbers { @budget.check_number(number) }
  Matrix.from_row(numbers)
}
