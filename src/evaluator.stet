// Works out the matrix that a tree stands for.
//
// A Problem is reported at the innermost expression or link that it came from.

import ./arithmetic { apply }
import ./assembly { Value, assemble }
import ./budget { Budget }
import ./decimals { read_decimal }
import ./errors { ParseError, Problem, refusal }
import ./matrix { Matrix }
import ./parser { Action, Expression, Form }

pub data Evaluator { budget: Budget }

pub fn Evaluator.evaluate(edit self, expression: Expression) -> Value fails ParseError {
  {
    matrix = @evaluate_form(expression.form)
    @budget.check_shape(matrix.shape())
    Value { span: expression.span, matrix }
  } catch Problem(problem) {
    fail refusal(expression.span, problem)
  }
}

fn Evaluator.evaluate_form(edit self, form: Form) -> Matrix fails ParseError | Problem {
  match form {
    :number(spelling) => {
      max_bits = @budget.limits.max_number_bits
      number = read_decimal(spelling, max_bits) else fail Problem.number_too_long(max_bits)
      Matrix.from_number(number)
    }
    :negated(operand) => {
      value = @evaluate(operand)
      Matrix.filled_by(value.matrix.shape(), (row, column) => value.matrix.rows[row][column].neg())
    }
    :joined(direction, blocks) => assemble(blocks.map(block => @evaluate(block)), direction)
    :chain(first, links) => {
      var value = @evaluate(first)
      for link in links {
        matrix = @act_on(value, link.action) catch Problem(problem) {
          fail refusal(link.span, problem)
        }

        value = Value { span: link.span, matrix }
      }

      take value.matrix
    }
  }
}

fn Evaluator.act_on(edit self, value: Value, action: Action) -> Matrix fails ParseError | Problem {
  match action {
    :apply(operator, operand) => {
      right = @evaluate(operand)
      apply(operator, value, right, edit @budget)
    }
  }
}
