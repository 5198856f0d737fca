// Works out the matrix that a tree stands for.

import ./assembly { Value, assemble }
import ./budget { Budget }
import ./decimals { read_decimal }
import ./errors { ParseError, Problem, refusal }
import ./matrix { Matrix }
import ./parser { Expression, Form }

pub data Evaluator { budget: Budget }

// A Problem is reported at the innermost expression that it came from.
pub fn Evaluator.evaluate(edit self, expression: Expression) -> Matrix fails ParseError {
  {
    matrix = @evaluate_form(expression.form)
    @budget.check_shape(matrix.shape())
    matrix
  } catch Problem(problem) {
    fail refusal(expression.span, problem)
  }
}

fn Evaluator.evaluate_form(edit self, form: Form) -> Matrix fails ParseError | Problem {
  match form {
    :number(spelling) => {
      max_bits = @budget.limits.max_number_bits
      Matrix.from_number(
        read_decimal(spelling, max_bits) else fail Problem.number_too_long(max_bits)
      )
    }
    :negated(operand) => {
      matrix = @evaluate(operand)
      Matrix.filled_by(matrix.shape(), (row, column) => matrix.rows[row][column].neg())
    }
    :joined(direction, blocks) => {
      var values = List<Value>()
      for block in blocks {
        values.push(Value { span: block.span, matrix: @evaluate(block) })
      }

      assemble(values, direction)
    }
  }
}
