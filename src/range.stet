// Stepped ranges, which are counted without being expanded.

import big { Integer }
import ./number { Number, lowest_terms }
import ./ratio {
  equal_fractions, reducing_first_changes_nothing, reducing_keeps_floor, step_count, whole,
}

// The numbers start, start + step, start + 2*step and so on, for as long as they don't pass stop.
pub type Range {
  pub readonly start: Number,
  pub readonly step: Number,
  pub readonly stop: Number,
  pub readonly count: Integer,
}
  claim @count.value() >= 0

// Returns none if the step is 0, since such a range has no count.
pub fn Range.new(start: Number, step: Number, stop: Number) -> Range? {
  claim (result is none) == (step.exact().top == 0)
  claim if result is some(range) {
    range.start == start and range.step == step and range.stop == stop
  }

  // `step_count` is the formula that the meaning of a text uses.
  claim if result is some(range) {
    range.count.value() == step_count(start.exact(), step.exact(), stop.exact())
  }

  // This shows that the formula is right: it counts just the steps that don't pass `stop`.
  claim if result is some(range) {
    every steps: Int {
      if steps >= 0 {
        (steps < range.count.value()) == stays_within(start, step, stop, steps)
      }
    }
  }

  // (stop - start) / step, with the denominators multiplied out.
  distance = stop.numerator.mul(start.denominator).sub(start.numerator.mul(stop.denominator))
  stride = step.numerator.mul(start.denominator).mul(stop.denominator)
  division = try distance.mul(step.denominator).div_rem_floor(stride)

  whole_steps = division.quotient
  zero = Integer.from_int(0)
  count = if whole_steps.compare(zero) < 0 { zero } else { whole_steps.add_int(1) }
  prove every steps: Int {
    (steps <= whole_steps.value()) == stays_within(start, step, stop, steps)
  } by {
    quotient_is_last_step(start, step, stop, whole_steps.value(), division.remainder.value(), steps)
  }

  prove count.value() == step_count(start.exact(), step.exact(), stop.exact()) by {
    bottom = stop.bottom() * start.bottom()
    reducing_first_changes_nothing(stop.top(), stop.bottom(), start.top(), start.bottom())
    reducing_first_changes_nothing(distance.value(), bottom, step.top(), step.bottom())
    reducing_keeps_floor(
      distance.value() * step.bottom(),
      bottom * step.top(),
      whole_steps.value(),
      division.remainder.value(),
    )
  }

  Range { start, step, stop, count }
}

proof fn quotient_is_last_step(
  start: Number,
  step: Number,
  stop: Number,
  quotient: Int,
  remainder: Int,
  steps: Int,
) {
  spec distance = (stop.top() * start.bottom() - start.top() * stop.bottom()) * step.bottom()
  spec stride = step.top() * start.bottom() * stop.bottom()

  require quotient * stride + remainder == distance
  require 0 <= remainder < stride or stride < remainder <= 0

  claim (steps <= quotient) == stays_within(start, step, stop, steps)

  prove (steps <= quotient)
    == if stride > 0 { steps * stride <= distance } else { steps * stride >= distance }
}

// Whether start + steps*step hasn't gone past stop.
spec fn stays_within(start: Number, step: Number, stop: Number, steps: Int) -> Bool {
  reached = top_after(start, step, steps) * stop.bottom()
  end = stop.top() * start.bottom() * step.bottom()
  if step.top() > 0 { reached <= end } else { reached >= end }
}

// The numerator of start + steps*step, over the product of the two denominators.
spec fn top_after(start: Number, step: Number, steps: Int) -> Int {
  start.top() * step.bottom() + steps * step.top() * start.bottom()
}

// Lists the range's numbers. Check `count` against a limit first.
pub fn Range.expand(self) -> List<Number> {
  claim result.size == @count.value()
  claim every index, number in result {
    number.exact() == @start.exact().plus(whole(index).times(@step.exact()))
  } by {
    reducing_first_changes_nothing(index, 1, @step.top(), @step.bottom())
    reducing_first_changes_nothing(
      @start.top(),
      @start.bottom(),
      index * @step.top(),
      @step.bottom(),
    )
    equal_fractions(
      number.top(),
      number.bottom(),
      top_after(@start, @step, index),
      @start.bottom() * @step.bottom(),
    )
  }

  size = @count.to_int() else panic("the count was checked against a limit")
  first = @start.numerator.mul(@step.denominator)
  stride = @step.numerator.mul(@start.denominator)
  denominator = @start.denominator.mul(@step.denominator)
  List.filled_by(size, index => lowest_terms(first.add(stride.mul_int(index)), denominator))
}
