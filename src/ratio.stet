// Rational numbers as mathematics has them, for claims to compare the package's numbers with.

part proofs/ratio

import big { power, square_and_multiply }

// Only `reduced` makes these, so each value has just one form.
pub spec data Ratio { top: Int, bottom: Int }

// Returns top/bottom in its lowest terms, with the sign on top. A `bottom` of 0 gives 0.
pub spec fn reduced(top: Int, bottom: Int) -> Ratio {
  opaque

  claim result.bottom > 0

  if bottom == 0 { return Ratio { top: 0, bottom: 1 } }
  divisor = if bottom < 0 { -gcd(top, bottom) } else { gcd(top, bottom) }
  proof gcd_divides(top, bottom)
  Ratio { top: top / divisor, bottom: bottom / divisor }
}

pub spec fn is_reduced(top: Int, bottom: Int) -> Bool { bottom > 0 and gcd(top, bottom) == 1 }

// Euclid's algorithm.
pub spec fn gcd(first: Int, second: Int) -> Int {
  decreases second.abs()
  claim result >= 0 and (result == 0) == (first == 0 and second == 0)

  if second == 0 { first.abs() } else { gcd(second.abs(), first.abs() % second.abs()) }
}

pub spec fn whole(value: Int) -> Ratio { reduced(value, 1) }

pub spec fn Ratio.negated(self) -> Ratio { reduced(-@top, @bottom) }

pub spec fn Ratio.plus(self, other: Ratio) -> Ratio {
  reduced(@top * other.bottom + other.top * @bottom, @bottom * other.bottom)
}

pub spec fn Ratio.minus(self, other: Ratio) -> Ratio {
  reduced(@top * other.bottom - other.top * @bottom, @bottom * other.bottom)
}

pub spec fn Ratio.times(self, other: Ratio) -> Ratio {
  reduced(@top * other.top, @bottom * other.bottom)
}

pub spec fn Ratio.over(self, other: Ratio) -> Ratio {
  reduced(@top * other.bottom, @bottom * other.top)
}

pub spec fn Ratio.to_the(self, exponent: Int) -> Ratio {
  raised = reduced(power(@top, exponent.abs()), power(@bottom, exponent.abs()))
  if exponent < 0 { whole(1).over(raised) } else { raised }
}

// How many of start, start + step and so on don't pass `stop`.
pub spec fn step_count(start: Ratio, step: Ratio, stop: Ratio) -> Int {
  steps = stop.minus(start).over(step)
  max(steps.top.floor_div(steps.bottom) + 1, 0)
}
