// Exact fractions of any size.
//
// Arithmetic is claimed to be exact in two ways. The claims with `is_ratio` cross-multiply, since
// a/b == c/d just when a*d == c*b, and those are the ones that importers can use. The claims with
// `exact` give the answer as a Ratio, which is private, and is what the meaning of a text is made
// of.

import big { Integer, Nat }
import ./ratio {
  Ratio, already_reduced, dividing_by_gcd_reduces, equal_fractions, gcd, is_reduced,
  negating_first_changes_nothing, reduced, reducing_first_changes_nothing, whole,
}

// A fraction in its lowest terms, with the sign on the numerator, so `==` compares values.
pub type Number { pub readonly numerator: Integer, pub readonly denominator: Integer }
  claim @denominator.value() > 0
  claim if is_library_gcd_right() { is_reduced(@numerator.value(), @denominator.value()) }

// The library's gcd is only tested, so claims that rely on it say so. We keep it because Euclid's
// algorithm, which could be proved, takes 8 times as long on the longest numbers.
pub spec fn is_library_gcd_right() -> Bool {
  opaque

  every first: Nat {
    every second: Nat {
      if first.gcd(second) returns common { common.value() == gcd(first.value(), second.value()) }
    }
  }
}

// `==` is true of two numbers just when they have the same value.
pub proof fn equality_is_by_value(first: Number, second: Number) {
  claim if is_library_gcd_right() {
    (first == second) == first.is_ratio(second.top(), second.bottom())
  }

  if first.is_ratio(second.top(), second.bottom()) {
    equal_fractions(first.top(), first.bottom(), second.top(), second.bottom())
  }

  already_reduced(first.top(), first.bottom())
  first.numerator.equals_by_value(second.numerator)
  first.denominator.equals_by_value(second.denominator)
}

pub proof fn minus_is_below_zero(integer: Integer) {
  claim integer.negative == (integer.value() < 0)

  integer.magnitude.equals_by_value(Nat.zero())
}

pub Number is Equal

// Prints as "-3" or "1/3", which reads back as the same number.
pub Number is Shown {
  fn text(self) -> Text {
    if @is_whole() { "{@numerator}" } else { "{@numerator}/{@denominator}" }
  }
}

pub spec fn Number.top(self) -> Int { @numerator.value() }
pub spec fn Number.bottom(self) -> Int { @denominator.value() }

internal spec fn Number.exact(self) -> Ratio { reduced(@top(), @bottom()) }

// Whether this number is exactly top/bottom.
pub spec fn Number.is_ratio(self, top: Int, bottom: Int) -> Bool {
  @top() * bottom == top * @bottom()
}

pub fn Number.from_int(value: Int) -> Number {
  claim result.top() == value and result.bottom() == 1
  claim result.exact() == whole(value)

  Number.from_integer(Integer.from_int(value))
}

pub fn Number.from_integer(take value: Integer) -> Number {
  claim result.top() == (old value).value() and result.bottom() == 1

  Number { numerator: value, denominator: Integer.from_int(1) }
}

// Returns numerator/denominator, or none if the denominator is 0.
pub fn Number.fraction(numerator: Integer, denominator: Integer) -> Number? {
  claim (result is none) == (denominator.value() == 0)
  claim if result is some(number) { number.is_ratio(numerator.value(), denominator.value()) }
  claim if result is some(number) {
    number.exact() == reduced(numerator.value(), denominator.value())
  } by {
    if result is some(number) {
      equal_fractions(number.top(), number.bottom(), numerator.value(), denominator.value())
    }
  }

  if denominator.is_zero() { return none }
  if denominator.negative { return lowest_terms(numerator.neg(), denominator.neg()) }
  lowest_terms(numerator, denominator)
}

pub fn lowest_terms(take numerator: Integer, take denominator: Integer) -> Number {
  proved require denominator.value() > 0
  claim result.is_ratio((old numerator).value(), (old denominator).value())
  claim result.exact() == reduced(numerator.value(), denominator.value()) by {
    equal_fractions(result.top(), result.bottom(), numerator.value(), denominator.value())
  }

  if denominator.to_int() == 1 { return Number { numerator, denominator } }

  common = numerator.magnitude.gcd(denominator.magnitude).to_integer()
  top = divide_out(numerator, common)
  bottom = divide_out(denominator, common)
  prove if is_library_gcd_right() { is_reduced(top.value(), bottom.value()) } by {
    prove common.value() == gcd(numerator.magnitude.value(), denominator.magnitude.value())
    dividing_by_gcd_reduces(numerator.value(), denominator.value(), top.value(), bottom.value())
  }

  Number { numerator: top, denominator: bottom }
}

// The library doesn't prove that its gcd divides both numbers, so that's checked here.
fn divide_out(value: Integer, factor: Integer) -> Integer {
  claim factor.value() != 0 and result.value() * factor.value() == value.value()

  division = value.div_rem_floor(factor) else panic("a denominator's factor is never 0")
  if not division.remainder.is_zero() { panic("a common factor leaves no remainder") }
  division.quotient
}

pub fn Number.is_whole(self) -> Bool { @denominator.to_int() == 1 }

// Returns none if the number isn't whole, or doesn't fit in an Int.
pub fn Number.to_int(self) -> Int? {
  if @is_whole() { @numerator.to_int() } else { none }
}

// Returns the nearest float, or none if that would be infinite.
pub fn Number.to_float(self) -> F64? { @numerator.divide_to_float(@denominator) }

// Returns the bits in the longer of the numerator and the denominator.
pub fn Number.bit_length(self) -> Int {
  max(@numerator.magnitude.bit_length(), @denominator.magnitude.bit_length())
}

pub fn Number.neg(self) -> Number {
  claim result.is_ratio(-@top(), @bottom())
  claim result.exact() == @exact().negated() by {
    negating_first_changes_nothing(@top(), @bottom())
  }

  Number { numerator: @numerator.neg(), denominator: @denominator }
}

pub fn Number.add(self, other: Number) -> Number {
  claim result.is_ratio(
    @top() * other.bottom() + other.top() * @bottom(),
    @bottom() * other.bottom(),
  )
  claim result.exact() == @exact().plus(other.exact())

  proof reducing_first_changes_nothing(@top(), @bottom(), other.top(), other.bottom())
  numerator = @numerator.mul(other.denominator).add(other.numerator.mul(@denominator))
  lowest_terms(numerator, @denominator.mul(other.denominator))
}

pub fn Number.sub(self, other: Number) -> Number {
  claim result.is_ratio(
    @top() * other.bottom() - other.top() * @bottom(),
    @bottom() * other.bottom(),
  )
  claim result.exact() == @exact().minus(other.exact())

  proof reducing_first_changes_nothing(@top(), @bottom(), other.top(), other.bottom())
  numerator = @numerator.mul(other.denominator).sub(other.numerator.mul(@denominator))
  lowest_terms(numerator, @denominator.mul(other.denominator))
}

pub fn Number.mul(self, other: Number) -> Number {
  claim result.is_ratio(@top() * other.top(), @bottom() * other.bottom())
  claim result.exact() == @exact().times(other.exact())

  proof reducing_first_changes_nothing(@top(), @bottom(), other.top(), other.bottom())
  lowest_terms(@numerator.mul(other.numerator), @denominator.mul(other.denominator))
}

// Returns none if `divisor` is 0.
pub fn Number.div(self, divisor: Number) -> Number? {
  claim (result is none) == (divisor.top() == 0)
  claim if result is some(quotient) {
    quotient.is_ratio(@top() * divisor.bottom(), @bottom() * divisor.top())
  }

  claim (result is none) == (divisor.exact().top == 0)
  claim if result is some(quotient) { quotient.exact() == @exact().over(divisor.exact()) }

  proof reducing_first_changes_nothing(@top(), @bottom(), divisor.top(), divisor.bottom())
  Number.fraction(@numerator.mul(divisor.denominator), @denominator.mul(divisor.numerator))
}
