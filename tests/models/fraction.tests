// The model's numbers. They share no code with the package's, and don't use the library's gcd.

import big { Integer }

pub data Fraction { top: Integer, bottom: Integer }

pub Fraction is Shown {
  fn text(self) -> Text {
    if @bottom == Integer.from_int(1) { "{@top}" } else { "{@top}/{@bottom}" }
  }
}

pub fn whole(value: Int) -> Fraction {
  Fraction { top: Integer.from_int(value), bottom: Integer.from_int(1) }
}

// Reduces a fraction by Euclid's algorithm.
pub fn fraction(top: Integer, bottom: Integer) -> Fraction {
  var common = top.abs(), rest = bottom.abs()
  while common.div_rem_floor(rest) is some(division) {
    common = rest
    rest = division.remainder
  }

  divisor = common.mul_int(bottom.sign())
  Fraction { top: quotient(top, divisor), bottom: quotient(bottom, divisor) }
}

fn quotient(value: Integer, divisor: Integer) -> Integer {
  (value.div_rem_floor(divisor) else panic("a zero denominator")).quotient
}

pub fn Fraction.plus(self, other: Fraction) -> Fraction {
  fraction(@top.mul(other.bottom).add(other.top.mul(@bottom)), @bottom.mul(other.bottom))
}

pub fn Fraction.times(self, other: Fraction) -> Fraction {
  fraction(@top.mul(other.top), @bottom.mul(other.bottom))
}

pub fn Fraction.minus(self, other: Fraction) -> Fraction { @plus(other.times(whole(-1))) }

pub fn Fraction.inverse(self) -> Fraction { fraction(@bottom, @top) }

pub fn Fraction.fits_in(self, bits: Size) -> Bool {
  limit = Integer.from_int(2).pow(bits)
  @top.abs().compare(limit) < 0 and @bottom.compare(limit) < 0
}
